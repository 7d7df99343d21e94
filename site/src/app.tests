import test_tabs { css, open_tab, wait }
import ./acting { pick }
import ./flutes { Speaker }
import ./hearing { FakeSpeaker }
import ./reading {
  chords, intervals, is_on_rung, met_notes, notes, place_of, rung_y, stars, status, swing_count,
  target_notes,
}

with test_tabs, Speaker = FakeSpeaker {}

test "each kite flies level with its rung, and the ladder marks the target" {
  tab = open_tab("/")
  expect notes(tab) == ["G4", "E♭4", "C4"]
  expect is_on_rung(tab, ".kite.white", 13)
  expect is_on_rung(tab, ".kite.red", 9)
  expect is_on_rung(tab, ".kite.green", 6)
  expect intervals(tab) == ["4", "3"]
  expect target_notes(tab) == ["G4", "B4", "D5"]
  expect met_notes(tab) == ["G4"]
}

test "each string runs from a kite's parent to the kite" {
  tab = open_tab("/?puzzle=2")
  for (kite, parent) in [("red", "white"), ("green", "white"), ("violet", "green")] {
    (from, to) = (place_of(tab, ".kite.{parent}"), place_of(tab, ".kite.{kite}"))
    path = tab.attribute(css(".string.{kite} .cord"), "d") else ""
    expect path.starts_with("M {from.0} {from.1} ") and path.ends_with(" {to.0} {to.1}")
  }
}

test "swinging the red kite turns C minor into G major" {
  tab = open_tab("/")
  expect chords(tab) == ["C minor", "G major"] and stars(tab) == 0
  pick(tab, ["red"])
  expect notes(tab) == ["G4", "B4", "D5"] and met_notes(tab) == ["G4", "B4", "D5"]
  expect is_on_rung(tab, ".kite.red", 17) and is_on_rung(tab, ".kite.green", 20)
  expect intervals(tab) == ["4", "3"]
  expect chords(tab) == ["G major", "G major"]
  expect status(tab) == "G major in 1 swing, the fewest possible." and stars(tab) == 3
}

test "the ladder names its rungs, and has a bead on each kite's" {
  tab = open_tab("/")
  pick(tab, ["green"])
  expect tab.texts(css(".ladder > g:nth-of-type(6) .label")) == ["C4"]
  for (color, height) in [("white", 13), ("red", 9), ("green", 12)] {
    expect tab.attribute(css(".bead.{color}"), "cy") == "{rung_y(tab, height)}"
  }
}

test "a longer way earns fewer stars, and the kites then hold the chord" {
  tab = open_tab("/")
  pick(tab, ["green"])
  expect chords(tab) == ["E♭ F♯ G", "G major"]
  pick(tab, ["red", "green", "red"])
  expect swing_count(tab) == "3 swings" and notes(tab) == ["G4", "B4", "D5"]
  expect status(tab) == "G major in 3 swings. It can be done in 1." and stars(tab) == 2
  expect tab.texts(css("footer .stars")) == ["★★☆"]
}

test "the white kite doesn't swing, and trying costs nothing" {
  tab = open_tab("/")
  pick(tab, ["white"])
  expect status(tab) == "The white kite is held from the ground, so it stays where it is."
  expect swing_count(tab) == "0 swings" and tab.is_disabled("Undo")
}

test "Undo, Redo and Start over bring back the kites and the count" {
  tab = open_tab("/")
  expect tab.is_disabled("Start over") and tab.is_disabled("Redo")
  pick(tab, ["green", "red"])
  tab.click("Undo")
  expect notes(tab) == ["G4", "E♭4", "F♯4"] and swing_count(tab) == "1 swing"
  tab.click("Redo")
  expect notes(tab) == ["G4", "B4", "A♭4"] and swing_count(tab) == "2 swings"
  tab.click("Start over")
  expect notes(tab) == ["G4", "E♭4", "C4"] and swing_count(tab) == "0 swings"
  tab.click("Undo")
  expect notes(tab) == ["G4", "B4", "A♭4"] and swing_count(tab) == "2 swings"
}

test "a kite says where it is, and swings from the keyboard" {
  tab = open_tab("/")
  expect tab.name_of(css(".kite.green"))
    == "the green kite, C4, 3 steps below the red kite, off target, swings to F♯4"
  tab.press_in(css(".kite.green"), "enter")
  expect tab.name_of(css(".kite.green"))
    == "the green kite, F♯4, 3 steps above the red kite, off target, swings to C4"
  tab.press("space")
  expect notes(tab) == ["G4", "E♭4", "C4"] and swing_count(tab) == "2 swings"
}

test "a kite flies to its new rung, even if it's swung again on the way" {
  tab = open_tab("/")
  tab.press_in(css(".kite.green"), "enter")
  wait(200ms)
  expect not is_on_rung(tab, ".kite.green", 6) and not is_on_rung(tab, ".kite.green", 12)
  tab.press_in(css(".kite.red"), "enter")
  wait(2s)
  expect is_on_rung(tab, ".kite.red", 17) and is_on_rung(tab, ".kite.green", 14)
}

test "for someone who wants less motion, a kite goes straight to its rung" {
  tab = open_tab("/")
  tab.set_reduced_motion(true)
  tab.click(css(".kite.green"))
  wait(100ms)
  expect is_on_rung(tab, ".kite.green", 12)
}

test "a solution plays back chord by chord, and the result stands" {
  tab = open_tab("/?puzzle=4")
  pick(tab, ["violet", "green"])
  tab.click("Play it back")
  expect status(tab) == "C minor 7 → A♭ major 7 → A minor 7"
  for chord in ["C minor 7", "A♭ major 7", "A minor 7"] {
    expect chords(tab)[0] == chord and swing_count(tab) == "2 swings"
    wait(1450ms)
  }

  expect status(tab) == "A minor 7 in 2 swings, the fewest possible."
}

test "a long progression is shortened, and a retie adds no chord to it" {
  tab = open_tab("/?puzzle=9")
  tab.click("Retie")
  for color in ["violet", "red", "green", "green", "green", "green", "green", "green", "violet"] {
    tab.press_in(css(".kite.{color}"), "enter")
  }

  tab.click("Play it back")
  expect status(tab) == "C minor 7 → A♭ major 7 → … → C minor 7 → E♭ major 7"
}

test "Undo stops a playback" {
  tab = open_tab("/?puzzle=4")
  pick(tab, ["violet", "green"])
  tab.click("Play it back")
  tab.click("Undo")
  always(() => chords(tab)[0] == "A♭ major 7", () => wait(5s))
}
