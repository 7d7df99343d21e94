// Page tests of playing a puzzle in another key.
import test_tabs { css, open_tab, wait }
import ./acting { change_key, drag_through, pick, retie, solve_by_hints }
import ./flutes { Speaker }
import ./hearing { FakeSpeaker, hum, plucks }
import ./reading {
  chords, description, intervals, is_on_rung, key_shown, met_notes, narration, news, notes, parents,
  stars, status, swing_count, target_notes, title,
}

with test_tabs, Speaker = FakeSpeaker {}

test "a solution two semitones up earns the puzzle's stars, and the next opens in its own key" {
  tab = open_tab("/?puzzle=1")
  change_key(tab, 2)
  wait(20ms)
  expect notes(tab) == ["A4", "F4", "D4"] and hum() == ["440.0", "349.2", "293.7"]
  expect chords(tab) == ["D minor", "A major"] and target_notes(tab) == ["A4", "C♯5", "E5"]
  expect key_shown(tab) == "Key +2" and tab.is_disabled("Undo") and tab.is_disabled("Start over")
  expect swing_count(tab) == "0 swings" and tab.is_visible("par 1")

  pick(tab, ["red"])
  expect stars(tab) == 3 and status(tab) == "A major in 1 swing, the fewest possible."
  tab.click("Puzzles")
  expect tab.texts(css(".tile[aria-current] small")) == ["G major"]
  expect tab.count(css(".tile[aria-current] .earned")) == 3
  tab.click("Close")
  expect key_shown(tab) == "Key +2"
  tab.click("Next")
  expect title(tab) == "2. Only in part" and notes(tab)[0] == "G4" and key_shown(tab) == ""
}

test "a retie outlasts a change of key, and the key outlasts Start over" {
  tab = open_tab("/?puzzle=9")
  retie(tab, "violet", "red")
  change_key(tab, 1)
  expect notes(tab) == ["E4", "A♭4", "B4", "C♯4"] and parents(tab)[2] == "red"
  expect tab.is_disabled("Retied")
  tab.click("Hint")
  expect status(tab) == "Swing the violet kite. You're 1 swing away."
  pick(tab, ["violet"])
  expect notes(tab)[3] == "E♭5" and stars(tab) == 3
  tab.click("Start over")
  expect notes(tab) == ["E4", "A♭4", "B4", "C♯4"] and parents(tab)[2] == "white"
  expect key_shown(tab) == "Key +1"
}

test "after a reload, an attempt resumes in the puzzle's own key" {
  tab = open_tab("/?puzzle=3")
  change_key(tab, -1)
  pick(tab, ["red"])

  // A page falls silent as it's left, by which time it can't reach a fake speaker.
  tab.hide()
  tab.reload()
  tab.show()
  expect notes(tab) == ["G4", "B4", "E4", "D5"] and swing_count(tab) == "1 swing"
  expect key_shown(tab) == ""
}

test "the key isn't in a home-made puzzle's address, and Edit uses the puzzle's own" {
  address = "/?kites=13-17-20&knots=0-1&chord=6-9-13"
  tab = open_tab(address)
  change_key(tab, 3)
  expect chords(tab) == ["B♭ major", "E♭ minor"] and tab.address() == address
  tab.click("Edit")
  wait(20ms)
  expect notes(tab) == ["G4", "B4", "D5"] and chords(tab) == ["G major", "C minor"]
  expect hum() == ["392.0", "493.9", "587.3"] and key_shown(tab) == ""
  expect not tab.is_visible("Key up") and not tab.is_visible("Key down")
  tab.press("up")
  expect notes(tab) == ["A♭4", "B4", "D5"] and target_notes(tab) == ["C4", "E♭4", "G4"]
  tab.back()
  expect chords(tab) == ["G major", "C minor"] and key_shown(tab) == ""
}

test "a wild puzzle and a challenge are solved at par in the furthest keys" {
  tab = open_tab(each("/?wind=2", "/?challenge=7&chord=6-11-13-16-20"))
  (semitones, name, spent) = each((6, "Key +6", "Key up"), (-6, "Key −6", "Key down"))
  change_key(tab, semitones)
  expect key_shown(tab) == name and tab.is_disabled(spent)
  solve_by_hints(tab)
  expect stars(tab) == 3 and met_notes(tab) == target_notes(tab)
}

test "Key down grounds no kite, even from the lowest step" {
  tab = open_tab("/?puzzle=13")
  lengths = intervals(tab)
  change_key(tab, -6)
  wait(2s)
  expect notes(tab) == ["A♭3", "C♯3", "B3", "E3", "E4", "C♯4"] and intervals(tab) == lengths
  expect is_on_rung(tab, ".kite.red", 1)
}

test "Key up allows no swing that would beat par" {
  tab = open_tab("/?puzzle=4")
  change_key(tab, 6)
  pick(tab, ["green"])
  expect status(tab) == "That swing would bring the violet kite down in the rice."
  expect swing_count(tab) == "0 swings"
}

test "the ladder's rungs and a swing's preview follow the key" {
  tab = open_tab("/?puzzle=1")
  change_key(tab, 1)
  expect tab.texts(css(".ladder .label"))[..4] == ["A3", "B3", "C4", "D4"]
  expect tab.texts(css(".ladder > g:nth-of-type(5) .label")) == ["C4"]
  expect tab.count(css(".ladder > g:nth-of-type(6) .sharp")) == 1
  tab.hover(css(".kite.red"))
  expect tab.texts(css(".outline")) == ["C5", "E♭5"]
}

test "a change of key ends a hint, a refusal and a half-made retie" {
  tab = open_tab("/?puzzle=9")
  advice = status(tab)
  match each("hint", "refusal", "retie") {
    "hint" => tab.click("Hint")
    "refusal" => pick(tab, ["white"])
    else => {
      tab.click("Retie")
      pick(tab, ["violet"])
    }
  }

  expect status(tab) != advice
  change_key(tab, -1)
  expect status(tab) == advice and tab.count(css(".hinted, .offered, .untied")) == 0
  expect not tab.is_disabled("Retie")
}

test "a change of key ends a drag, even if it's changed straight back" {
  tab = open_tab("/?puzzle=1")
  drag_through(tab, "green", [11])
  for label in ["Key up", "Key down"] { tab.press_in(label, "enter") }
  wait(2s)
  expect is_on_rung(tab, ".kite.green", 6)
  tab.pointer_up()
  expect swing_count(tab) == "0 swings"
}

test "a chord that's being spelled out goes on in the new key" {
  tab = open_tab("/?puzzle=1")
  tab.click("Target: G major. G4, B4, D5. Listen")
  wait(800ms)
  change_key(tab, 2)
  wait(20ms)
  expect hum() == ["440.0", "554.4"] and tab.is_visible("Target: A major. A4, C♯5, E5. Listen")
}

test "a retie and a solution are plucked in the key, and only once" {
  tab = open_tab("/?puzzle=9")
  change_key(tab, 2)
  retie(tab, "violet", "red")
  pick(tab, ["violet"])
  change_key(tab, 1)
  wait(1s)
  expect plucks() == [["293.7", "440.0"], ["698.5", "880.0", "1046.5", "1318.5"]]
}

test "the Up key stops at six semitones, and the way back is announced" {
  tab = open_tab("/?puzzle=1")
  for _ in 0..7 { tab.press("up") }
  expect key_shown(tab) == "Key +6" and notes(tab) == ["C♯5", "A4", "F♯4"]
  expect tab.is_disabled("Key up") and not tab.is_disabled("Key down")
  change_key(tab, -6)
  expect notes(tab) == ["G4", "E♭4", "C4"] and key_shown(tab) == ""

  // The opening's news was still to come, and mustn't talk over it.
  wait(1s)
  expect news(tab) == "Original key. 0 swings. C minor. Missing B4, D5. Extra C4, E♭4."
  expect narration(tab) == [news(tab)]
  for _ in 0..2 { tab.press("down") }
  expect notes(tab) == ["F4", "C♯4", "B♭3"] and chords(tab)[1] == "F major"
}

test "Undo, Redo and a playback are in the key, and a change of key ends the playback" {
  tab = open_tab("/?puzzle=3")
  pick(tab, ["red"])
  change_key(tab, -1)
  expect news(tab) == "Key −1. 1 swing. E♭ minor 7. Missing F5. Extra E♭4."
  tab.click("Undo")
  expect notes(tab) == ["F♯4", "D4", "A4", "C♯5"] and key_shown(tab) == "Key −1"
  expect description(tab, "red")
    == "the red kite, D4, 4 steps below the white kite, off target, swings to B♭4, taking green to E♭4"
  tab.click("Redo")
  wait(2s)
  pick(tab, ["green"])
  expect stars(tab) == 3 and narration(tab).is_empty()

  tab.click("Play it back")
  wait(20ms)
  expect status(tab) == "D major 7 → E♭ minor 7 → F♯ major 7"
  expect chords(tab)[0] == "D major 7" and hum() == ["370.0", "293.7", "440.0", "554.4"]
  change_key(tab, 1)
  always(() => chords(tab) == ["G major 7", "G major 7"], () => wait(5s))
  expect status(tab) == "G major 7 in 2 swings, the fewest possible." and stars(tab) == 3

  // A puzzle that's solved has no standing.
  expect narration(tab) == ["Original key."] and news(tab) == "Original key."
}

test "a free flight has no key to change, even when it's opened from another key" {
  tab = open_tab("/?free=7")
  wait(1s)
  before = (notes(tab), news(tab))
  expect not tab.is_visible("Key up") and not tab.is_visible("Key down")
  tab.press(each("up", "down"))
  expect (notes(tab), news(tab)) == before and key_shown(tab) == ""

  tab.click("Puzzles")
  tab.click(css(".tile", showing: "Upside down"))
  change_key(tab, 2)
  tab.back()
  wait(1s)
  expect (notes(tab), news(tab)) == before and key_shown(tab) == ""
}

test "a key press that can go no further ends nothing" {
  tab = open_tab("/?puzzle=1")
  change_key(tab, -6)
  tab.press("h")
  tab.press("down")
  expect key_shown(tab) == "Key −6" and status(tab) == "Swing the red kite. You're 1 swing away."
}

test "a kite keeps the focus and its preview through a change of key" {
  tab = open_tab("/?puzzle=1")
  tab.press_in(css(".kite.red"), "up")
  expect tab.is_focused(css(".kite.red")) and tab.texts(css(".outline")) == ["C5", "E♭5"]
}

test "picking the open puzzle in Puzzles puts it back in its own key, and keeps the attempt" {
  tab = open_tab("/?puzzle=3")
  pick(tab, ["red"])
  change_key(tab, 2)
  tab.click("Puzzles")
  tab.click(css(".tile", showing: "Twice turned"))
  expect notes(tab) == ["G4", "B4", "E4", "D5"] and key_shown(tab) == "" and news(tab) == ""
  wait(500ms)
  expect news(tab) == "Original key. 1 swing. E minor 7. Missing F♯5. Extra E4."
}

test "the help mentions the key even on a phone, and Up doesn't change it from there" {
  tab = open_tab("/")
  tab.resize(390, 800)
  tab.click("Help")
  expect tab.has_text(css("dialog"), "press Key up or Key down, or the Up and Down keys.")
  tab.press("up")
  tab.click("Close")
  expect key_shown(tab) == ""
}
