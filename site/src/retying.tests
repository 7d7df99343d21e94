// Page tests of the spare retie.
import test_tabs { BrowserTab, css, open_tab, wait }
import ./acting { pick }
import ./flutes { Speaker }
import ./hearing { FakeSpeaker }
import ./reading { intervals, is_on_rung, notes, place_of, rung_y, rungs, status, swing_count }

with test_tabs, Speaker = FakeSpeaker {}

fn offered(tab: BrowserTab) -> List<Text> { tab.texts(css(".kite.offered .note")) }

test "a retie moves no kite and isn't a swing, and the kite then swings about its new parent" {
  tab = open_tab("/")
  tab.click("Retie")
  expect offered(tab) == ["C4"]
  pick(tab, ["green"])
  expect offered(tab) == ["G4"]
  expect status(tab) == "Tie the green kite to which kite? Pick one that has a ring round it."
  pick(tab, ["white"])
  expect notes(tab) == ["G4", "E♭4", "C4"] and intervals(tab) == ["4", "7"]
  expect swing_count(tab) == "0 swings" and offered(tab).is_empty()
  pick(tab, ["green"])
  expect notes(tab) == ["G4", "E♭4", "D5"]
}

test "the ladder grows to fit a kite that a retie lets fly higher, and shrinks when that's undone" {
  tab = open_tab("/?puzzle=16")
  expect rungs(tab) == 25
  tab.click("Retie")
  pick(tab, ["red", "pink", "red"])
  expect notes(tab)[1] == "B6" and rungs(tab) == 42 and is_on_rung(tab, ".kite.red", 41)
  expect place_of(tab, ".kite.red").1 > 0.0
  expect tab.attribute(css(".bead.red"), "cy") == "{rung_y(tab, 41)}"
  tab.click("Start over")
  wait(2s)
  expect rungs(tab) == 25
}

test "a retied kite names its new parent, and says which side it's on" {
  tab = open_tab("/?puzzle=1")
  pick(tab, ["green"])
  tab.click("Retie")
  pick(tab, ["green", "white"])
  expect tab.name_of(css(".kite.green"))
    == "the green kite, F♯4, 1 step below the white kite, off target, swings to A♭4"
}

test "there's only one, until it's undone" {
  tab = open_tab("/")
  tab.click("Retie")
  pick(tab, ["green", "white"])
  expect tab.is_disabled("Retied")
  tab.click("Undo")
  expect tab.is_enabled("Retie") and intervals(tab) == ["4", "3"]
}

test "a wrong pick is explained, and the retie goes on" {
  tab = open_tab("/?puzzle=2")
  tab.click("Retie")
  pick(tab, ["white"])
  expect status(tab).starts_with("The white kite is held")
  pick(tab, ["green", "violet"])
  expect status(tab).starts_with("A branch needs a new parent")
    and intervals(tab) == ["7", "4", "7"]

  // Picking the branch again lets go of it.
  pick(tab, ["green", "violet", "red"])
  expect intervals(tab) == ["7", "4", "10"]
}

test "a branch that has nowhere to go can't be chosen" {
  tab = open_tab("/")
  tab.click("Retie")
  pick(tab, ["red"])
  expect status(tab).starts_with("That branch has no other kite") and offered(tab) == ["C4"]
}

test "a retie that's half chosen is dropped by its button, by Undo or by Start over" {
  tab = open_tab("/")
  pick(tab, ["green"])
  tab.click("Retie")
  pick(tab, ["green"])
  tab.click(each("Retie", "Undo", "Start over"))
  expect offered(tab).is_empty()
  pick(tab, ["red"])
  expect notes(tab)[1] == "B4" and intervals(tab) == ["4", "3"]
}
