// Page tests of the edits that can be made in the workshop.
import test_tabs { css, open_tab, wait }
import ./flutes { Speaker }
import ./reading {
  FakeSpeaker, chords, description, hum, is_on_rung, notes, press_rungs, rungs, status,
  target_notes, title, verdict,
}

with test_tabs, Speaker = FakeSpeaker {}

test "the workshop is in Puzzles, and begins with G major and no target" {
  tab = open_tab("/?puzzle=16")
  tab.click("Puzzles")
  tab.click(css(".endless .tile", showing: "Workshop"))
  wait(2s)
  expect tab.address().ends_with("?workshop") and title(tab) == "Workshop"
  expect notes(tab) == ["G4", "B4", "D5"] and target_notes(tab).is_empty()
  expect chords(tab) == ["G major", "None yet"] and verdict(tab) == "Set a target."
  expect rungs(tab) == 30 and is_on_rung(tab, ".kite.green", 20)
  expect hum() == ["392.0", "493.9", "587.3"]
  expect tab.is_disabled("Undo") and tab.is_disabled("Start over")
}

test "a rung is a switch for its golden line, and reads as its note" {
  tab = open_tab("/?workshop")
  expect tab.count(css("[role=switch][aria-checked=false]")) == 30
  expect tab.name_of(css("[role=switch]:first-child")) == "G3"
  expect tab.name_of(css("[role=switch]:last-child")) == "C6"
  press_rungs(tab, ["G4"])
  tab.press_in(css("[aria-label='E♭4']"), "enter")
  tab.press_in(css("[aria-label='C4']"), "space")
  expect target_notes(tab) == ["C4", "E♭4", "G4"] and verdict(tab) == "Par 1."
  expect tab.attribute(css("[aria-label='C4']"), "aria-checked") == "true"
  expect tab.name_of(css(".wanted")) == "Target: C minor. C4, E♭4, G4. Listen"
  press_rungs(tab, ["E♭4"])
  expect target_notes(tab) == ["C4", "G4"] and verdict(tab) == "Out of reach."
}

test "an eighth line is refused with a reason, and is no edit" {
  tab = open_tab("/?workshop")
  press_rungs(tab, ["G3", "A3", "B3", "C4", "D4", "E4", "C6", "F4"])
  expect target_notes(tab) == ["G3", "A3", "B3", "C4", "D4", "E4", "C6"]
  expect status(tab) == "Seven kites can only fill seven golden lines. Turn one off first."
  expect verdict(tab) == "Out of reach."
  tab.press("z")
  expect target_notes(tab).size == 6 and status(tab).starts_with("Drag a kite")
}

test "a kite reads as in play, and nothing swings it" {
  tab = open_tab("/?workshop")
  expect description(tab, "red") == "the red kite, B4, 4 steps above the white kite"
  press_rungs(tab, ["G4"])
  tab.click(css(".kite.red"))
  for key in ["enter", "h", "n"] { tab.press(key) }
  expect description(tab, "red") == "the red kite, B4, 4 steps above the white kite, off target"
  expect tab.count(css(".outline, .hinted")) == 0 and title(tab) == "Workshop"
}
