// Page tests of the edits that can be made in the workshop.
import test_tabs { css, open_tab, wait }
import ./acting { drag_and_drop, drag_through, pick, picture, press_rungs, retie }
import ./flutes { Speaker }
import ./hearing { FakeSpeaker, hum, plucks }
import ./reading {
  chords, description, is_chosen, is_on_rung, notes, parents, place_of, rungs, status, target_notes,
  title, verdict,
}

with test_tabs, Speaker = FakeSpeaker {}

test "the workshop is in Puzzles, and begins with G major and no target" {
  tab = open_tab("/?puzzle=16")
  tab.click("Puzzles")
  tab.click(css(".endless .tile", showing: "Workshop"))
  wait(2s)
  expect tab.address().ends_with("?workshop") and title(tab) == "Workshop"
  expect notes(tab) == ["G4", "B4", "D5"] and target_notes(tab).is_empty()
  expect chords(tab) == ["G major", "None yet"] and verdict(tab) == "Set a target."
  expect rungs(tab) == 30 and is_on_rung(tab, ".kite.green", 20)
  expect hum() == ["392.0", "493.9", "587.3"]
  expect tab.is_disabled("Undo") and tab.is_disabled("Start over")
}

test "a rung is a switch for its golden line, and reads as its note" {
  tab = open_tab("/?workshop")
  expect tab.count(css("[role=switch][aria-checked=false]")) == 30
  expect tab.name_of(css("[role=switch]:first-child")) == "G3"
  expect tab.name_of(css("[role=switch]:last-child")) == "C6"
  press_rungs(tab, ["G4"])
  tab.press_in(css("[aria-label='E♭4']"), "enter")
  tab.press_in(css("[aria-label='C4']"), "space")
  expect target_notes(tab) == ["C4", "E♭4", "G4"] and verdict(tab) == "Par 1."
  expect tab.attribute(css("[aria-label='C4']"), "aria-checked") == "true"
  expect tab.name_of(css(".wanted")) == "Target: C minor. C4, E♭4, G4. Listen"
  press_rungs(tab, ["E♭4"])
  expect target_notes(tab) == ["C4", "G4"] and verdict(tab) == "Out of reach."
}

test "an eighth line is refused with a reason, and is no edit" {
  tab = open_tab("/?workshop")
  press_rungs(tab, ["G3", "A3", "B3", "C4", "D4", "E4", "C6", "F4"])
  expect target_notes(tab) == ["G3", "A3", "B3", "C4", "D4", "E4", "C6"]
  expect status(tab) == "Seven kites can only fill seven golden lines. Turn one off first."
  expect verdict(tab) == "Out of reach."
  tab.press("z")
  expect target_notes(tab).size == 6 and status(tab).starts_with("Drag a kite")
}

test "a kite reads as in play, and nothing swings it" {
  tab = open_tab("/?workshop")
  expect description(tab, "red") == "the red kite, B4, 4 steps above the white kite"
  press_rungs(tab, ["G4"])
  tab.click(css(".kite.red"))
  for key in ["enter", "h", "n"] { tab.press(key) }
  expect description(tab, "red") == "the red kite, B4, 4 steps above the white kite, off target"
  expect tab.count(css(".outline, .hinted")) == 0 and title(tab) == "Workshop"
}

test "moving red leaves green where it is, and Undo goes an edit at a time" {
  tab = open_tab("/?workshop")
  press_rungs(tab, ["C4", "E♭4", "G4"])
  tab.press_in(css(".kite.red"), "down")
  expect notes(tab) == ["G4", "B♭4", "D5"] and verdict(tab) == "Out of reach."
  expect is_chosen(tab, "red") and hum() == ["392.0", "466.2", "587.3"]
  press_rungs(tab, ["E♭4", "E4"])
  expect verdict(tab) == "Par 1."
  for _ in 0..3 { tab.click("Undo") }
  expect notes(tab) == ["G4", "B4", "D5"] and chords(tab)[1] == "C minor"

  tab.click("Start over")
  press_rungs(tab, ["G4", "B4", "D5"])
  expect verdict(tab) == "Sounding already."
  for _ in 0..4 { tab.press("z") }
  expect chords(tab)[1] == "C minor"
}

test "the keys and the buttons move the chosen kite, wherever else the focus is" {
  tab = open_tab("/?workshop")
  expect is_chosen(tab, "white")
  tab.press("down")
  tab.click(css(".kite.green"))
  tab.click("Down")
  press_rungs(tab, ["C4"])
  tab.press("down")
  tab.click("Down")
  tab.click("Up")
  expect notes(tab) == ["F♯4", "B4", "C5"] and is_chosen(tab, "green")
  tab.press("down")
  expect description(tab, "green") == "the green kite, B4, 0 steps above the red kite, off target"
}

test "a drag is heard and judged as it goes, stops at the ladder's ends, and is one edit" {
  tab = open_tab("/?workshop")
  tab.click("Hear the kites hum")
  drag_through(tab, "white", [16, -1])
  expect notes(tab) == ["G3", "B4", "D5"] and hum()[0] == "196.0" and tab.is_disabled("Undo")
  tab.pointer_up()
  drag_through(tab, "green", [3, 31])
  expect notes(tab) == ["G3", "B4", "C6"] and is_chosen(tab, "green")
  tab.pointer_up()
  drag_through(tab, "red", [29, 2])
  tab.pointer_up()
  drag_through(tab, "white", [15])
  expect verdict(tab) == "The strings are too long." and rungs(tab) == 30
  tab.pointer_up()
  for _ in 0..4 { tab.click("Undo") }
  expect notes(tab) == ["G4", "B4", "D5"] and tab.is_disabled("Undo")
}

test "a drag that comes back, or is dropped, is no edit" {
  tab = open_tab("/?workshop")
  drag_through(tab, "red", [25, 17])
  tab.pointer_up()
  drag_through(tab, "red", [25])
  tab.press("escape")
  tab.pointer_up()
  expect notes(tab) == ["G4", "B4", "D5"] and tab.is_disabled("Undo")
}

test "an Undo in the middle of a drag drops the drag" {
  tab = open_tab("/?workshop")
  tab.press("up")
  drag_through(tab, "red", [25])
  tab.press("z")
  tab.pointer_up()
  expect notes(tab) == ["G4", "B4", "D5"] and tab.is_enabled("Redo")
}

test "a finger drags a kite, and a second finger doesn't take it over" {
  tab = open_tab("/?workshop")
  (red, green) = (place_of(tab, ".kite.red"), place_of(tab, ".kite.green"))
  tab.finger_down(picture, red.0, red.1)
  tab.finger_move(picture, red.0, green.1)
  tab.finger_down(picture, green.0, green.1, finger: 2)
  tab.finger_move(picture, green.0, green.1 - 100.0, finger: 2)
  tab.finger_up(finger: 2)
  expect notes(tab) == ["G4", "D5", "D5"] and tab.is_disabled("Undo")
  tab.finger_up()
  expect notes(tab) == ["G4", "D5", "D5"] and tab.is_enabled("Undo")

  tab.finger_down(picture, green.0, green.1)
  tab.finger_move(picture, green.0, red.1)
  tab.cancel_touch()
  expect notes(tab) == ["G4", "D5", "D5"]
}

test "Add ties the next color to the chosen kite and chooses it, up to seven" {
  tab = open_tab("/?workshop")
  pick(tab, ["red"])
  tab.click("Add")
  expect notes(tab) == ["G4", "B4", "D5", "B4"] and is_chosen(tab, "violet")
  tab.press("up")
  for _ in 0..3 { tab.click("Add") }
  expect notes(tab)[3..] == ["C5", "C5", "C5", "C5"] and tab.is_disabled("Add")
  expect parents(tab) == ["white", "red", "red", "violet", "orange", "blue"]
  tab.click("Undo")
  expect is_chosen(tab, "blue") and tab.is_enabled("Add")
}

test "Remove chooses the parent by its new color, and spares white and the last two" {
  tab = open_tab("/?workshop")
  expect tab.is_disabled("Remove")
  tab.click("Add")
  tab.click("Down")
  retie(tab, "red", "violet")
  pick(tab, ["red"])
  tab.click("Remove")
  expect notes(tab) == ["G4", "D5", "F♯4"] and parents(tab) == ["green", "white"]
  expect is_chosen(tab, "green")
  tab.click("Remove")
  pick(tab, ["red"])
  expect notes(tab) == ["G4", "D5"] and parents(tab) == ["white"] and tab.is_disabled("Remove")
}

test "Retie has the rings and refusals of play, any number of times" {
  tab = open_tab("/?workshop")
  tab.press("r")
  expect status(tab) == "Retie which branch? Pick the kite at its head."
  expect description(tab, "green").ends_with("has a ring") and tab.count(css(".offered")) == 1
  pick(tab, ["white"])
  expect status(tab) == "The white kite is held from the ground, so it stays where it is."
  pick(tab, ["green", "red"])
  expect status(tab).starts_with("A branch needs a new parent") and tab.is_disabled("Undo")
  pick(tab, ["white"])
  expect parents(tab) == ["white", "white"] and tab.count(css(".offered")) == 0
  expect plucks().size == 3

  retie(tab, "red", "green")
  expect parents(tab) == ["green", "white"] and notes(tab) == ["G4", "B4", "D5"]
  tab.click("Undo")
  expect parents(tab) == ["white", "white"]
}

test "during a retie, a drag moves no kite and counts as a pick" {
  tab = open_tab("/?workshop")
  tab.click("Retie")
  drag_and_drop(tab, "green", [23])
  expect notes(tab) == ["G4", "B4", "D5"] and tab.is_disabled("Undo")
  expect status(tab) == "Tie the green kite to which kite? Pick one that has a ring round it."
  pick(tab, ["white"])
  expect description(tab, "green") == "the green kite, D5, 7 steps above the white kite"
}

test "Escape, another edit or another puzzle drops a retie that's half chosen" {
  tab = open_tab("/?workshop")
  tab.click("Retie")
  pick(tab, ["green"])
  match each(0..3) {
    0 => tab.press("escape")
    1 => tab.click("Remove")
    else => {
      tab.click("Puzzles")
      tab.click(css(".tile", showing: "Twice turned"))
      tab.back()
    }
  }

  expect tab.count(css(".offered, .untied, [aria-pressed=true]")) == 0
}
