// Page tests of the workshop's Ideas.
import test_tabs { css, open_tab }
import ./acting { drag_through, ideas, pick, retie }
import ./reading { notes, parents, target_notes, verdict }

with test_tabs

test "the first sky has one idea, and picking it makes it the target" {
  tab = open_tab("/?workshop")
  expect ideas(tab) == ["C minor. C4, E♭4, G4. Par 1"]
  expect tab.texts(css(".idea > *")) == ["C minor", "par 1", "C4, E♭4, G4"]
  tab.click(css(".idea"))
  expect target_notes(tab) == ["C4", "E♭4", "G4"] and verdict(tab) == "Par 1."
  expect not tab.is_visible(css("dialog"))
}

test "ideas and the verdict follow a fourth kite as it's added, retied and removed" {
  tab = open_tab("/?workshop")
  pick(tab, ["green"])
  tab.click("Add")
  expect notes(tab)[3] == "D5" and parents(tab)[2] == "green"
  drag_through(tab, "violet", [21, 22, 23])
  tab.pointer_up()
  expect ideas(tab) == [
    "A half-diminished. A3, C4, E♭4, G4. Par 1",
    "G major add 9. A3, G4, B4, D5. Par 1",
    "G dominant 7. F4, G4, B4, D5. Par 1",
    "G major. G4, B4, D5. Par 1",
    "C minor. C4, E♭4, G4. Par 2",
    "C minor 6. C4, E♭4, G4, A4. Par 2",
    "C minor-major 7. C4, E♭4, G4, B4. Par 2",
    "A♭ minor-major 7. E♭4, G4, A♭4, B4. Par 3",
    "G major add 9. G4, A4, B4, D5. Par 3",
  ]
  tab.click(css("li:last-child .idea"))
  expect verdict(tab) == "Par 3, with the retie."
  for _ in 0..2 { tab.click("Undo") }
  expect notes(tab)[3] == "D5" and verdict(tab) == "Set a target."

  for _ in 0..2 { tab.click("Redo") }
  retie(tab, "violet", "red")
  expect verdict(tab) == "Par 2, with the retie."
  pick(tab, ["red"])
  tab.click("Remove")
  expect notes(tab) == ["G4", "D5", "F5"] and parents(tab) == ["white", "white"]
  expect verdict(tab) == "Out of reach."

  tab.reload()
  expect notes(tab) == ["G4", "D5", "F5"] and parents(tab) == ["white", "white"]
  expect target_notes(tab) == ["G4", "A4", "B4", "D5"] and verdict(tab) == "Out of reach."
}

test "Ideas says so when there are none" {
  tab = open_tab("/?workshop")
  pick(tab, ["green"])
  tab.click("Remove")
  expect ideas(tab).is_empty() and tab.has_text(css("dialog"), "There are none.")
}

test "going back from the workshop closes Ideas" {
  tab = open_tab("/?puzzle=2")
  tab.click("Puzzles")
  tab.click(css(".tile", showing: "Workshop"))
  expect ideas(tab).size == 1
  tab.back()
  expect not tab.is_visible(css("dialog"))
}
