// Page tests of coming back to the workshop's draft.
import test_tabs { css, open_blank_tab, open_tab }
import ./acting { pick, press_rungs, retie }
import ./reading { notes, parents, target_notes, verdict }

with test_tabs

test "the draft outlasts a reload, and another puzzle" {
  tab = open_tab("/?workshop")
  retie(tab, "green", "white")
  retie(tab, "red", "green")
  press_rungs(tab, ["G4", "D5", "F5", "C6"])
  tab.click("Undo")
  tab.reload()
  tab.click("Puzzles")
  tab.click(css(".tile", showing: "Twice turned"))
  pick(tab, ["red"])
  tab.back()
  expect notes(tab) == ["G4", "B4", "D5"] and parents(tab) == ["green", "white"]
  expect target_notes(tab) == ["G4", "D5", "F5"] and verdict(tab) == "Par 1."
}

test "a draft is kept with no target, or with strings that are too long" {
  tab = open_blank_tab()
  tab.store(:local, "draft", `{"kites":"18-30-17","knots":"0-1","chord":""}`)
  tab.visit("/?workshop")
  expect notes(tab) == ["C5", "C6", "B4"] and verdict(tab) == "The strings are too long."
  tab.press("up")
  expect tab.stored(:local, "draft") == `{"kites":"19-30-17","knots":"0-1","chord":""}`
}

test "a damaged draft opens as the first sky" {
  damaged = each(
    `{"kites":"5-6`,
    `[1]`,
    `{"kites":"5-6-7","knots":"2-1","chord":"3"}`,
    `{"kites":"5-31","knots":"0","chord":"3"}`,
    `{"kites":"5","knots":"","chord":"3"}`,
    `{"kites":"5-6","knots":"0","chord":"1-2-3-4-5-6-7-8"}`,
  )
  tab = open_blank_tab()
  tab.store(:local, "draft", damaged)
  tab.visit("/?workshop")
  expect notes(tab) == ["G4", "B4", "D5"] and verdict(tab) == "Set a target."
}

test "the workshop works when nothing can be saved" {
  tab = open_blank_tab()
  tab.set_storage_full(true)
  tab.visit("/?workshop")
  press_rungs(tab, ["C4", "E♭4", "G4"])
  expect verdict(tab) == "Par 1." and tab.is_enabled("Undo")
}

test "two tabs share the draft, and neither's Undo erases the other's work" {
  (first, second) = (open_tab("/?workshop"), open_tab("/?workshop"))
  first.click("Add")
  second.press_in(css(".kite.violet"), "up")
  first.press("z")
  expect notes(first) == ["G4", "B4", "D5", "A♭4"] and notes(second) == notes(first)

  // The first tab is halfway through a retie of a kite that then goes.
  first.click("Retie")
  pick(first, ["violet"])
  second.click("Remove")
  expect notes(first) == ["G4", "B4", "D5"] and first.count(css(".offered")) == 0
}
