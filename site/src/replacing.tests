// Page tests of Edit, which puts a home-made puzzle in place of the workshop's draft.
import test_tabs { BrowserTab, css, open_tab }
import ./reading { notes, pick, swing_count, title, verdict }

with test_tabs

const link = "/?kites=6-13-9-16&knots=0-0-2&chord=3-6-10-13"

fn is_asking(tab: BrowserTab) -> Bool { tab.is_visible("Replace your draft?") }

// Ties a draft, and then opens a friend's link, swings a kite and presses Edit.
fn edit_over_a_draft() -> BrowserTab {
  tab = open_tab("/?workshop")
  for label in ["Add", "Up", "Up"] { tab.click(label) }
  tab.visit(link)
  pick(tab, ["violet"])
  tab.click("Edit")
  expect is_asking(tab) and tab.is_focused("Keep my draft")
  tab
}

test "Keep my draft, or Escape, leaves the draft and the attempt as they were" {
  tab = edit_over_a_draft()
  tab.press("z")
  if each(true, false) { tab.click("Keep my draft") } else { tab.press("escape") }
  expect not is_asking(tab) and tab.is_focused("Edit") and title(tab) == "A home-made puzzle"
  expect swing_count(tab) == "1 swing" and notes(tab)[3] == "A♭3"
  tab.back()
  expect title(tab) == "Workshop" and notes(tab) == ["G4", "B4", "D5", "A4"]
  tab.reload()
  expect notes(tab) == ["G4", "B4", "D5", "A4"]
}

test "Replace opens the puzzle in the workshop, and Undo brings the draft back" {
  tab = edit_over_a_draft()
  tab.click("Replace")
  expect notes(tab) == ["C4", "G4", "E♭4", "B♭4"] and verdict(tab) == "Par 2."
  expect tab.is_focused(css(".wanted"))
  tab.click("Undo")
  expect notes(tab) == ["G4", "B4", "D5", "A4"]
}

test "Edit asks nothing until there's a draft to lose, from whichever tab" {
  first = open_tab(link)
  for _ in 0..2 {
    first.click("Edit")
    expect not is_asking(first) and verdict(first) == "Par 2."
    first.click("Play")
  }

  second = open_tab("/?workshop")
  second.click("Up")
  first.click("Edit")
  expect is_asking(first)
  first.click("Keep my draft")
  expect notes(second) == ["C♯4", "G4", "E♭4", "B♭4"]
  second.click("Undo")
  expect notes(second) == ["C4", "G4", "E♭4", "B♭4"]
}
