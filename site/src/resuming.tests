// Page tests of coming back to an attempt that wasn't finished.
import test_tabs { css, open_tab }
import ./reading { notes, pick, swing_count }

// These use the real speaker, since a page that's being left can't reach a fake one.
with test_tabs

test "a half-done puzzle outlasts a reload" {
  tab = open_tab("/?puzzle=16")
  pick(tab, ["red", "violet"])
  tab.reload()
  expect notes(tab) == ["F♯4", "B4", "B♭4", "G4", "E♭4", "E♭5", "D4"]
  expect swing_count(tab) == "2 swings"
}

test "a free flight is still there after a look at another puzzle" {
  tab = open_tab("/?free=7")
  pick(tab, ["red", "orange"])
  tab.click("Puzzles")
  tab.click(css(".tile", showing: "Twice turned"))
  tab.back()
  expect notes(tab) == ["G4", "B♭4", "D5", "C4", "F4"] and swing_count(tab) == "2 swings"
}
