import test_tabs { open_tab }
import ./reading { intervals, is_on_rung, met_notes, notes, target_notes }

with test_tabs

test "each kite flies level with its rung, and the ladder marks the target" {
  tab = open_tab("/")
  expect notes(tab) == ["G4", "E♭4", "C4"]
  expect is_on_rung(tab, ".kite.white", 13)
  expect is_on_rung(tab, ".kite.red", 9)
  expect is_on_rung(tab, ".kite.green", 6)
  expect intervals(tab) == ["4", "3"]
  expect target_notes(tab) == ["G4", "B4", "D5"]
  expect met_notes(tab) == ["G4"]
}
