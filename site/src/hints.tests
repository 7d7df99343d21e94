// Page tests of the hints.
import test_tabs { css, open_tab }
import ./acting { pick, solve_by_hints }
import ./day
import ./flutes { Speaker }
import ./hearing { FakeSpeaker }
import ./reading { stars, status }

with test_tabs, Speaker = FakeSpeaker {}

test "a hint names and rings the next kite, from wherever the player has got to" {
  tab = open_tab("/?puzzle=4")
  tab.click("Hint")
  expect status(tab) == "Swing the violet kite. You're 2 swings away."
  expect tab.texts(css(".hinted .note")) == ["B♭4"]
  pick(tab, ["violet"])
  expect tab.count(css(".hinted")) == 0 and status(tab).starts_with("No kite may touch")
  tab.click("Hint")
  expect status(tab) == "Swing the green kite. You're 1 swing away."
}

test "a hint says when the spare knot has been wasted" {
  tab = open_tab("/?puzzle=9")
  tab.click("Hint")
  expect status(tab) == "Press Retie, and tie the violet kite to the red kite. You're 1 swing away."
  tab.click("Retie")
  pick(tab, ["red", "violet"])
  tab.click("Hint")
  expect status(tab) == "No swings reach the target from this knot. Undo the retie, or start over."
}

test "following the hints solves every puzzle at par" {
  set_time_limit(120s)
  number = each(1..=day.numbers.size)
  tab = open_tab("/?puzzle={number}")
  solve_by_hints(tab)
  expect stars(tab) == 3

  // Those stars are kept for that puzzle, and for no other.
  tab.click("Puzzles")
  expect tab.count(css(".tile[href='?puzzle={number}'] .earned")) == 3
  expect tab.count(css(".tile .earned")) == 3
}
