// Page tests of the hints.
import test_tabs { css, open_tab }
import ./acting { pick, retie, solve_by_hints }
import ./day
import ./flutes { Speaker }
import ./hearing { FakeSpeaker }
import ./reading { stars, status }

with test_tabs, Speaker = FakeSpeaker {}

test "a hint names and rings the next kite, from wherever the player has got to" {
  tab = open_tab("/?puzzle=4")
  tab.click("Hint")
  expect status(tab) == "Swing the violet kite. You're 2 swings away."
  expect tab.texts(css(".hinted .note")) == ["B♭4"]
  pick(tab, ["violet"])
  expect tab.count(css(".hinted")) == 0 and status(tab).starts_with("No kite may touch")
  tab.click("Hint")
  expect status(tab) == "Swing the green kite. You're 1 swing away."
}

test "a hint says when the spare knot has been wasted" {
  tab = open_tab("/?puzzle=9")
  tab.click("Hint")
  expect status(tab) == "Press Retie, and tie the violet kite to the red kite. You're 1 swing away."
  tab.click("Retie")
  pick(tab, ["red", "violet"])
  tab.click("Hint")
  expect status(tab) == "No swings reach the target from this knot. Undo the retie, or start over."
}

test "following the hints solves every puzzle at par" {
  set_time_limit(120s)
  number = each(1..=day.numbers.size)
  tab = open_tab("/?puzzle={number}")
  solve_by_hints(tab)
  expect stars(tab) == 3

  // Those stars are kept for that puzzle, and for no other.
  tab.click("Puzzles")
  expect tab.count(css(".tile[href='?puzzle={number}'] .earned")) == 3
  expect tab.count(css(".tile .earned")) == 3
}

test "of several ways that are equally short, the hints keep to the same one" {
  (address, way) = each(
    ("/?puzzle=16", "red, violet to red, green, violet, orange, pink"),
    ("/?kites=13-17-20-23&knots=0-1-2&chord=13-15-17-20", "green, violet to white, green, violet"),
  )
  tab = open_tab(address)
  for move in way.split_text(", ") {
    tab.press("h")
    (kite, parent) = move.cut_text(" to ")
    if parent is some(other) {
      expect status(tab).starts_with("Press Retie, and tie the {kite} kite to the {other} kite.")
      retie(tab, kite, other)
    } else {
      expect status(tab).starts_with("Swing the {kite} kite.")
      pick(tab, [kite])
    }
  }

  expect stars(tab) == 3
}
