// Page tests of the links that the workshop gives. People keep these, so their answers never
// change.
import test_tabs { css, open_tab }
import ./acting { pick, solve_by_hints }
import ./reading { description, notes, stars, swing_count, target_notes, title }

with test_tabs

const warning = "That link doesn't lead to a puzzle, so here's another."

test "a link can hold puzzle 4, and its attempt is kept apart from that puzzle's" {
  daily = open_tab("/?puzzle=4")
  tab = open_tab("/?kites=6-13-9-16&knots=0-0-2&chord=3-6-10-13")
  expect title(tab) == "A home-made puzzle" and tab.is_visible("par 2")
  expect not tab.is_visible(warning) and target_notes(tab) == target_notes(daily)
  for color in ["white", "red", "green", "violet"] {
    expect description(tab, color) == description(daily, color)
  }

  pick(tab, ["violet"])
  daily.reload()
  expect swing_count(daily) == "0 swings"

  // It's the same puzzle, however the target is listed.
  tab.visit("/?kites=6-13-9-16&knots=0-0-2&chord=13-3-6-3-3-3-3-10")
  expect notes(tab) == ["C4", "G4", "E♭4", "A♭3"] and swing_count(tab) == "1 swing"
  pick(tab, ["green"])
  expect stars(tab) == 3 and tab.stored(:local, "scores") is none
  tab.click("Next")
  expect title(tab) == "1. Upside down" and tab.is_focused(css(".wanted"))
}

test "a kite may be tied to one that has a later color" {
  tab = open_tab("/?kites=6-13-9-16&knots=3-0-2&chord=3-6-10-13")
  expect description(tab, "red").starts_with("the red kite, G4, 3 steps below the violet kite")
}

test "hints solve a link of seven kites at par" {
  tab = open_tab("/?kites=13-17-20-24-10-6-15&knots=0-1-2-0-4-0&chord=4-6-9-11-13-16-20")
  expect tab.is_visible("par 7")
  solve_by_hints(tab)
  expect swing_count(tab) == "7 swings" and stars(tab) == 3
}

test "a link that the workshop couldn't have given isn't opened" {
  query = each(
    "kites=13-17-20&knots=2-1&chord=6-9-13",
    "kites=13-17-20&knots=0&chord=6-9-13",
    "kites=13-17-20&knots=0-1&chord=6-10-13",
    "kites=13-17-20&knots=0-1&chord=13-17-20",
    "kites=18-30-17&knots=0-1&chord=6-18-19",
    "kites=25-31&knots=0&chord=19-25",
    "kites=25-19&knots=0&chord=25-31",
    "kites=13-17-20&knots=0-1-0&chord=6-9-13",
    "kites=13-17-20&knots=0-2&chord=6-9-13",
    "kites=13-17-20&knots=0-3&chord=6-9-13",
    "kites=13-17-20&knots=0-1&chord=",
    "kites=13-17-20&knots=0-1",
    "knots=0-1&chord=6-9-13",
    "kites=13&knots=&chord=12",
    "kites=13-17-13-13-13-13-13-13&knots=0-0-0-0-0-0-0&chord=9-13",
    "kites=4-0&knots=0&chord=4-8",
    "kites=13-017-20&knots=0-1&chord=6-9-13",
    "kites=13--17-20&knots=0-1&chord=6-9-13",
    "kites=13-17-99999999999999999999&knots=0-1&chord=6-9-13",
    "kites=13-17-20&knots=0-9223372036854775807&chord=6-9-13",
  )
  tab = open_tab("/?{query}")
  expect title(tab) == "1. Upside down" and tab.is_visible(warning)
}

test "a link with thousands of knots or notes is refused at once" {
  many = List.filled_by(10_000, i => "{i + 1}").join("-")
  query = each("kites=13-17&knots=0-{many}&chord=9-13", "kites=13-17&knots=0&chord={many}")
  expect open_tab("/?{query}").is_visible(warning)
}
