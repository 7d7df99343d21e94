// Page tests of going from puzzle to puzzle, and of the scores that are kept.
import test_tabs { BrowserTab, css, open_blank_tab, open_tab }
import ./acting { pick, solve_by_hints }
import ./reading { chords, notes, stars, status, swing_count, title }

// These use the real speaker, since a page that's being left can't reach a fake one.
with test_tabs

fn total_stars(tab: BrowserTab) -> Text {
  tab.click("Puzzles")
  total = tab.texts(css(".subtitle")).join("")
  tab.click("Close")
  total
}

test "Next opens the next puzzle afresh, and Back returns" {
  tab = open_tab("/")
  pick(tab, ["red"])
  tab.click("Next")
  expect title(tab) == "2. Only in part" and notes(tab) == ["G4", "D5", "B4", "E4"]
  expect swing_count(tab) == "0 swings" and tab.is_disabled("Undo")
  tab.back()
  expect title(tab) == "1. Upside down" and notes(tab) == ["G4", "E♭4", "C4"]
}

test "the wild wind follows the day's last puzzle" {
  tab = open_tab("/?puzzle=16")
  solve_by_hints(tab)
  tab.click("Next")
  expect title(tab).starts_with("Wild wind")
  expect tab.is_visible("That was the day's last puzzle. From here on, the wind makes them up.")
}

test "the best result is kept, and a later visit starts at the first unsolved puzzle" {
  set_time_limit(120s)
  tab = open_tab("/")
  expect total_stars(tab) == "0 of 48 stars"
  pick(tab, ["green", "red", "green"])
  expect total_stars(tab) == "2 of 48 stars"
  tab.click("Start over")
  pick(tab, ["red"])
  tab.click("Start over")
  pick(tab, ["green", "green", "green", "red", "green"])
  expect stars(tab) == 1 and total_stars(tab) == "3 of 48 stars"

  tab.visit("/")
  expect title(tab) == "2. Only in part"
  tab.click("Puzzles")
  expect tab.count(css(".tile[href='?puzzle=1'] .earned")) == 3
  expect tab.count(css(".tile .earned")) == 3
  expect tab.texts(css(".morning .tile small"))
    == ["G major", "E♭ major 7", "G major 7", "A minor 7"]
}

test "two tabs that each solve a puzzle keep both results" {
  (first, second) = (open_tab("/?puzzle=1"), open_tab("/?puzzle=4"))
  pick(first, ["green"])
  pick(second, ["violet"])
  pick(first, ["red", "green"])
  pick(second, ["green"])
  expect total_stars(first) == "5 of 48 stars" and total_stars(second) == "5 of 48 stars"
}

test "results that were saved earlier still count" {
  tab = open_blank_tab()
  tab.store(:local, "scores", `{"fewest":[[1,1],[2,3],[9,4]]}`)
  tab.visit("/")
  expect title(tab) == "3. Twice turned" and total_stars(tab) == "6 of 48 stars"
}

test "choosing a puzzle drops a retie that was half chosen" {
  tab = open_tab("/?puzzle=16")
  tab.click("Retie")
  pick(tab, ["pink"])
  tab.click("Puzzles")
  tab.click(css(".tile", showing: "Twice turned"))
  expect title(tab) == "3. Twice turned" and tab.count(css(".offered, dialog")) == 0
}

test "a swing that would ground a kite is refused, shown and not counted" {
  tab = open_tab("/?puzzle=4")
  pick(tab, ["green"])
  expect status(tab) == "That swing would bring the violet kite down in the rice."
  expect tab.texts(css(".outline")) == ["A3", "✕"]
  expect notes(tab) == ["C4", "G4", "E♭4", "B♭4"] and swing_count(tab) == "0 swings"
  pick(tab, ["violet", "green"])
  expect status(tab) == "A minor 7 in 2 swings, the fewest possible."
}

test "two kites may hum one of the target's notes" {
  tab = open_tab("/?puzzle=5")
  pick(tab, ["red", "orange"])
  expect notes(tab) == ["G4", "D5", "B4", "A4", "D5"] and stars(tab) == 3
}

test "the right chord in the wrong octaves isn't the target, and the page says why" {
  tab = open_tab("/?puzzle=7")
  tab.click("Retie")
  pick(tab, ["red", "blue", "red", "blue"])
  expect chords(tab) == ["C minor 9", "C minor 9"] and stars(tab) == 0
  expect status(tab).starts_with("That's the right chord, but not at the right heights.")
}

test "a bad address or damaged scores still give a puzzle" {
  tab = open_blank_tab()
  tab.store(:local, "scores", "[1, 2")
  tab.visit(each("/?puzzle=0", "/?puzzle=17", "/?puzzle=kite"))
  expect title(tab) == "1. Upside down"
  expect tab.is_visible("That link doesn't lead to a puzzle, so here's another.")
}
