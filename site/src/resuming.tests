// Page tests of coming back to an attempt that wasn't finished.
import test_tabs { css, open_blank_tab, open_tab }
import ./acting { pick }
import ./reading { notes, swing_count }

// These use the real speaker, since a page that's being left can't reach a fake one.
with test_tabs

test "a half-done puzzle outlasts a reload" {
  tab = open_tab("/?puzzle=16")
  pick(tab, ["red", "violet"])
  tab.reload()
  expect notes(tab) == ["F♯4", "B4", "B♭4", "G4", "E♭4", "E♭5", "D4"]
  expect swing_count(tab) == "2 swings"
}

test "a free flight is still there after a look at another puzzle" {
  tab = open_tab("/?free=7")
  pick(tab, ["red", "orange"])
  tab.click("Puzzles")
  tab.click(css(".tile", showing: "Twice turned"))
  tab.back()
  expect notes(tab) == ["G4", "B♭4", "D5", "C4", "F4"] and swing_count(tab) == "2 swings"
}

test "two tabs each keep their own puzzle's attempt, and an idle Undo erases neither" {
  (first, second) = (open_tab("/?puzzle=2"), open_tab("/?wind=2"))
  idle = open_tab("/?puzzle=2")
  pick(first, ["red"])
  pick(second, ["red", "red"])
  idle.press("z")
  first.reload()
  second.reload()
  expect swing_count(first) == "1 swing" and swing_count(second) == "2 swings"
}

test "saved moves are made only as far as the rules allow" {
  // The last would ground the violet kite.
  refused = each(`{"retie":[1,3]}`, `{"swing":0}`, `{"swing":99}`, `{"swing":-1}`, `{"swing":2}`)
  moves = [`{"retie":[1,2]}`, `{"swing":3}`, `{"swing":3}`, refused, `{"swing":3}`].join(",")
  tab = open_blank_tab()
  tab.store(:local, "attempts", `{"?puzzle=4":[` + moves + "]}")
  tab.visit("/?puzzle=4")
  expect notes(tab) == ["C4", "G4", "E♭4", "B♭4"] and swing_count(tab) == "2 swings"
  expect tab.is_disabled("Retied")
}

test "the game can be played when the saved attempts are damaged, or nothing can be saved" {
  tab = open_blank_tab()
  tab.store(:local, "attempts", "[1, 2")
  tab.set_storage_full(each(false, true))
  tab.visit("/?puzzle=2")
  pick(tab, ["red"])
  expect swing_count(tab) == "1 swing"
}
