// Page tests of going between the workshop and the puzzles that it makes.
import test_tabs { BrowserTab, css, open_tab }
import ./acting { ideas, pick, press_rungs, retie }
import ./reading { notes, parents, stars, status, target_notes, title, verdict }

with test_tabs

fn copy_link(tab: BrowserTab) -> Text {
  tab.click("Copy link")
  (site, query) = (tab.copied() else panic("nothing was copied")).cut('?')
  expect site.starts_with("http")
  "?{query else ""}"
}

fn move(tab: BrowserTab, color: Str, key: Str) { tab.press_in(css(".kite.{color}"), key) }

test "an idea is copied and played, which leaves the draft and the day's stars alone" {
  tab = open_tab("/?workshop")
  expect tab.is_disabled("Play") and tab.is_disabled("Copy link")
  expect ideas(tab).size == 1
  tab.click(css(".idea"))
  expect copy_link(tab) == "?kites=13-17-20&knots=0-1&chord=6-9-13"
  expect tab.is_visible("Link copied. Its target is C minor.")
  tab.click("Play")
  expect title(tab) == "A home-made puzzle" and tab.is_focused(css(".wanted"))
  pick(tab, ["red"])
  expect stars(tab) == 3 and tab.stored(:local, "scores") is none

  tab.back()
  expect notes(tab) == ["G4", "B4", "D5"] and target_notes(tab) == ["C4", "E♭4", "G4"]
  expect tab.is_enabled("Play") and tab.count(css("[aria-label=Edit]")) == 0
  move(tab, "red", "down")
  expect tab.is_disabled("Play")
    and verdict(tab) == "Out of reach."
    and tab.is_disabled("Copy link")
}

test "Edit puts a puzzle's start in the workshop as one edit, and only opening it does nothing" {
  tab = open_tab("/?workshop")
  press_rungs(tab, ["A3"])
  earlier = tab.stored(:local, "draft")
  tab.visit("/?kites=6-13-9-16&knots=0-0-2&chord=3-6-10-13")
  pick(tab, ["violet"])
  expect tab.stored(:local, "draft") == earlier

  for label in ["Edit", "Replace"] { tab.click(label) }
  expect notes(tab) == ["C4", "G4", "E♭4", "B♭4"] and verdict(tab) == "Par 2."
  retie(tab, "red", "violet")
  expect verdict(tab) == "Par 2, with the retie."
  link = copy_link(tab)
  expect link == "?kites=6-13-9-16&knots=3-0-2&chord=3-6-10-13"
  for _ in 0..2 { tab.click("Undo") }
  expect notes(tab) == ["G4", "B4", "D5"] and target_notes(tab) == ["A3"]

  friend = open_tab("/{link}", browser: "friend")
  expect parents(friend) == ["violet", "white", "green"] and friend.is_visible("par 2")
}

test "strings may come to exactly C7" {
  tab = open_tab("/?kites=18-30-18&knots=0-1&chord=6-18")
  tab.click("Edit")
  move(tab, "red", "up")
  expect notes(tab) == ["C5", "C6", "C5"] and verdict(tab) == "Par 1."

  // That was no edit, so Undo goes straight back to the first sky.
  tab.press("z")
  expect notes(tab) == ["G4", "B4", "D5"]
  tab.press("y")

  move(tab, "green", "down")
  expect verdict(tab) == "The strings are too long." and ideas(tab).is_empty()
  expect tab.has_text(css("dialog"), "The strings are too long.")
  tab.click("Close")
  move(tab, "white", "down")
  expect verdict(tab) == "The strings are too long."
  move(tab, "red", "down")
  expect notes(tab) == ["B4", "B5", "B4"] and verdict(tab) == "Out of reach."
}

test "seven kites and seven lines fill the workshop" {
  tab = open_tab("/?kites=13-17-20-24-10-6-15&knots=0-1-2-0-4-0&chord=4-6-9-11-13-16-20")
  tab.click("Edit")
  press_rungs(tab, ["C6"])
  expect tab.is_disabled("Add") and status(tab).starts_with("Seven kites can only fill")
  listed = ideas(tab)
  expect listed.size == 28 and listed[27].ends_with(". B♭3, C4, E♭4, F4, G4, B♭4, D5. Par 7")
}

test "a kite that had the focus shows no preview after a visit to the workshop" {
  tab = open_tab("/?workshop")
  press_rungs(tab, ["C4", "E♭4", "G4"])
  expect verdict(tab) == "Par 1."
  tab.click("Play")
  tab.focus(css(".kite.red"))
  expect tab.count(css(".outline")) == 2
  tab.back()
  tab.forward()
  expect title(tab) == "A home-made puzzle" and tab.count(css(".outline")) == 0
}
