// Page tests of the shortcuts that the help lists.
import test_tabs { css, open_tab, wait }
import ./flutes { Speaker }
import ./hearing { FakeSpeaker }
import ./reading { status, swing_count, title }

with test_tabs, Speaker = FakeSpeaker {}

test "Undo and Redo have keys" {
  (undo, redo) = each(("z", "y"), ("ctrl+z", "ctrl+shift+z"))
  tab = open_tab("/")
  tab.press_in(css(".kite.green"), "enter")
  tab.press(undo)
  expect swing_count(tab) == "0 swings"
  tab.press(redo)
  expect swing_count(tab) == "1 swing"
}

test "R begins a retie, and Escape drops it" {
  tab = open_tab("/")
  tab.press("r")
  expect tab.count(css(".offered")) == 1
  tab.press("escape")
  expect tab.count(css(".offered")) == 0
}

test "H gives a hint, T plays the target and M mutes" {
  tab = open_tab("/")
  tab.press("h")
  expect status(tab) == "Swing the red kite. You're 1 swing away."
  tab.press("t")
  wait(1200ms)
  expect tab.count(css(".lit")) == 3
  tab.press("m")
  expect tab.is_visible("Unmute")
}

test "N goes on only once the puzzle is solved, and there's then no retie" {
  tab = open_tab("/")
  tab.press("n")
  expect title(tab) == "1. Upside down"
  tab.press_in(css(".kite.red"), "enter")
  tab.press("r")
  expect tab.count(css(".offered")) == 0
  tab.press("n")
  expect title(tab) == "2. Only in part"
}

test "a free flight has no hint" {
  tab = open_tab("/?free=7")
  tab.press("h")
  expect status(tab).starts_with("There's no target.")
}

test "keys do nothing to the game while the help is open" {
  tab = open_tab("/")
  tab.click("Help")
  expect tab.is_visible("How to play")
  tab.press("r")
  tab.click("Close")
  expect not tab.is_visible("How to play") and tab.count(css(".offered")) == 0
}
