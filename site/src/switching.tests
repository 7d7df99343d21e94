// Page tests of going between a puzzle and the workshop, neither of which may show through the
// other.
import test_tabs { BrowserTab, css, open_tab, wait }
import ./acting { change_key, drag_through, pick }
import ./flutes { Speaker }
import ./hearing { FakeSpeaker, hum, plucks }
import ./reading { key_shown, notes, status, swing_count, title }

with test_tabs, Speaker = FakeSpeaker {}

fn open_workshop(tab: BrowserTab) {
  tab.click("Puzzles")
  tab.click(css(".tile", showing: "Workshop"))
}

// The drawing of the sign that's between the two chords.
fn sign(tab: BrowserTab) -> Text? { tab.attribute(css(".chords > svg > :first-child"), "d") }

test "nothing of a solved puzzle in another key is left in the workshop" {
  tab = open_tab("/?puzzle=1")
  arrow = sign(tab)
  change_key(tab, 1)
  pick(tab, ["red"])
  expect tab.count(css(".egret")) > 0 and sign(tab) != arrow and key_shown(tab) == "Key +1"
  tab.click("Mute")
  open_workshop(tab)
  advice = status(tab)
  for key in ["h", "n", "t"] { tab.press(key) }
  wait(1s)
  expect title(tab) == "Workshop" and tab.count(css(".scenery.afternoon")) == 1
  expect sign(tab) == arrow and key_shown(tab) == "" and status(tab) == advice
  expect tab.count(css(".egret, .key-tools, .beside-keys, .hinted, .lit")) == 0
  expect tab.is_visible("Unmute") and hum().is_empty()
}

test "it's afternoon in the workshop, even after a puzzle at night" {
  tab = open_tab("/?puzzle=16")
  expect tab.count(css(".scenery.night")) == 1
  open_workshop(tab)
  expect tab.count(css(".scenery.afternoon")) == 1
}

test "a puzzle and the workshop each have their own Undo and Redo" {
  tab = open_tab("/?puzzle=3")
  pick(tab, ["red"])
  open_workshop(tab)
  tab.click("Add")
  for _ in 0..3 { tab.press("z") }
  expect notes(tab) == ["G4", "B4", "D5"]
  tab.back()
  expect swing_count(tab) == "1 swing" and notes(tab) == ["G4", "B4", "E4", "D5"]
  tab.press("z")
  expect swing_count(tab) == "0 swings"
  tab.forward()
  tab.press("y")
  expect notes(tab) == ["G4", "B4", "D5", "G4"]
}

test "a solution's ringing and its playback don't follow the player into the workshop" {
  tab = open_tab("/?workshop")
  tab.click("Puzzles")
  tab.click(css(".tile", showing: "Upside down"))
  for target in [css(".kite.red"), css("[aria-label='Play it back']")] {
    tab.press_in(target, "enter")
  }

  tab.back()
  always(() => notes(tab) == ["G4", "B4", "D5"], () => wait(4s))
  expect plucks().is_empty()
}

test "a drag ends when Back or Forward changes whose sky it is" {
  tab = open_tab("/?puzzle=1")
  open_workshop(tab)
  drag_through(tab, "red", [25])
  tab.back()
  tab.pointer_up()
  drag_through(tab, "red", [15])
  tab.forward()
  tab.pointer_up()
  expect notes(tab) == ["G4", "B4", "D5"] and tab.is_disabled("Undo")
  tab.back()
  expect notes(tab) == ["G4", "E♭4", "C4"] and swing_count(tab) == "0 swings"
}
