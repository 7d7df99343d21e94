// Page tests of what's heard. A fake speaker takes the place of the real one.
import test_tabs { css, open_tab, wait }
import ./acting { pick }
import ./flutes { Speaker }
import ./hearing { FakeSpeaker, hum, plucks }

with test_tabs, Speaker = FakeSpeaker {}

test "the kites are silent until they're invited, and then each hums its height" {
  tab = open_tab("/")
  wait(20ms)
  expect hum().is_empty()
  tab.click("Hear the kites hum")
  expect hum() == ["392.0", "311.1", "261.6"] and not tab.is_visible("Hear the kites hum")
  pick(tab, ["green"])
  expect hum() == ["392.0", "311.1", "370.0"]
  tab.click("Undo")
  expect hum() == ["392.0", "311.1", "261.6"]
}

test "finding the chord rings it out an octave up" {
  tab = open_tab("/")
  pick(tab, ["red"])
  expect hum() == ["392.0", "493.9", "587.3"]
  expect plucks() == [["784.0", "987.8", "1174.7"]]
}

test "the target is spelled out from the bottom, and then the kites come back" {
  tab = open_tab("/")
  tab.click("Target: G major. G4, B4, D5. Listen")
  wait(800ms)
  expect hum() == ["392.0", "493.9"] and tab.count(css(".lit")) == 2
  wait(1s)
  expect hum() == ["392.0", "493.9", "587.3"]
  wait(2s)
  expect hum() == ["392.0", "311.1", "261.6"] and tab.count(css(".lit")) == 0
}

test "a swing cuts the target short" {
  tab = open_tab("/")
  tab.click("Target: G major. G4, B4, D5. Listen")
  wait(500ms)
  tab.click(css(".kite.green"))
  expect hum() == ["392.0", "311.1", "370.0"]
  wait(500ms)
  expect hum() == ["392.0", "311.1", "370.0"]
}

test "Mute silences everything, and is remembered" {
  tab = open_tab("/")
  tab.click("Mute")
  wait(20ms)
  expect hum().is_empty()
  tab.reload()
  pick(tab, ["red"])
  wait(20ms)
  expect hum().is_empty() and plucks().is_empty()
  tab.click("Unmute")
  expect hum() == ["392.0", "493.9", "587.3"]
}

test "a hidden tab is silent" {
  tab = open_tab("/")
  tab.click("Hear the kites hum")
  tab.hide()
  wait(20ms)
  expect hum().is_empty()
  tab.show()
  expect hum() == ["392.0", "311.1", "261.6"]
}

test "a refusal thuds, and a retie plucks the two ends of its string" {
  tab = open_tab("/")
  pick(tab, ["white"])
  tab.click("Retie")
  pick(tab, ["green", "white"])
  expect plucks() == [["98.0", "92.5"], ["261.6", "392.0"]]
}

test "a playback is heard chord by chord" {
  tab = open_tab("/?puzzle=4")
  pick(tab, ["violet", "green"])
  tab.click("Play it back")
  for chord in ["261.6 392.0 311.1 466.2", "261.6 392.0 311.1 207.7", "261.6 392.0 220.0 329.6"] {
    wait(20ms)
    expect hum().join(" ") == chord
    wait(1400ms)
  }
}
