// Page tests of what's heard. A fake speaker takes the place of the real one.
import test_tabs { css, open_tab, wait }
import ./flutes { Speaker }
import ./reading { FakeSpeaker, pick }

with test_tabs, Speaker = FakeSpeaker {}

fn in_hertz(frequencies: [F64]) -> List<Text> {
  frequencies.map(frequency => frequency.to_fixed(0))
}

fn humming() -> List<Text> {
  wait(20ms)
  call = Speaker.hum.calls.last() else return []
  in_hertz(call.args.frequencies)
}

test "the kites are silent until they're invited, and then each hums its height" {
  tab = open_tab("/")
  expect humming().is_empty()
  tab.click("Hear the kites hum")
  expect humming() == ["392", "311", "262"] and not tab.is_visible("Hear the kites hum")
  pick(tab, ["green"])
  expect humming() == ["392", "311", "370"]
  tab.click("Undo")
  expect humming() == ["392", "311", "262"]
}

test "finding the chord rings it out an octave up" {
  tab = open_tab("/")
  pick(tab, ["red"])
  expect humming() == ["392", "494", "587"]
  expect Speaker.pluck.calls.map(call => in_hertz(call.args.frequencies))
    == [["784", "988", "1175"]]
}

test "the target is spelled out from the bottom, and then the kites come back" {
  tab = open_tab("/")
  tab.click("Target: G major. G4, B4, D5. Listen")
  wait(800ms)
  expect humming() == ["392", "494"] and tab.count(css(".lit")) == 2
  wait(1s)
  expect humming() == ["392", "494", "587"]
  wait(2s)
  expect humming() == ["392", "311", "262"] and tab.count(css(".lit")) == 0
}

test "a swing cuts the target short" {
  tab = open_tab("/")
  tab.click("Target: G major. G4, B4, D5. Listen")
  wait(500ms)
  tab.click(css(".kite.green"))
  expect humming() == ["392", "311", "370"]
  wait(500ms)
  expect humming() == ["392", "311", "370"]
}

test "Mute silences everything, and is remembered" {
  tab = open_tab("/")
  tab.click("Mute")
  expect humming().is_empty()
  tab.reload()
  pick(tab, ["red"])
  expect humming().is_empty() and Speaker.pluck.calls.is_empty()
  tab.click("Unmute")
  expect humming() == ["392", "494", "587"]
}

test "a hidden tab is silent" {
  tab = open_tab("/")
  tab.click("Hear the kites hum")
  tab.hide()
  expect humming().is_empty()
  tab.show()
  expect humming() == ["392", "311", "262"]
}

test "a refusal thuds, and a retie plucks the two ends of its string" {
  tab = open_tab("/")
  pick(tab, ["white"])
  tab.click("Retie")
  pick(tab, ["green", "white"])
  expect Speaker.pluck.calls.map(call => in_hertz(call.args.frequencies))
    == [["98", "92"], ["262", "392"]]
}

test "a playback is heard chord by chord" {
  tab = open_tab("/?puzzle=4")
  pick(tab, ["violet", "green"])
  tab.click("Play it back")
  for chord in ["262 392 311 466", "262 392 311 208", "262 392 220 330"] {
    expect humming().join(" ") == chord
    wait(1400ms)
  }
}
