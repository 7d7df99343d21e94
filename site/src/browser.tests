// Tests in a real browser, with the real speaker.
import test_tabs { BrowserTab, css, open_tab, role, wait }
import ./acting { change_key, ideas, pick, picture }
import ./reading { is_chosen, key_shown, notes, place_of, stars, target_notes, title, verdict }

with test_tabs

// These are two phones upright, two on their sides, a tablet and a desktop.
const windows: List<(Int, Int)> = [
  (320, 568), (390, 800), (667, 375), (844, 390), (768, 1024), (1920, 1080),
]

test "Web Audio accepts everything that the flutes ask of it" {
  tab = open_tab("/")
  tab.click("Target: G major. G4, B4, D5. Listen")
  wait(4s)
  pick(tab, ["white", "red"])
  tab.click("Mute")
  expect stars(tab) == 3
}

test "every kite and control fits the window, on a phone either way up and on a desktop" {
  set_time_limit(120s)
  (width, height) = each(windows)
  tab = open_tab("/?puzzle=16")
  tab.resize(width, height)
  wait(1s)
  expect_to_fit(tab, width, height)

  // This takes the red kite far above the ladder that the puzzle began with.
  tab.click("Retie")
  for color in ["red", "pink", "red"] { tab.press_in(css(".kite.{color}"), "enter") }
  wait(2s)
  expect notes(tab)[1] == "B6"
  expect_to_fit(tab, width, height)
}

test "a full workshop fits those windows, and every kite, rung and button can be pressed" {
  set_time_limit(120s)
  (width, height) = each(windows)
  tab = open_tab("/?kites=13-17-20-24-10-6-15&knots=0-1-2-0-4-0&chord=4-6-9-11-13-16-20")
  tab.resize(width, height)
  wait(1s)
  expect_to_fit(tab, width, height)
  tab.click("Edit")
  expect verdict(tab) == "Par 7, with the retie."
  wait(1s)
  expect_to_fit(tab, width, height)

  // A step fails if something else would get the press.
  for label in ["Copy link", "Retie", "Retie", "Down", "Up", "Undo", "Redo"] {
    tab.click(role(:button, label))
  }

  wait(10s)
  for color in ["white", "red", "green", "violet", "orange", "blue", "pink"] {
    tab.click(css(".kite.{color} .note"))
    expect is_chosen(tab, color)
  }

  for label in ["Remove", "Add", "Start over"] { tab.click(role(:button, label)) }
  for step in 1..=30 {
    rung = css("[role=switch]:nth-child({step})")
    tab.click(rung)
    expect target_notes(tab) == [tab.name_of(rung)]
    tab.press("z")
  }

  expect ideas(tab).size == 1
  tab.click(css(".idea"))
  tab.click("Play")
}

test "in another key, the title can be read and every button and kite pressed, in those windows" {
  set_time_limit(120s)
  (width, height) = each(windows)
  tab = open_tab("/?kites=13-17-20&knots=0-1&chord=6-9-13")
  tab.resize(width, height)
  wait(1s)
  tools = tab.bounding_box(css(".key-tools"))
  invitation = tab.bounding_box("Hear the kites hum")
  expect invitation.x >= 0.0 and not invitation.overlaps(tools)

  // The buttons hold still, so that they can be pressed again and again.
  change_key(tab, -1)
  expect title(tab) == "A home-made puzzle" and key_shown(tab) == "Key −1"
  expect tab.bounding_box(css(".key-tools")) == tools
  expect not tab.overflows_horizontally(css("hgroup, .caption"))
  for words in tab.bounding_boxes(css(".title, .key-name")) {
    expect words.x >= 0.0 and words.y >= 0.0
    expect tab.bounding_boxes(css("nav button, .chords")).all(other => not words.overlaps(other))
  }

  wait(1s)
  expect_to_fit(tab, width, height)

  // A step fails if something else would get the press.
  pick(tab, ["white", "green"])
  for label in ["Undo", "Redo", "Start over", "Hint", "Retie", "Key up", "Key down", "Mute"] {
    tab.click(role(:button, label))
  }

  for label in ["Help", "Close", "Puzzles", "Close"] { tab.click(role(:button, label)) }
  for chord in [".chord.wanted", ".chord:not(.wanted)"] { tab.click(css(chord)) }
  pick(tab, ["red"])
  for label in ["Play it back", "Key down", "Edit"] { tab.click(role(:button, label)) }
}

test "the key buttons don't cover a kite on the lowest step, in those windows" {
  set_time_limit(120s)
  (width, height) = each(windows)

  // Its long strings make the ladder as tall as a home-made puzzle's can be.
  tab = open_tab("/?kites=21-22-21-21-21-21-1&knots=0-0-0-0-0-0&chord=1-20-21")
  tab.resize(width, height)
  wait(1s)
  change_key(tab, -1)
  wait(1s)
  expect notes(tab)[6] == "F♯3"
  expect not tab.bounding_box(css(".kite.pink .note")).overlaps(tab.bounding_box(css(".key-tools")))
  pick(tab, ["pink"])
  expect notes(tab)[6] == "B♭6"
}

fn expect_to_fit(tab: BrowserTab, width: Int, height: Int) {
  dock = tab.bounding_box(css("footer"))
  bar = tab.bounding_box(css(".chords"))
  expect not tab.overflows_horizontally(css("html, footer"))
  expect dock.y + dock.height <= F64(height)
  for note in tab.bounding_boxes(css(".kite .note, .target rect")) {
    expect note.x >= 0.0 and note.x + note.width <= F64(width)
    expect note.y >= bar.y + bar.height and note.y + note.height <= dock.y
  }
}

test "two target notes that are one step apart can both be read" {
  tab = open_tab("/?challenge=7&chord=6-13-15-16-20")
  tab.resize(844, 390)
  wait(1s)
  expect target_notes(tab)[2..4] == ["A4", "B♭4"]
  labels = tab.bounding_boxes(css(".target rect"))
  expect not labels[2].overlaps(labels[3])
}

test "on a phone, a tap on a kite's note doesn't swing the kite beside it" {
  tab = open_tab("/?puzzle=16")
  tab.resize(360, 640)
  for color in ["pink", "green"] { tab.press_in(css(".kite.{color}"), "enter") }
  wait(2s)
  expect notes(tab)[1..3] == ["C♯4", "D4"]

  (x, y) = place_of(tab, ".kite.red")
  tab.point_at(picture, x + 9.0, y - 2.0)
  tab.pointer_down()
  tab.pointer_up()
  expect notes(tab)[1..3] == ["B4", "D4"]
}

test "clicking and typing at random breaks nothing" {
  set_time_limit(120s)
  open_tab(each("/?puzzle=11", "/?free=7", "/?workshop")).run_random_steps(60)
}
