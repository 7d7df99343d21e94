// Page tests of previewing a swing, and of dragging a kite.
import random
import test_tabs { BrowserTab, css, open_tab, wait }
import ./acting { pick }
import ./day
import ./flutes { Speaker }
import ./harmony { note_name }
import ./hearing { FakeSpeaker }
import ./model { Model }
import ./paper { paper_of }
import ./reading { is_on_rung, notes, place_of, stars, status, swing_count }

with test_tabs, Speaker = FakeSpeaker {}

const picture = css(".stage > svg")

// The point in the green kite's column that's level with a rung.
fn green_at(tab: BrowserTab, height: Int) -> (F64, F64) {
  (place_of(tab, ".kite.green").0, place_of(tab, ".ladder > g:nth-of-type({height})").1)
}

// The green kite starts on step 6, and would swing to 12.
fn drag_green_to(tab: BrowserTab, height: Int) {
  (x, from) = green_at(tab, 6)
  tab.point_at(picture, x, from)
  tab.pointer_down()
  tab.point_at(picture, x, green_at(tab, height).1)
  wait(2s)
}

test "pointing at a kite outlines where its branch would land, and moves nothing" {
  tab = open_tab("/")
  tab.hover(css(".kite.red"))
  expect tab.texts(css(".outline")) == ["B4", "D5"] and notes(tab) == ["G4", "E♭4", "C4"]
  expect is_on_rung(tab, ".outline.red", 17) and is_on_rung(tab, ".outline.green", 20)
  tab.hover(css(".kite.white"))
  expect tab.count(css(".outline")) == 0
  tab.focus(css(".kite.green"))
  expect tab.texts(css(".outline")) == ["F♯4"]
}

test "an outline on the lowest step has its note, and one on the ground is crossed out" {
  // The violet kite would swing from step 15 across step 8.
  tab = open_tab("/?puzzle=14")
  tab.focus(css(".kite.violet"))
  expect tab.texts(css(".outline")) == ["G3", "✕", "✕"] and tab.count(css(".grounded")) == 2

  // Here the orange kite would swing from step 16 across step 8.
  other = open_tab("/?puzzle=11")
  other.focus(css(".kite.red"))
  expect other.texts(css(".outline")) == ["A3", "✕", "✕"] and other.count(css(".grounded")) == 2
}

test "a kite follows a drag, and swings once when it's let go" {
  tab = open_tab("/")
  tab.click("Hear the kites hum")
  drag_green_to(tab, 10)
  expect place_of(tab, ".kite.green").1.is_near(green_at(tab, 10).1, 1.0)
  expect swing_count(tab) == "0 swings"

  // Its flute has slid up to the E that it's level with.
  expect Speaker.hum.calls.last() is some(call) and call.args.frequencies[2].is_near(329.6, 1.0)
  tab.pointer_up()
  wait(2s)
  expect is_on_rung(tab, ".kite.green", 12) and swing_count(tab) == "1 swing"

  // The next tap isn't mistaken for the end of that drag.
  pick(tab, ["green"])
  expect swing_count(tab) == "2 swings"
}

test "a kite that's dragged only a little, or the wrong way, falls back" {
  tab = open_tab("/")
  drag_green_to(tab, each(7, 2))
  tab.pointer_up()
  wait(2s)
  expect is_on_rung(tab, ".kite.green", 6) and swing_count(tab) == "0 swings"
}

test "sliding off a kite sideways isn't a tap" {
  tab = open_tab("/")
  (x, y) = green_at(tab, 6)
  tab.point_at(picture, x, y)
  tab.pointer_down()
  tab.point_at(picture, x - 200.0, y)
  tab.pointer_up()
  expect swing_count(tab) == "0 swings"
}

test "a drag counts for nothing if a key changes the sky meanwhile" {
  tab = open_tab("/")
  drag_green_to(tab, 11)
  tab.press("enter")
  tab.pointer_up()
  expect swing_count(tab) == "1 swing"
}

test "Escape lets go of a drag" {
  tab = open_tab("/")
  drag_green_to(tab, 11)
  tab.press("escape")
  tab.pointer_up()
  wait(2s)
  expect is_on_rung(tab, ".kite.green", 6) and swing_count(tab) == "0 swings"
}

test "a finger can tap or drag, and an interrupted drag swings nothing" {
  tab = open_tab("/")
  (x, y) = green_at(tab, 6)
  tab.finger_down(picture, x, y)
  tab.finger_move(picture, x, green_at(tab, 11).1)
  tab.cancel_touch()
  wait(2s)
  expect is_on_rung(tab, ".kite.green", 6) and swing_count(tab) == "0 swings"

  tab.finger_down(picture, x, y)
  tab.finger_move(picture, x, green_at(tab, 11).1)
  tab.finger_up()
  wait(2s)
  tab.tap(css(".kite.red"))
  expect notes(tab) == ["G4", "B4", "A♭4"] and swing_count(tab) == "2 swings"
}

test "a second finger doesn't pull the kite that the first is holding" {
  tab = open_tab("/")
  (x, y) = green_at(tab, 6)
  tab.finger_down(picture, x, y)
  tab.finger_down(picture, x - 100.0, y - 200.0, finger: 2)
  tab.finger_move(picture, x - 100.0, y - 205.0, finger: 2)
  wait(1s)
  expect is_on_rung(tab, ".kite.green", 6)
  tab.finger_up(finger: 2)
  tab.finger_up()
  expect swing_count(tab) == "0 swings"
}

type Pointer = mouse | finger

// Takes hold of a kite by its middle, pulls it up by each number of steps in turn, and lets go.
fn pull(tab: BrowserTab, pointer: Pointer, color: Str, path: [F64]) {
  (x, y) = place_of(tab, ".kite.{color}")
  step = green_at(tab, 1).1 - green_at(tab, 2).1
  match pointer {
    :mouse => {
      tab.point_at(picture, x, y)
      tab.pointer_down()
      for steps in path { tab.point_at(picture, x, y - steps * step) }
      tab.pointer_up()
    }
    :finger => {
      tab.finger_down(picture, x, y)
      for steps in path { tab.finger_move(picture, x, y - steps * step) }
      tab.finger_up()
    }
  }

  wait(2s)
}

test "a kite that's let go a step short of its parent falls back, even if it had been past" {
  pointer = each(Pointer.mouse, Pointer.finger)
  tab = open_tab("/?puzzle=1")
  pull(tab, pointer, "red", [3.0])
  expect is_on_rung(tab, ".kite.red", 9) and swing_count(tab) == "0 swings"
  pull(tab, pointer, "red", [5.0, 3.0])
  expect is_on_rung(tab, ".kite.red", 9) and swing_count(tab) == "0 swings"
  pull(tab, pointer, "red", [5.0])
  expect notes(tab) == ["G4", "B4", "D5"] and stars(tab) == 3
}

test "it's the pull that asks for a swing, even where the ground holds the branch back" {
  pointer = each(Pointer.mouse, Pointer.finger)
  tab = open_tab("/?puzzle=4")
  advice = status(tab)
  pull(tab, pointer, "green", [-2.0])
  expect is_on_rung(tab, ".kite.green", 9) and status(tab) == advice
  pull(tab, pointer, "green", [-4.0])
  expect status(tab) == "That swing would bring the violet kite down in the rice."
  expect swing_count(tab) == "0 swings"
}

test "a short drag isn't taken for a tap if a key changed the sky before it began to move" {
  tab = open_tab("/?puzzle=1")
  pick(tab, ["green"])
  (x, y) = green_at(tab, 12)
  tab.point_at(picture, x, y)
  tab.pointer_down()
  tab.press("z")
  tab.point_at(picture, x, green_at(tab, 13).1)
  tab.pointer_up()
  expect swing_count(tab) == "0 swings"
}

test "a kite that's level with its parent is swung by a pull of a step and a half, either way" {
  (steps, count) = each((1.2, "0 swings"), (-1.2, "0 swings"), (1.5, "1 swing"), (-1.5, "1 swing"))
  tab = open_tab("/?kites=13-13-17&knots=0-1&chord=9-13")
  pull(tab, :mouse, "red", [steps])
  expect swing_count(tab) == count
}

// Each run needs Chromium, so this draws from a seed, where parameters would make hundreds of runs.
test "in every puzzle, a drag asks for a swing just when it's let go at the parent or beyond" {
  set_time_limit(120s)
  number = day.numbers[each(0..day.numbers.size)]
  tab = open_tab("/?puzzle={number}")
  tab.set_reduced_motion(true)
  tab.set_frame_rate(4)
  var rng = random.new(number), sky = Model.of(day.puzzle(number).start), swings = 0
  for _ in 0..8 {
    kite = rng.between(1, sky.heights.size - 1)
    to_parent = F64(sky.heights[sky.parents[kite]] - sky.heights[kite])

    // These are in eighths of the way to the parent. Going the wrong way first makes it no tap.
    (through, to) = (rng.between(-2, 12), rng.between(4, 10))
    path = [-2.0 * to_parent / to_parent.abs()]
      + [through, to].map(eighths => to_parent * F64(eighths) / 8.0)
    earlier = status(tab)
    pull(tab, Pointer.all[rng.below(2)], paper_of(kite).name, path)
    if to < 8 {
      expect status(tab) == earlier
    } else if sky.swung(kite).is_aloft() {
      sky = sky.swung(kite)
      swings += 1
    } else {
      expect status(tab).ends_with("down in the rice.")
      tab.press("escape")
    }

    expect notes(tab) == sky.heights.map(note_name)
    expect swing_count(tab) == swings.with_noun("swing", "swings")
    if stars(tab) > 0 { return }
  }
}
