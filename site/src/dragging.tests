// Page tests of previewing a swing, and of dragging a kite.
import random
import test_tabs { BrowserTab, css, open_tab, wait }
import ./acting { Pointer, drag_and_drop, drag_through, pick, picture }
import ./day
import ./flutes { Speaker }
import ./harmony { note_name }
import ./hearing { FakeSpeaker, hum }
import ./model { Model }
import ./reading { colors, is_on_rung, notes, place_of, rung_y, stars, status, swing_count }

with test_tabs, Speaker = FakeSpeaker {}

test "pointing at a kite outlines where its branch would land, and moves nothing" {
  tab = open_tab("/")
  tab.hover(css(".kite.red"))
  expect tab.texts(css(".outline")) == ["B4", "D5"] and notes(tab) == ["G4", "E♭4", "C4"]
  expect is_on_rung(tab, ".outline.red", 17) and is_on_rung(tab, ".outline.green", 20)
  tab.hover(css(".kite.white"))
  expect tab.count(css(".outline")) == 0
  tab.focus(css(".kite.green"))
  expect tab.texts(css(".outline")) == ["F♯4"]
}

test "an outline on the lowest step has its note, and one on the ground is crossed out" {
  // The violet kite would swing from step 15 across step 8.
  tab = open_tab("/?puzzle=14")
  tab.focus(css(".kite.violet"))
  expect tab.texts(css(".outline")) == ["G3", "✕", "✕"] and tab.count(css(".grounded")) == 2

  // Here the orange kite would swing from step 16 across step 8.
  other = open_tab("/?puzzle=11")
  other.focus(css(".kite.red"))
  expect other.texts(css(".outline")) == ["A3", "✕", "✕"] and other.count(css(".grounded")) == 2
}

// In the first puzzle, the green kite starts on step 6, and would swing across step 9 to 12.
test "a kite follows a drag, and swings once when it's let go" {
  tab = open_tab("/")
  tab.click("Hear the kites hum")
  drag_through(tab, "green", [10])
  wait(2s)
  expect place_of(tab, ".kite.green").1.is_near(rung_y(tab, 10), 1.0)
  expect swing_count(tab) == "0 swings"

  // Its flute has slid up to the E that it's level with.
  expect hum()[2] == "329.6"
  tab.pointer_up()
  wait(2s)
  expect is_on_rung(tab, ".kite.green", 12) and swing_count(tab) == "1 swing"

  // The next tap isn't mistaken for the end of that drag.
  pick(tab, ["green"])
  expect swing_count(tab) == "2 swings"
}

test "a kite that's dragged only a little, or the wrong way, falls back" {
  tab = open_tab("/")
  drag_through(tab, "green", [each(7.0, 2.0)])
  wait(2s)
  tab.pointer_up()
  wait(2s)
  expect is_on_rung(tab, ".kite.green", 6) and swing_count(tab) == "0 swings"
}

test "sliding off a kite sideways isn't a tap" {
  tab = open_tab("/")
  (x, y) = place_of(tab, ".kite.green")
  tab.point_at(picture, x, y)
  tab.pointer_down()
  tab.point_at(picture, x - 200.0, y)
  tab.pointer_up()
  expect swing_count(tab) == "0 swings"
}

test "a drag counts for nothing if a key changes the sky meanwhile" {
  tab = open_tab("/")
  drag_through(tab, "green", [11])
  wait(2s)
  tab.press("enter")
  tab.pointer_up()
  expect swing_count(tab) == "1 swing"
}

test "Escape lets go of a drag" {
  tab = open_tab("/")
  drag_through(tab, "green", [11])
  wait(2s)
  tab.press("escape")
  tab.pointer_up()
  wait(2s)
  expect is_on_rung(tab, ".kite.green", 6) and swing_count(tab) == "0 swings"
}

test "a finger can tap or drag, and an interrupted drag swings nothing" {
  tab = open_tab("/")
  (x, y) = place_of(tab, ".kite.green")
  tab.finger_down(picture, x, y)
  tab.finger_move(picture, x, rung_y(tab, 11))
  tab.cancel_touch()
  wait(2s)
  expect is_on_rung(tab, ".kite.green", 6) and swing_count(tab) == "0 swings"

  tab.finger_down(picture, x, y)
  tab.finger_move(picture, x, rung_y(tab, 11))
  tab.finger_up()
  wait(2s)
  tab.tap(css(".kite.red"))
  expect notes(tab) == ["G4", "B4", "A♭4"] and swing_count(tab) == "2 swings"
}

test "a second finger doesn't pull the kite that the first is holding" {
  tab = open_tab("/")
  (x, y) = place_of(tab, ".kite.green")
  tab.finger_down(picture, x, y)
  tab.finger_down(picture, x - 100.0, y - 200.0, finger: 2)
  tab.finger_move(picture, x - 100.0, y - 205.0, finger: 2)
  wait(1s)
  expect is_on_rung(tab, ".kite.green", 6)
  tab.finger_up(finger: 2)
  tab.finger_up()
  expect swing_count(tab) == "0 swings"
}

test "a kite that's let go a step short of its parent falls back, even if it had been past" {
  pointer = each(Pointer.mouse, Pointer.finger)
  tab = open_tab("/?puzzle=1")

  // The red kite is on step 9, and its parent on 13.
  drag_and_drop(tab, "red", [12], pointer: pointer)
  expect is_on_rung(tab, ".kite.red", 9) and swing_count(tab) == "0 swings"
  drag_and_drop(tab, "red", [14, 12], pointer: pointer)
  expect is_on_rung(tab, ".kite.red", 9) and swing_count(tab) == "0 swings"
  drag_and_drop(tab, "red", [14], pointer: pointer)
  expect notes(tab) == ["G4", "B4", "D5"] and stars(tab) == 3
}

test "it's the pull that asks for a swing, even where the ground holds the branch back" {
  pointer = each(Pointer.mouse, Pointer.finger)
  tab = open_tab("/?puzzle=4")
  advice = status(tab)

  // The green kite is on step 9, and its parent on 6.
  drag_and_drop(tab, "green", [7], pointer: pointer)
  expect is_on_rung(tab, ".kite.green", 9) and status(tab) == advice
  drag_and_drop(tab, "green", [5], pointer: pointer)
  expect status(tab) == "That swing would bring the violet kite down in the rice."
  expect swing_count(tab) == "0 swings"
}

test "a short drag isn't taken for a tap if a key changed the sky before it began to move" {
  tab = open_tab("/?puzzle=1")
  pick(tab, ["green"])
  (x, y) = place_of(tab, ".kite.green")
  tab.point_at(picture, x, y)
  tab.pointer_down()
  tab.press("z")
  tab.point_at(picture, x, rung_y(tab, 13))
  tab.pointer_up()
  expect swing_count(tab) == "0 swings"
}

test "a kite that's level with its parent is swung by a pull of a step and a half, either way" {
  (steps, count) = each((1.2, "0 swings"), (-1.2, "0 swings"), (1.5, "1 swing"), (-1.5, "1 swing"))
  tab = open_tab("/?kites=13-13-17&knots=0-1&chord=9-13")
  drag_and_drop(tab, "red", [13.0 + steps])
  expect swing_count(tab) == count
}

test "the pull that swings it is between 1.3 and 1.4 steps" {
  way = each(1.0, -1.0)
  tab = open_tab("/?kites=13-13-17&knots=0-1&chord=9-13")
  tab.resize(1280, 800)
  drag_and_drop(tab, "red", [13.0 + 1.3 * way])
  expect is_on_rung(tab, ".kite.red", 13) and swing_count(tab) == "0 swings"
  drag_and_drop(tab, "red", [13.0 + 1.4 * way])
  expect status(tab) == "E♭ G in 1 swing, the fewest possible."
}

// Each run needs Chromium, so this draws from a seed, where parameters would make hundreds of runs.
test "in every puzzle, a drag asks for a swing just when it's let go at the parent or beyond" {
  set_time_limit(120s)
  number = day.numbers[each(0..day.numbers.size)]
  tab = open_tab("/?puzzle={number}")
  tab.set_reduced_motion(true)
  tab.set_frame_rate(4)
  var rng = random.new(number), sky = Model.of(day.puzzle(number).start), swings = 0
  for _ in 0..8 {
    kite = rng.between(1, sky.heights.size - 1)
    to_parent = F64(sky.heights[sky.parents[kite]] - sky.heights[kite])

    // These are in eighths of the way to the parent. Going the wrong way first makes it no tap.
    (through, to) = (rng.between(-2, 12), rng.between(4, 10))
    path = [-2.0 * to_parent / to_parent.abs()]
      + [through, to].map(eighths => to_parent * F64(eighths) / 8.0)
    earlier = status(tab)
    heights = path.map(steps => F64(sky.heights[kite]) + steps)
    drag_and_drop(tab, colors[kite], heights, pointer: Pointer.all[rng.below(2)])
    if to < 8 {
      expect status(tab) == earlier
    } else if sky.swung(kite).is_aloft() {
      sky = sky.swung(kite)
      swings += 1
    } else {
      expect status(tab).ends_with("down in the rice.")
      tab.press("escape")
    }

    expect notes(tab) == sky.heights.map(note_name)
    expect swing_count(tab) == swings.with_noun("swing", "swings")
    if stars(tab) > 0 { return }
  }
}
