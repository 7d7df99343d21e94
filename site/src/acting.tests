// Helpers that work the page, as a player would.
import test_tabs { BrowserTab, becomes_true, css, wait }
import ./reading { colors, place_of, rung_y, stars, status }

// Clicks each kite in turn, and lets it come to rest.
pub fn pick(tab: BrowserTab, kites: [Str]) {
  for color in kites {
    tab.click(css(".kite.{color}"))
    wait(2s)
  }
}

// Presses a key on a kite, and doesn't wait.
pub fn tap(tab: BrowserTab, kite: Int, key: Str = "enter") {
  tab.press_in(css(".kite.{colors[kite]}"), key)
}

pub fn retie(tab: BrowserTab, head: Str, parent: Str) {
  tab.click("Retie")
  pick(tab, [head, parent])
}

pub fn press_rungs(tab: BrowserTab, names: [Str]) {
  for name in names { tab.click(css("[role=switch][aria-label='{name}']")) }
}

// Presses Key up this many times, or Key down if it's negative.
pub fn change_key(tab: BrowserTab, semitones: Int) {
  for _ in 0..semitones.abs() {
    tab.click(if semitones > 0 { "Key up" } else { "Key down" })
  }
}

// Opens Ideas and leaves it open, and returns what a screen reader calls each entry.
pub fn ideas(tab: BrowserTab) -> List<Text> {
  tab.click("Ideas")
  expect becomes_true(1s, () => not tab.is_visible("Working them out…"))
  List.filled_by(tab.count(css(".idea")), i => tab.name_of(css("li:nth-child({i + 1}) .idea")))
}

pub fn solve_by_hints(tab: BrowserTab) {
  while stars(tab) == 0 {
    tab.press_in("Hint", "enter")
    if status(tab).starts_with("Press Retie") {
      tab.press_in("Retie", "enter")
      tab.press_in(css(".hinted"), "enter")
    }

    tab.press_in(css(".hinted"), "enter")
  }
}

// The pointer's places are given in this.
pub const picture = css(".stage > svg")

pub type Pointer = mouse | finger

// Takes hold of a kite once it's at rest, and drags it to each height in turn without letting go.
pub fn drag_through(tab: BrowserTab, color: Str, heights: [F64], pointer: Pointer = :mouse) {
  wait(2s)
  (x, y) = place_of(tab, ".kite.{color}")
  first = rung_y(tab, 1)
  step = first - rung_y(tab, 2)
  path = heights.map(height => first - (height - 1.0) * step)
  match pointer {
    :mouse => {
      tab.point_at(picture, x, y)
      tab.pointer_down()
      for to in path { tab.point_at(picture, x, to) }
    }
    :finger => {
      tab.finger_down(picture, x, y)
      for to in path { tab.finger_move(picture, x, to) }
    }
  }
}

// The same, but then it lets go, and lets the kite come to rest.
pub fn drag_and_drop(tab: BrowserTab, color: Str, heights: [F64], pointer: Pointer = :mouse) {
  drag_through(tab, color, heights, pointer: pointer)
  if pointer == :mouse { tab.pointer_up() } else { tab.finger_up() }
  wait(2s)
}
