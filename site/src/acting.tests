// Helpers that work the page, as a player would.
import test_tabs { BrowserTab, becomes_true, css, wait }
import ./reading { colors, place_of, stars, status }

// Clicks each kite in turn, and lets it come to rest.
pub fn pick(tab: BrowserTab, kites: [Str]) {
  for color in kites {
    tab.click(css(".kite.{color}"))
    wait(2s)
  }
}

// Presses a key on a kite, and doesn't wait.
pub fn tap(tab: BrowserTab, kite: Int, key: Str = "enter") {
  tab.press_in(css(".kite.{colors[kite]}"), key)
}

pub fn retie(tab: BrowserTab, head: Str, parent: Str) {
  tab.click("Retie")
  pick(tab, [head, parent])
}

pub fn press_rungs(tab: BrowserTab, names: [Str]) {
  for name in names { tab.click(css("[role=switch][aria-label='{name}']")) }
}

// Presses Key up this many times, or Key down if it's negative.
pub fn change_key(tab: BrowserTab, semitones: Int) {
  for _ in 0..semitones.abs() {
    tab.click(if semitones > 0 { "Key up" } else { "Key down" })
  }
}

// Opens Ideas and leaves it open, and returns what a screen reader calls each entry.
pub fn ideas(tab: BrowserTab) -> List<Text> {
  tab.click("Ideas")
  expect becomes_true(1s, () => not tab.is_visible("Working them out…"))
  List.filled_by(tab.count(css(".idea")), i => tab.name_of(css("li:nth-child({i + 1}) .idea")))
}

pub fn solve_by_hints(tab: BrowserTab) {
  while stars(tab) == 0 {
    tab.press_in("Hint", "enter")
    if status(tab).starts_with("Press Retie") {
      tab.press_in("Retie", "enter")
      tab.press_in(css(".hinted"), "enter")
    }

    tab.press_in(css(".hinted"), "enter")
  }
}

// Takes hold of a kite, and drags it to each height in turn without letting go.
pub fn drag_through(tab: BrowserTab, color: Str, heights: [Int]) {
  wait(2s)
  (x, y) = place_of(tab, ".kite.{color}")
  (picture, first) = (css(".stage > svg"), place_of(tab, ".ladder > g:nth-of-type(1)").1)
  step = first - place_of(tab, ".ladder > g:nth-of-type(2)").1
  tab.point_at(picture, x, y)
  tab.pointer_down()
  for height in heights { tab.point_at(picture, x, first - F64(height - 1) * step) }
}
