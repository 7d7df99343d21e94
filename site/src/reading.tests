// Helpers that read the picture back, as a player would.
import test_tabs { BrowserTab, becomes_true, css, wait }
import ./flutes { Speaker }
import ./paper { Paper }

// A test hears the page by looking at the calls that were made to this.
pub data FakeSpeaker {}

pub FakeSpeaker is Speaker {
  fn wake(self) -> Bool { true }
  fn hum(self, _frequencies: [F64]) {}
  fn pluck(self, _frequencies: [F64]) {}
  fn damp(self) {}
}

// The notes on the kites, starting with the white one.
pub fn notes(tab: BrowserTab) -> List<Text> { tab.texts(css(".kite .note")) }

// The target's notes on the ladder, from the lowest up.
pub fn target_notes(tab: BrowserTab) -> List<Text> { tab.texts(css(".target text")) }

pub fn met_notes(tab: BrowserTab) -> List<Text> { tab.texts(css(".target.met text")) }

pub fn intervals(tab: BrowserTab) -> List<Text> { tab.texts(css(".string .interval")) }

pub fn rungs(tab: BrowserTab) -> Int { tab.count(css(".rung")) }

// Reads a transform that begins "translate(X Y)".
pub fn place_of(tab: BrowserTab, selector: Str) -> (F64, F64) {
  transform = tab.attribute(css(selector), "transform") else panic("it has no transform")
  (inside, _) = (transform.strip_prefix("translate(") else panic("it isn't translated")).cut(')')
  [x, y] = inside.split(' ').list().filter_map(number => number.to_float()) else panic("no place")
  (x, y)
}

pub fn is_on_rung(tab: BrowserTab, selector: Str, height: Int) -> Bool {
  rung = place_of(tab, ".ladder > g:nth-of-type({height})")
  place_of(tab, selector).1.is_near(rung.1, 0.01)
}

pub fn status(tab: BrowserTab) -> Text {
  tab.texts(css("footer [role=status]")).join("").replace("★", "").replace("☆", "").trim()
}

pub fn stars(tab: BrowserTab) -> Int { tab.count(css("footer .earned")) }

pub fn swing_count(tab: BrowserTab) -> Text { tab.texts(css(".count strong")).join("") }

// The chord in the sky, and then the target.
pub fn chords(tab: BrowserTab) -> List<Text> { tab.texts(css(".chords strong")) }

// What a screen reader calls a kite.
pub fn description(tab: BrowserTab, color: Str) -> Text { tab.name_of(css(".kite.{color}")) }

// All that's there for a screen reader alone, whether or not it was announced.
pub fn narration(tab: BrowserTab) -> List<Text> { tab.texts(css(".narrator p")) }

// The part of that which was announced.
pub fn news(tab: BrowserTab) -> Text { tab.texts(css(".narrator [role=status] p")).join("") }

// Clicks each kite in turn, and lets it come to rest.
pub fn pick(tab: BrowserTab, colors: [Str]) {
  for color in colors {
    tab.click(css(".kite.{color}"))
    wait(2s)
  }
}

pub fn title(tab: BrowserTab) -> Text { tab.texts(css(".title")).join("") }

// What's beside the title, which is nothing in a puzzle's own key.
pub fn key_shown(tab: BrowserTab) -> Text { tab.texts(css(".key-name")).join("") }

// Presses Key up this many times, or Key down if it's negative.
pub fn change_key(tab: BrowserTab, semitones: Int) {
  for _ in 0..semitones.abs() {
    tab.click(if semitones > 0 { "Key up" } else { "Key down" })
  }
}

// The workshop's verdict, once it has been worked out.
pub fn verdict(tab: BrowserTab) -> Text {
  expect becomes_true(1s, () => tab.count(css(".verdict.pending")) == 0)
  tab.texts(css(".verdict")).join("")
}

// Opens Ideas and leaves it open, and returns what a screen reader calls each entry.
pub fn ideas(tab: BrowserTab) -> List<Text> {
  tab.click("Ideas")
  expect becomes_true(1s, () => not tab.is_visible("Working them out…"))
  List.filled_by(tab.count(css(".idea")), i => tab.name_of(css("li:nth-child({i + 1}) .idea")))
}

pub fn is_chosen(tab: BrowserTab, color: Str) -> Bool {
  tab.count(css(".kite[aria-current]")) == 1 and tab.count(css(".kite.{color}[aria-current]")) == 1
}

// Takes hold of a kite, and drags it to each height in turn without letting go.
pub fn drag_through(tab: BrowserTab, color: Str, heights: [Int]) {
  wait(2s)
  (x, y) = place_of(tab, ".kite.{color}")
  (picture, first) = (css(".stage > svg"), place_of(tab, ".ladder > g:nth-of-type(1)").1)
  step = first - place_of(tab, ".ladder > g:nth-of-type(2)").1
  tab.point_at(picture, x, y)
  tab.pointer_down()
  for height in heights { tab.point_at(picture, x, first - F64(height - 1) * step) }
}

// What each kite after the white one says that it's tied to.
pub fn parents(tab: BrowserTab) -> List<Text> {
  Paper.all[1..notes(tab).size].map(paper => {
    (_, knot) = description(tab, paper.name).cut_text(" the ")
    copy (knot else panic("it isn't tied")).cut(' ').0
  })
}

pub fn retie(tab: BrowserTab, head: Str, parent: Str) {
  tab.click("Retie")
  pick(tab, [head, parent])
}

pub fn press_rungs(tab: BrowserTab, names: [Str]) {
  for name in names { tab.click(css("[role=switch][aria-label='{name}']")) }
}

// The frequencies that a fake speaker is holding.
pub fn hum() -> List<Text> {
  call = Speaker.hum.calls.last() else return []
  call.args.frequencies.map(hertz => hertz.to_fixed(1))
}

pub fn solve_by_hints(tab: BrowserTab) {
  while stars(tab) == 0 {
    tab.press_in("Hint", "enter")
    if status(tab).starts_with("Press Retie") {
      tab.press_in("Retie", "enter")
      tab.press_in(css(".hinted"), "enter")
    }

    tab.press_in(css(".hinted"), "enter")
  }
}
