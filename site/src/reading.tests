// Helpers that read the page back, as a player would. None of them changes it.
import test_tabs { BrowserTab, becomes_true, css }

// The kites' colors, in order. They're written out, so that no model takes them from the page.
pub const colors: List<Text> = ["white", "red", "green", "violet", "orange", "blue", "pink"]

// The notes on the kites, starting with the white one.
pub fn notes(tab: BrowserTab) -> List<Text> { tab.texts(css(".kite .note")) }

// The target's notes on the ladder, from the lowest up.
pub fn target_notes(tab: BrowserTab) -> List<Text> { tab.texts(css(".target text")) }

pub fn met_notes(tab: BrowserTab) -> List<Text> { tab.texts(css(".target.met text")) }

pub fn intervals(tab: BrowserTab) -> List<Text> { tab.texts(css(".string .interval")) }

pub fn rungs(tab: BrowserTab) -> Int { tab.count(css(".rung")) }

// Reads a transform that begins "translate(X Y)".
pub fn place_of(tab: BrowserTab, selector: Str) -> (F64, F64) {
  transform = tab.attribute(css(selector), "transform") else panic("it has no transform")
  (inside, _) = (transform.strip_prefix("translate(") else panic("it isn't translated")).cut(')')
  [x, y] = inside.split(' ').list().filter_map(number => number.to_float()) else panic("no place")
  (x, y)
}

pub fn rung_y(tab: BrowserTab, height: Int) -> F64 {
  place_of(tab, ".ladder > g:nth-of-type({height})").1
}

pub fn is_on_rung(tab: BrowserTab, selector: Str, height: Int) -> Bool {
  place_of(tab, selector).1.is_near(rung_y(tab, height), 0.01)
}

pub fn status(tab: BrowserTab) -> Text {
  tab.texts(css("footer [role=status]")).join("").replace("★", "").replace("☆", "").trim()
}

pub fn stars(tab: BrowserTab) -> Int { tab.count(css("footer .earned")) }

pub fn swing_count(tab: BrowserTab) -> Text { tab.texts(css(".count strong")).join("") }

// The chord in the sky, and then the target.
pub fn chords(tab: BrowserTab) -> List<Text> { tab.texts(css(".chords strong")) }

// What a screen reader calls a kite.
pub fn description(tab: BrowserTab, color: Str) -> Text { tab.name_of(css(".kite.{color}")) }

// All that's there for a screen reader alone, whether or not it was announced.
pub fn narration(tab: BrowserTab) -> List<Text> { tab.texts(css(".narrator p")) }

// The part of that which was announced.
pub fn news(tab: BrowserTab) -> Text { tab.texts(css(".narrator [role=status] p")).join("") }

pub fn title(tab: BrowserTab) -> Text { tab.texts(css(".title")).join("") }

// What's beside the title, which is nothing in a puzzle's own key.
pub fn key_shown(tab: BrowserTab) -> Text { tab.texts(css(".key-name")).join("") }

// The workshop's verdict, once it has been worked out.
pub fn verdict(tab: BrowserTab) -> Text {
  expect becomes_true(1s, () => tab.count(css(".verdict.pending")) == 0)
  tab.texts(css(".verdict")).join("")
}

pub fn is_chosen(tab: BrowserTab, color: Str) -> Bool {
  tab.count(css(".kite[aria-current]")) == 1 and tab.count(css(".kite.{color}[aria-current]")) == 1
}

// What each kite after the white one says that it's tied to.
pub fn parents(tab: BrowserTab) -> List<Text> {
  colors[1..notes(tab).size].map(color => {
    (_, knot) = description(tab, color).cut_text(" the ")
    copy (knot else panic("it isn't tied")).cut(' ').0
  })
}
