// Page tests of the ladder's labels.
import test_tabs { BrowserTab, css, open_blank_tab }
import ./flight { Flight }
import ./outing { Outing }
import ./reading { place_of, rungs, target_notes }
import ./rig { Move }
import ./transposition { Key }
import ./wind { Seed }

with test_tabs

type Kite = Int where 0 <= it <= 5
type Choice = swing(Kite) | retie(Kite, Kite)
type Choices = List<Choice> where it.size <= 12
type WindowWidth = Int where 320 <= it <= 1400
type WindowHeight = Int where 320 <= it <= 900

// The top and the bottom of each label, from the ground up.
fn label_spans(tab: BrowserTab) -> List<(F64, F64)> {
  var spans = List<(F64, F64)>()
  for step in 1..=rungs(tab) {
    rung = ".ladder > g:nth-of-type({step})"
    (_, y) = place_of(tab, rung)
    if tab.count(css("{rung} .label")) == 1 { spans.push((y - 6.0, y + 6.0)) }
    if tab.count(css("{rung} rect")) == 1 {
      top = y + number_in(tab, "{rung} rect", "y")
      spans.push((top, top + number_in(tab, "{rung} rect", "height")))
    }
  }

  spans
}

fn number_in(tab: BrowserTab, selector: Str, attribute: Str) -> F64 {
  tab.attribute(css(selector), attribute)?.to_float() else panic("it has no such number")
}

test "in any challenge, key and window, the labels are in order and none covers another" (
  seed: Seed,
  choices: Choices,
  key: Key,
  width: WindowWidth,
  height: WindowHeight,
) {
  var flight = Flight(wind.free_flight(seed).start)
  for choice in choices {
    move: Move = match choice {
      :swing(kite) => :swing(kite)
      :retie(kite, parent) => :retie(kite, parent)
    }

    flight.make(move) catch _ { continue }
  }

  notes = harmony.notes_of(flight.rig.heights)
  if harmony.is_match(flight.start.heights, notes) { return }

  tab = open_blank_tab()
  tab.resize(width, height)
  tab.visit("/{Outing.challenge(seed, notes).address()}")
  for _ in 0..key.abs() {
    tab.press(if key > 0 { "up" } else { "down" })
  }

  expect target_notes(tab) == notes.map(note => harmony.note_name(note + key))
  spans = label_spans(tab)
  for i in 1..spans.size { expect spans[i].1 <= spans[i - 1].0 + 0.01 }
}
