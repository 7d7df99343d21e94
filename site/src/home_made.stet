// A draft as it's written in a link or saved, and the puzzle that the link opens.
import json { Json }
import ./draft { Draft }
import ./harmony
import ./paper { most_kites }
import ./puzzle { Goal, Puzzle }
import ./rig { Height, Rig }
import ./survey { Survey }
import ./ties { Ties }
import ./verdict { Verdict, verdict_of }

// Each is a list of numbers such as "13-17-20": the heights in color order, the parent of each kite
// after the white one, and the target from the lowest up.
pub data Written { kites: Text, knots: Text, chord: Text }

pub Written is Json

pub fn Written.of(draft: Draft) -> Written {
  Written {
    kites: dashed(draft.rig.heights.map(height => Int(height))),
    knots: dashed(draft.rig.ties.knots[1..].map(knot => knot.parent)),
    chord: dashed(draft.target.map(note => Int(note))),
  }
}

// Returns none unless the workshop could have written this, apart from the order of the target.
pub fn Written.draft(self) -> Draft? {
  // Tying takes far too long if a link has thousands of knots, so they're counted first.
  parents = try numbers_in(@knots)
  if parents.size >= most_kites { return none }

  ties = try Ties.of(parents)
  Draft.of(try Rig.on(ties, try heights_in(@kites)), try heights_in(@chord))
}

pub proof fn a_draft_reads_back(draft: Draft) {
  claim Written.of(draft).draft() == draft

  heights_read_back(draft.rig.heights)
  heights_read_back(draft.target)
  harmony.ordered_notes_stay(draft.target)
}

fn dashed(numbers: [Int]) -> Text {
  claim result.is_empty() == numbers.is_empty()
  claim if not numbers.is_empty() and every number in numbers { number >= 0 } {
    spells(result, numbers)
  }

  var text = ""
  for i, number in numbers {
    invariant text.is_empty() == (i == 0)
    invariant if i > 0 and every done in numbers[..i] { done >= 0 } { spells(text, numbers[..i]) }

    if i > 0 { text.push('-') }
    text.add("{number}")
  }

  text
}

spec fn spells(text: [u8], numbers: [Int]) -> Bool {
  text.parts('-').size == numbers.size
    and every i, number in numbers { text.parts('-')[i] == signed_decimal(number) }
}

// The workshop never writes "+5" or "05", so those are refused.
fn numbers_in(text: Str) -> List<Int>? {
  if text.is_empty() { return some([]) }

  numbers = try parse_parts(text)
  if dashed(numbers) == text { numbers } else { none }
}

fn parse_parts(text: Str) -> List<Int>? {
  claim every numbers: List<Int> {
    if spells(text, numbers) { result == numbers }
  }

  var found = List<Int>()
  for digits in text.split('-').list() { found.push(try digits.to_int()) }

  found
}

proof fn numbers_read_back(numbers: List<Int>) {
  require every number in numbers { number >= 0 }
  claim numbers_in(dashed(numbers)) == numbers
}

fn heights_in(text: Str) -> List<Height>? {
  var heights = List<Height>()
  for number in try numbers_in(text) { heights.push(try Height.of(number)) }
  heights
}

proof fn heights_read_back(heights: List<Height>) {
  claim heights_in(dashed(heights.map(height => Int(height)))) == heights

  numbers_read_back(heights.map(height => Int(height)))
}

// Returns none unless the workshop would show a par for this draft.
pub fn par_of(draft: Draft) -> Int? {
  claim every verdict: Verdict {
    if verdict.is_true_of(draft) {
      if verdict is :par(par) { result == par.swings } else { result is none }
    }
  }

  claim if result is some(par) { Goal { notes: draft.target, par }.has_true_par(draft.rig) }

  if verdict_of(draft, Survey(draft.rig)) is some(:par(par)) { par.swings } else { none }
}

pub fn puzzle(draft: Draft, par: Int) -> Puzzle {
  Puzzle {
    title: "A home-made puzzle",
    advice: "These kites were tied by hand. Tap one to swing it, and fill the golden lines.",
    hour: :afternoon,
    start: draft.rig,
    goal: Goal { notes: draft.target, par },
  }
}
