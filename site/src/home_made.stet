// A draft as it's written in a link or saved, and the puzzle that the link opens.
import json { Json }
import ./draft { Draft }
import ./puzzle { Goal, Puzzle }
import ./rig { Height, Rig }
import ./survey { Survey }
import ./ties { Ties }
import ./verdict { Verdict, verdict_of }

// Each is a list of numbers such as "13-17-20": the heights in color order, the parent of each kite
// after the white one, and the target from the lowest up.
pub data Written { kites: Text, knots: Text, chord: Text }

pub Written is Json

pub fn Written.of(draft: Draft) -> Written {
  Written {
    kites: dashed(draft.rig.heights.map(height => Int(height))),
    knots: dashed(draft.rig.ties.knots[1..].map(knot => knot.parent)),
    chord: dashed(draft.target.map(note => Int(note))),
  }
}

// Returns none unless the workshop could have written this, apart from the order of the target.
pub fn Written.draft(self) -> Draft? {
  ties = try Ties.of(try numbers_in(@knots))
  Draft.of(try Rig.on(ties, try heights_in(@kites)), try heights_in(@chord))
}

pub proof fn a_draft_reads_back(draft: Draft) { claim Written.of(draft).draft() == draft }

fn dashed(numbers: [Int]) -> Text { numbers.map(number => "{number}").join("-") }

fn numbers_in(text: Str) -> List<Int>? {
  var numbers = List<Int>()
  if text.is_empty() { return numbers }

  for digits in text.split('-') { numbers.push(try digits.to_int()) }

  // The workshop never writes "+5" or "05".
  if dashed(numbers) == text { numbers } else { none }
}

fn heights_in(text: Str) -> List<Height>? {
  var heights = List<Height>()
  for number in try numbers_in(text) { heights.push(try Height.of(number)) }
  heights
}

// Returns none unless the workshop would show a par for this draft.
pub fn par_of(draft: Draft) -> Int? {
  claim every verdict: Verdict {
    if verdict.is_true_of(draft) {
      if verdict is :par(par) { result == par.swings } else { result is none }
    }
  }

  claim if result is some(par) { Goal { notes: draft.target, par }.has_true_par(draft.rig) }

  if verdict_of(draft, Survey(draft.rig)) is some(:par(par)) { par.swings } else { none }
}

pub fn puzzle(draft: Draft, par: Int) -> Puzzle {
  Puzzle {
    title: "A home-made puzzle",
    advice: "These kites were tied by hand. Tap one to swing it, and fill the golden lines.",
    hour: :afternoon,
    start: draft.rig,
    goal: Goal { notes: draft.target, par },
  }
}
