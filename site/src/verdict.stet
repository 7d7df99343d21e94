// Whether a draft makes a puzzle, and which targets would.
import ./draft { Draft, top_rung }
import ./harmony { chord_name, is_match, notes_of }
import ./rig { Height, Rig }
import ./stage { highest_reach }
import ./survey { Par, Survey, is_out_of_reach }
import ./ties { lead }

// This is C7.
const highest_allowed = 42

pub type Verdict = too_long | no_target | sounding_already | out_of_reach | par(Par)

pub fn Verdict.words(self) -> Text {
  match self {
    :too_long => "The strings are too long."
    :no_target => "Set a target."
    :sounding_already => "Sounding already."
    :out_of_reach => "Out of reach."
    :par(par) => "Par {par.swings}{if par.needs_retie { ", with the retie" } else { "" }}."
  }
}

spec fn stretched(rig: Rig, kite: Int) -> Int {
  require rig.ties.has(kite)
  decreases rig.ties.knots[kite].depth

  if kite == lead { return rig.heights[lead] }
  parent = rig.ties.parent(kite)
  stretched(rig, parent) + (rig.heights[kite] - rig.heights[parent]).abs()
}

pub fn is_too_long(rig: Rig) -> Bool {
  claim result == any kite in 0..rig.size() { stretched(rig, kite) > highest_allowed }

  for kite in 0..rig.size() {
    if highest_reach(rig, kite) > highest_allowed { return true }
  }

  false
}

// Whether this is the first of the verdicts that applies.
pub spec fn Verdict.is_true_of(self, draft: Draft) -> Bool {
  if is_too_long(draft.rig) { return self == :too_long }
  if draft.target.is_empty() { return self == :no_target }
  if is_match(draft.rig.heights, draft.target) { return self == :sounding_already }
  if self is :par(par) { return par.is_true(draft.rig, draft.target) }
  self == :out_of_reach and is_out_of_reach(draft.rig, draft.target)
}

// Returns none if it takes a survey to tell, and this one is of another sky.
pub fn verdict_of(draft: Draft, survey: Survey) -> Verdict? {
  claim if result is some(verdict) { verdict.is_true_of(draft) } else { survey.start != draft.rig }

  if is_too_long(draft.rig) { return :too_long }
  if draft.target.is_empty() { return :no_target }
  if is_match(draft.rig.heights, draft.target) { return :sounding_already }
  if survey.start != draft.rig { return none }
  if survey.pars.get(draft.target) is some(par) { :par(par) } else { :out_of_reach }
}

pub data Idea { name: Text, notes: List<Height>, par: Int }

// Whether these notes belong in the sky's Ideas.
spec fn is_idea(rig: Rig, notes: [Height]) -> Bool {
  not is_too_long(rig)
    and (every note in notes { note <= top_rung })
    and chord_name(notes) is not none
    and not is_match(rig.heights, notes)
    and not is_out_of_reach(rig, notes)
}

pub fn ideas_in(survey: Survey) -> List<Idea> {
  spec rig = survey.start
  claim every idea in result {
    is_idea(rig, idea.notes)
      and chord_name(idea.notes) == idea.name
      and any par: Par { par.swings == idea.par and par.is_true(rig, idea.notes) }
  }

  claim every notes: List<Height> {
    if notes == notes_of(notes) and is_idea(rig, notes) {
      any idea in result { idea.notes == notes }
    }
  }

  if is_too_long(survey.start) { return [] }

  var ideas = List<Idea>()
  for notes, par in survey.pars {
    if is_match(survey.start.heights, notes) or notes.any(note => note > top_rung) { continue }
    ideas.push(Idea { name: chord_name(notes) else continue, notes, par: par.swings })
  }

  ideas.sorted_by(idea => (idea.par, idea.notes[..]))
}
