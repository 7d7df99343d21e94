// Whether a draft makes a puzzle, and which targets would.
import ./draft { Draft, top_rung }
import ./harmony { chord_name, is_match, notes_of }
import ./reach { reaches_above, stretched }
import ./rig { Height, Rig }
import ./survey { Par, Survey, is_out_of_reach }

// This is C7.
const highest_allowed = 42

pub type Verdict = too_long | no_target | sounding_already | out_of_reach | par(Par)

pub fn Verdict.words(self) -> Text {
  match self {
    :too_long => "The strings are too long."
    :no_target => "Set a target."
    :sounding_already => "Sounding already."
    :out_of_reach => "Out of reach."
    :par(par) => "Par {par.swings}{if par.needs_retie { ", with the retie" } else { "" }}."
  }
}

pub fn is_too_long(rig: Rig) -> Bool {
  claim result == any kite in 0..rig.size() { stretched(rig, kite) > highest_allowed }

  reaches_above(rig, highest_allowed)
}

// Whether this is the first of the verdicts that applies.
pub spec fn Verdict.is_true_of(self, draft: Draft) -> Bool {
  if is_too_long(draft.rig) { return self == :too_long }
  if draft.target.is_empty() { return self == :no_target }
  if is_match(draft.rig.heights, draft.target) { return self == :sounding_already }
  if self is :par(par) { return par.is_true(draft.rig, draft.target) }
  self == :out_of_reach and is_out_of_reach(draft.rig, draft.target)
}

// Returns none if it takes a survey to tell, and this one is of another sky.
pub fn verdict_of(draft: Draft, survey: Survey) -> Verdict? {
  claim if result is some(verdict) { verdict.is_true_of(draft) } else { survey.start != draft.rig }

  if is_too_long(draft.rig) { return :too_long }
  if draft.target.is_empty() { return :no_target }
  if is_match(draft.rig.heights, draft.target) { return :sounding_already }
  if survey.start != draft.rig { return none }

  proof harmony.ordered_notes_stay(draft.target)
  if survey.pars.get(draft.target) is some(par) { :par(par) } else { :out_of_reach }
}

pub data Idea { name: Text, notes: List<Height>, par: Int }

// Whether these notes belong in the sky's Ideas.
spec fn is_idea(rig: Rig, notes: [Height]) -> Bool {
  not is_too_long(rig)
    and (every note in notes { note <= top_rung })
    and chord_name(notes) is not none
    and not is_match(rig.heights, notes)
    and not is_out_of_reach(rig, notes)
}

spec fn Idea.is_true_of(self, rig: Rig) -> Bool {
  is_idea(rig, @notes)
    and chord_name(@notes) == @name
    and any par: Par { par.swings == @par and par.is_true(rig, @notes) }
}

pub fn ideas_in(survey: Survey) -> List<Idea> {
  spec rig = survey.start
  claim every idea in result { idea.is_true_of(rig) }
  claim every notes: List<Height> {
    if notes == notes_of(notes) and is_idea(rig, notes) {
      any idea in result { idea.notes == notes }
    }
  }

  // No chord is listed twice.
  claim every i, idea in result {
    every earlier in result[..i] { earlier.notes != idea.notes }
  }

  if is_too_long(survey.start) { return [] }

  var ideas = List<Idea>()
  for notes, par in survey.pars {
    invariant every idea in ideas { idea.is_true_of(rig) and not _rest.has(idea.notes) }
    invariant every i, idea in ideas {
      every earlier in ideas[..i] { earlier.notes != idea.notes }
    }

    invariant every done, _ in survey.pars {
      if not _rest.has(done) and is_idea(rig, done) {
        any idea in ideas { idea.notes == done }
      }
    }

    if is_match(survey.start.heights, notes) or notes.any(note => note > top_rung) { continue }
    ideas.push(Idea { name: chord_name(notes) else continue, notes, par: par.swings })
  }

  ideas.sorted_by(idea => (idea.par, idea.notes[..]))
}
