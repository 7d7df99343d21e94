// The draft that's in the workshop, and what its maker can do to it.
import extra/undo
import worker
import ./draft { Draft, Rung }
import ./outing
import ./survey { Survey }
import ./verdict { Verdict, verdict_of }

pub type Objection = too_many_lines

pub live is_open = outing.current == :workshop

pub var draft = Draft()
var history = undo.History<Draft>.new()

// It's shown until the maker does anything else.
pub var objection: Objection? = none

// This lags a moment behind the sky, and the verdict is none while it has to wait.
var survey = Survey(Draft().rig)
pub live verdict: Verdict? = verdict_of(@draft, @survey)

pub live can_undo = @history.can_undo()
pub live can_redo = @history.can_redo()

// Seven kites take too long to survey between two frames, so a worker does it where there is one.
task follow_sky {
  run while @is_open and @survey.start != @draft.rig

  while @survey.start != @draft.rig {
    rig = copy @draft.rig
    @survey = await worker.run(() => Survey(rig)) else Survey(rig)
  }
}

pub fn cancel() { @objection = none }

// Every edit comes through here. One that changes nothing is no step for Undo.
fn change_to(draft: Draft) {
  cancel()
  if draft == @draft { return }

  @history.record(@draft)
  @draft = draft
}

pub fn toggle_line(rung: Rung) {
  var next = copy @draft
  next.toggle(rung) catch _ {
    @objection = :too_many_lines
    return
  }

  change_to(next)
}

pub fn start_over() { change_to(Draft()) }

pub fn take_back() {
  cancel()
  @history.undo(edit @draft)
}

pub fn redo() {
  cancel()
  @history.redo(edit @draft)
}
