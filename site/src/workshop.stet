// The draft that's in the workshop, and what its maker can do to it.
import storage
import worker
import extra/undo
import widgets/dialog
import ./announcer { announcer }
import ./draft { Draft, Rung }
import ./home_made { Written }
import ./mode { Mode }
import ./outing { Outing }
import ./rig { Height, Refusal }
import ./survey { Survey }
import ./ties { closed_up, lead }
import ./verdict { Idea, Verdict, ideas_in, verdict_of }

pub type Objection = too_many_lines | to_retie(Refusal)

// What's announced to a screen reader, with the verdict.
pub type News =
  | opened
  | chose(kite: Int)
  | moved(kite: Int)
  | added(kite: Int)
  | removed(kite: Int)
  | tied(kite: Int)
  | toggled(Rung)
  | aimed
  | started_over
  | undone
  | redone

live is_open = outing.current == :workshop

// Choosing a kite is no edit, but Undo brings back the choice that went with a draft.
data Bench { draft: Draft, chosen: Int = lead }

live saved = storage.slot("draft", Written.of(Draft()), on.outside_change: follow_other_tab())

var bench = kept_bench()
var history = undo.History<Bench>.new()

pub live chosen = @bench.chosen

// How many steps up the chosen kite is being dragged. That's only an edit once it's let go.
var dragged_by: Int? = none
pub live is_dragging = @dragged_by is not none

// The draft as it's seen, heard and judged.
pub live draft: Draft = moved(@bench, @dragged_by else 0)

pub var mode = Mode.idle

// It's shown until the maker does anything else.
pub var objection: Objection? = none

pub live voice = announcer<News>()

// This lags a moment behind the sky, and the verdict and the ideas are none while they have to
// wait.
var survey = Survey(Draft().rig)
pub live verdict: Verdict? = verdict_of(@draft, @survey)
pub live ideas: List<Idea>? = if @survey.start == @draft.rig { ideas_in(@survey) } else { none }

// The puzzle that the draft makes, if it has a par.
pub live made: Outing? = if @verdict is some(:par(par)) {
  Outing.home_made(@draft, par.swings)
} else {
  none
}

pub live can_add = @draft.can_add()
pub live can_remove = @draft.can_remove(@chosen)
pub live can_undo = @history.can_undo()
pub live can_redo = @history.can_redo()

// Seven kites take too long to survey between two frames, so a worker does it where there is one.
task follow_sky {
  run while @is_open and @survey.start != @draft.rig

  while @survey.start != @draft.rig {
    rig = copy @draft.rig
    @survey = await worker.run(() => Survey(rig)) else Survey(rig)
  }
}

task follow_outing {
  restart on @is_open

  cancel()
  @voice.say_soon(:opened)
}

// A damaged draft opens as the first sky.
fn kept_bench() -> Bench { Bench { draft: @saved.value.draft() else Draft() } }

fn keep_draft() { @saved.set(Written.of(@bench.draft)) }

// Undo would otherwise erase the other tab's work.
fn follow_other_tab() {
  cancel()
  @history.clear()
  @bench = kept_bench()
  @voice.say(none)
}

// Drops a drag, a retie that's half chosen, and whatever was being said.
pub fn cancel() {
  drop()
  @mode = :idle
  @objection = none
}

// Every edit comes through here. One that changes nothing is no step for Undo.
fn change_to(next: Bench, news: News) {
  cancel()
  if next.draft == @bench.draft { return }

  @history.record(@bench)
  @bench = next
  keep_draft()
  @voice.say(news)
}

pub fn choose(kite: Int) {
  cancel()
  if kite != @chosen { @voice.say(:chose(kite)) }
  @bench.chosen = kite
}

// A pick chooses the kite, whether or not it's part of a retie. This returns true if it ties a
// knot.
pub fn pick(kite: Int) -> Bool {
  if @mode == :idle {
    choose(kite)
    return false
  }

  @bench.chosen = kite
  @objection = none
  retie_with(kite) catch reason {
    @objection = :to_retie(reason)
    false
  }
}

fn retie_with(kite: Int) -> Bool {
  head = @mode.pick(@draft.rig.ties, kite) else return false
  var next = copy @bench
  next.draft.retie(head, kite)
  change_to(next, :tied(head))
  true
}

pub fn toggle_retie() {
  was_idle = @mode == :idle
  cancel()
  if was_idle { @mode = :choosing_branch }
}

pub fn add() {
  var next = Bench { ..@bench, chosen: @draft.rig.size() }
  next.draft.add(@chosen)
  change_to(next, :added(next.chosen))
}

pub fn remove() {
  var next = Bench { ..@bench, chosen: closed_up(@draft.rig.ties.parent(@chosen), @chosen) }
  next.draft.remove(@chosen)
  change_to(next, :removed(copy @chosen))
}

fn moved(bench: Bench, steps: Int) -> Draft {
  var next = copy bench.draft
  next.move(bench.chosen, steps)
  next
}

pub fn move_chosen(steps: Int) {
  change_to(Bench { ..@bench, draft: moved(@bench, steps) }, :moved(copy @chosen))
}

pub fn begin_drag(kite: Int) {
  choose(kite)
  @dragged_by = 0
}

pub fn drag_to(steps: Int) {
  if not @is_dragging or @dragged_by == steps { return }

  // The verdict changes as the kite goes, and isn't news until it's let go.
  @voice.say(none)
  @dragged_by = steps
}

pub fn end_drag() {
  if copy @dragged_by is some(steps) { move_chosen(steps) }
}

// Lets go of a drag without moving the kite.
pub fn drop() { @dragged_by = none }

pub fn toggle_line(rung: Rung) {
  var next = copy @bench
  next.draft.toggle(rung) catch _ {
    @objection = :too_many_lines
    return
  }

  change_to(next, :toggled(rung))
}

pub fn aim_at(notes: [Height]) {
  aimed = Draft.of(@draft.rig, notes) else panic("an idea doesn't fit on the ladder")
  change_to(Bench { ..@bench, draft: aimed }, :aimed)
  @voice.say_soon(:aimed)
}

pub fn start_over() { change_to(Bench { draft: Draft() }, :started_over) }

// Undo doesn't outlast a reload, so this asks before it replaces anything that its maker tied.
pub action open_with(draft: Draft) {
  skip if running

  @saved.read_again()
  if @bench.draft != Draft() and @bench.draft != draft {
    is_agreed = await dialog.confirm(
      "Replace your draft?",
      accept: "Replace",
      decline: "Keep my draft",
      is_destructive: true,
    )
    if not is_agreed { return }

    @saved.read_again()
  }

  change_to(Bench { draft }, :opened)
  outing.go_to(:workshop)
}

pub fn play() {
  if @made is some(puzzle) { outing.go_to(puzzle) }
}

pub action copy_link() {
  skip if running

  puzzle = copy @made else return
  await outing.copy_link(puzzle, copy @draft.target, "puzzle")
}

pub fn take_back() {
  cancel()
  if not @history.undo(edit @bench) { return }

  keep_draft()
  @voice.say(:undone)
}

pub fn redo() {
  cancel()
  if not @history.redo(edit @bench) { return }

  keep_draft()
  @voice.say(:redone)
}
