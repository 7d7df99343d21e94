// The puzzle that's being played, and what the player can do to it.
import extra/undo
import ./day
import ./flight { Flight }
import ./harmony
import ./outing
import ./puzzle { Puzzle }
import ./rig { Move, Refusal }

// What picking a kite will do. A retie takes two picks.
pub type Mode = swinging | choosing_branch | choosing_parent(head: Int)

// Something to tell the player, which lasts until they next do anything.
pub type Notice = refused(Refusal)

pub var puzzle: Puzzle = day.puzzle(outing.number)
pub var flight = Flight(@puzzle.start)
pub var mode = Mode.swinging
pub var notice: Notice? = none
var history = undo.History<Flight>.new()

pub live is_solved = harmony.is_match(@flight.rig.heights, @puzzle.goal.notes)
pub live can_undo = @history.can_undo()
pub live can_redo = @history.can_redo()
pub live can_retie = @flight.has_spare() and not @is_solved

task follow_outing {
  restart on outing.number

  cancel()
  @history.clear()
  @puzzle = day.puzzle(outing.number)
  @flight = Flight(@puzzle.start)
}

// Once the chord is found the kites hold it, so that a stray tap can't spoil the result.
pub fn pick(kite: Int) {
  if @is_solved { return }

  @notice = none
  match @mode {
    :swinging => make(:swing(kite))
    :choosing_branch if @flight.rig.ties.has_parent(kite) => @mode = :choosing_parent(kite)
    :choosing_branch => @notice = :refused(:no_parent)
    :choosing_parent(head) if head == kite => @mode = :choosing_branch
    :choosing_parent(head) => make(:retie(head, kite))
  }
}

fn make(move: Move) {
  @history.change(edit @flight, flight => flight.make(move)) catch refusal {
    @notice = :refused(refusal)
    return
  }

  @mode = :swinging
  if @is_solved { outing.record(@flight.swings()) }
}

pub fn toggle_retie() {
  @notice = none
  @mode = if @mode == :swinging and @can_retie { :choosing_branch } else { :swinging }
}

// Drops a retie that's half chosen, and whatever was being said.
pub fn cancel() {
  @mode = :swinging
  @notice = none
}

pub fn take_back() {
  cancel()
  @history.undo(edit @flight)
}

pub fn redo() {
  cancel()
  @history.redo(edit @flight)
}

// This is a step like any other, so Undo brings the attempt back.
pub fn start_over() {
  cancel()
  @history.change(edit @flight, flight => flight = Flight(flight.start))
}
