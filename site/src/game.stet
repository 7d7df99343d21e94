// The puzzle that's being played, and what the player can do to it.
import extra/undo
import ./day
import ./flight { Flight }
import ./harmony
import ./puzzle { Puzzle }
import ./rig { Move, Refusal }

// Something to tell the player, which lasts until they next do anything.
pub type Notice = refused(Refusal)

pub var puzzle: Puzzle = day.puzzles[0]
pub var flight = Flight(day.puzzles[0].start)
pub var notice: Notice? = none
var history = undo.History<Flight>.new()

pub live is_solved = harmony.is_match(@flight.rig.heights, @puzzle.goal.notes)
pub live can_undo = @history.can_undo()
pub live can_redo = @history.can_redo()

// Once the chord is found the kites hold it, so that a stray tap can't spoil the result.
pub fn make(move: Move) {
  if @is_solved { return }

  @notice = none
  @history.change(edit @flight, flight => flight.make(move)) catch refusal {
    @notice = :refused(refusal)
  }
}

pub fn take_back() {
  @notice = none
  @history.undo(edit @flight)
}

pub fn redo() {
  @notice = none
  @history.redo(edit @flight)
}

// This is a step like any other, so Undo brings the attempt back.
pub fn start_over() {
  @notice = none
  @history.change(edit @flight, flight => flight = Flight(flight.start))
}
