// The puzzle that's being played, and what the player can do to it.
import extra/undo
import ./announcer { announcer }
import ./flight { Flight, swings_in }
import ./harmony
import ./mode { Mode }
import ./outing
import ./puzzle { Puzzle }
import ./rig { Move, Refusal, Rig }
import ./solver
import ./transposition { Key, Shift, own_key, shifted }

pub type Hint = next(move: Move, swings_left: Int) | out_of_reach

// What's announced to a screen reader.
pub type News = standing | tied(head: Int, parent: Int) | new_key

// A puzzle, the flight at it, and the flights that Undo and Redo lead to.
type Attempt { puzzle: Puzzle, flight: Flight, history: undo.History<Flight> }

fn Attempt.new(puzzle: Puzzle) -> Attempt {
  Attempt { puzzle, flight: Flight(puzzle.start), history: undo.History<Flight>.new() }
}

fn Attempt.make(edit self, move: Move) {
  @history.change(edit @flight, flight => flight.make(move))
}

fn Attempt.take_back(edit self) -> Bool { @history.undo(edit @flight) }

fn Attempt.redo(edit self) -> Bool { @history.redo(edit @flight) }

fn Attempt.start_over(edit self) {
  @history.change(edit @flight, flight => flight = Flight(flight.start))
}

fn opened(attempt: Attempt?) -> edit Attempt {
  attempt else panic("there's no game in the workshop")
}

// There's none in the workshop, so whatever serves both has to ask scene.stet, and not this file.
var attempt = outing.current.puzzle().map(Attempt.new)
pub live is_open = @attempt is not none
pub live puzzle: Puzzle = opened(@attempt).puzzle
pub live flight: Flight = opened(@attempt).flight

pub var mode = Mode.idle

// The key is no part of the flight, so it's neither undone nor kept.
pub var key: Key = own_key

// Par is only true of a flight from the puzzle's own start, so Undo mustn't reach another puzzle's.
tested claim not @is_open or @flight.start == @puzzle.start

// A refusal is shown until the player does anything else, and a hint until the sky changes.
pub var refusal: Refusal? = none
pub var hint: Hint? = none

pub live voice = announcer<News>()

// While a solution is being played back, this is the stage that it has reached.
var replayed: Rig? = none

// The kites as they're seen and heard.
pub live rig: Rig = @replayed else @flight.rig

pub live is_solved = harmony.is_match(@flight.rig.heights, @puzzle.target())
pub live can_undo = opened(@attempt).history.can_undo()
pub live can_redo = opened(@attempt).history.can_redo()
pub live can_move = not @is_solved and not replay.running
pub live can_retie = @flight.has_spare() and @can_move

// A free flight has no goal. It stays in its own key, and so does the workshop.
pub live has_keys = @is_open and @puzzle.goal is not none
tested claim @has_keys or @key == own_key

task follow_outing {
  restart on outing.current

  cancel()
  @key = own_key
  @attempt = outing.current.puzzle().map(Attempt.new)
  if not @is_open { return }

  // Saved moves may have been edited, so they go through the rules again. That refills Undo too.
  for move in outing.kept_moves() {
    opened(edit @attempt).make(move) catch _ { break }
  }

  @voice.say_soon(:standing)
}

// Call this whenever the player changes the flight. A puzzle that's been solved opens afresh.
fn keep_attempt() {
  outing.keep_moves(if @is_solved { [] } else { @flight.moves })
}

pub fn pick(kite: Int) {
  if replay.running { return cancel() }

  // Once the chord is found the kites hold it, so that a stray tap can't spoil the result.
  if @is_solved { return }

  @refusal = none
  if @mode == :idle { return make(:swing(kite)) }

  branch = @mode.pick(@rig.ties, kite) catch reason {
    @refusal = reason
    return
  }

  if branch is some(head) { make(:retie(head, kite)) }
}

fn make(move: Move) {
  opened(edit @attempt).make(move) catch reason {
    @refusal = reason
    return
  }

  cancel()
  if @is_solved { outing.record(@flight) }
  keep_attempt()
  @voice.say(if move is :retie(head, parent) { :tied(head, parent) } else { :standing })
}

pub fn toggle_retie() {
  @refusal = none
  @mode = if @mode == :idle and @can_retie { :choosing_branch } else { :idle }
}

// Drops a retie that's half chosen, and whatever was being said or played back.
pub fn cancel() {
  @mode = :idle
  @refusal = none
  @hint = none
  replay.stop()
  @replayed = none
}

pub fn ask_for_hint() {
  cancel()
  if solver.solve(@flight, @puzzle.target()) is some(moves) {
    @hint = moves.first().map(move => Hint.next(move, swings_in(moves)))
  } else {
    @hint = :out_of_reach
  }
}

// A solution is a chord progression, and this plays it from the start.
pub action replay() {
  restart if running

  @mode = :idle
  @refusal = none

  // The standing changes with every stage, and that isn't news.
  @voice.say(none)
  for stage in @flight.stages() {
    @replayed = stage
    await sleep(1400ms)
  }

  @replayed = none
}

pub fn take_back() {
  cancel()
  if not opened(edit @attempt).take_back() { return }

  keep_attempt()
  @voice.say(:standing)
}

pub fn redo() {
  cancel()
  if not opened(edit @attempt).redo() { return }

  keep_attempt()
  @voice.say(:standing)
}

// This is a step like any other, so Undo brings the attempt back.
pub fn start_over() {
  cancel()
  opened(edit @attempt).start_over()
  keep_attempt()
  @voice.say(:standing)
}

pub fn can_shift_key(shift: Shift) -> Bool { @has_keys and shifted(@key, shift) is not none }

pub fn shift_key(shift: Shift) {
  cancel()
  @key = shifted(@key, shift) else panic("the key can go no further")
  @voice.say(:new_key)
}

// Picking the puzzle that's already open changes no outing, but it too opens in its own key.
pub fn reopen() {
  if @key == own_key { return }

  cancel()
  @key = own_key
  @voice.say_soon(:new_key)
}
