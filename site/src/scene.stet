// Whose sky it is, which is the game's unless the workshop is open. The picture, the top bar, the
// keys and the sound serve both, so they ask here.
import ./draft { top_rung }
import ./game
import ./hands
import ./mode { Mode }
import ./puzzle { Hour }
import ./rig { Height, Rig }
import ./transposition { Key, own_key }
import ./tugging
import ./workshop

pub live is_workshop = not game.is_open

pub live title: Text = if @is_workshop { "Workshop" } else { game.puzzle.title }
pub live hour: Hour = if @is_workshop { :afternoon } else { game.puzzle.hour }
pub live rig: Rig = if @is_workshop { workshop.draft.rig } else { game.rig }
pub live mode: Mode = if @is_workshop { workshop.mode } else { game.mode }
pub live key: Key = if @is_workshop { own_key } else { game.key }

// It's empty if there's no target.
pub live target: List<Height> = if @is_workshop {
  workshop.draft.target
} else {
  game.puzzle.target()
}

// In play, a kite that's being dragged is between two steps.
pub live heights: List<F64> = if @is_workshop {
  @rig.heights.map(height => F64(height))
} else {
  hands.heights
}

// It's none in play, where the ladder grows to fit the kites.
pub live last_rung: Int? = if @is_workshop { some(top_rung) } else { none }

// The kite whose swing is being previewed.
pub live aimed_at: Int? = if @is_workshop { none } else { hands.aimed_at }

// The workshop's target is no goal, so it has no hint and is never solved.
pub live has_goal = not @is_workshop and game.puzzle.goal is not none
pub live has_keys = game.has_keys
pub live is_solved = not @is_workshop and game.is_solved

// A puzzle stays solved while its playback shows other chords.
pub live shows_solution = @is_solved and game.rig == game.flight.rig

pub fn can_swing(kite: Int) -> Bool { not @is_workshop and hands.can_swing(kite) }

// Whether this kite is one of a retie's choices, and so has a ring round it.
pub fn is_offered(kite: Int) -> Bool { @mode.offers(@rig.ties, kite) }

pub fn take_back() {
  if @is_workshop { workshop.take_back() } else { game.take_back() }
}

pub fn redo() {
  if @is_workshop { workshop.redo() } else { game.redo() }
}

pub fn toggle_retie() {
  if @is_workshop { workshop.toggle_retie() } else { game.toggle_retie() }
}

// Drops a drag, a retie that's half chosen, and whatever was being said.
pub fn cancel() {
  drop()
  if @is_workshop { workshop.cancel() } else { game.cancel() }
}

// A kite hears its own press, but the rest of a drag comes to the whole picture.
pub fn drag(event: PointerEvent, pixels_per_step: F64) {
  if @is_workshop {
    tugging.drag(event, pixels_per_step)
  } else {
    hands.drag(event, pixels_per_step)
  }
}

pub fn release(event: PointerEvent) {
  if @is_workshop { tugging.release(event) } else { hands.release(event) }
}

pub fn drop() {
  if @is_workshop { workshop.drop() } else { hands.drop() }
}

// The game's kites have gone, without a word to say that the pointer left them.
task look_away {
  run while @is_workshop

  hands.drop()
}
