// The sky that's seen and heard, which is the game's unless the workshop is open.
import ./game
import ./hands
import ./mode { Mode }
import ./rig { Height, Rig }
import ./transposition { Key, own_key }
import ./tugging
import ./workshop

pub live rig: Rig = if workshop.is_open { workshop.draft.rig } else { game.rig }
pub live mode: Mode = if workshop.is_open { workshop.mode } else { game.mode }
pub live key: Key = if workshop.is_open { own_key } else { game.key }

// It's empty if there's no target.
pub live target: List<Height> = if workshop.is_open {
  workshop.draft.target
} else {
  game.puzzle.target()
}

// In play, a kite that's being dragged is between two steps.
pub live heights: List<F64> = if workshop.is_open {
  @rig.heights.map(height => F64(height))
} else {
  hands.heights
}

// Whether this kite is one of a retie's choices, and so has a ring round it.
pub fn is_offered(kite: Int) -> Bool { @mode.offers(@rig.ties, kite) }

// A kite hears its own press, but the rest of a drag comes to the whole picture.
pub fn drag(event: PointerEvent, pixels_per_step: F64) {
  if workshop.is_open { tugging.drag(event, pixels_per_step) } else { hands.drag(event, pixels_per_step) }
}

pub fn release(event: PointerEvent) {
  if workshop.is_open { tugging.release(event) } else { hands.release(event) }
}

pub fn drop() {
  if workshop.is_open { workshop.drop() } else { hands.drop() }
}
