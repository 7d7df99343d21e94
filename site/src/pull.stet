// The rule for how far a kite has to be pulled to ask for its swing.
import ./rig { Rig }

// A kite that's level with its parent has no parent to cross, so it takes a pull of about a step
// and a third, either way.
const level_kite_steps = 1.36

// A mouse goes by whole pixels, so the one that's nearest to the parent's height counts as level.
const half_a_pixel = 0.5

// `pulled` is in pixels, upward. It counts in full, even where the ground holds the branch back.
pub fn asks_for_swing(rig: Rig, kite: Int, pulled: F64, pixels_per_step: F64) -> Bool {
  rise = rig.rise(kite)
  if rise == 0 { return (pulled / pixels_per_step).abs() >= level_kite_steps }

  toward_parent = if rise < 0 { pulled } else { -pulled }
  toward_parent + half_a_pixel >= F64(rise.abs()) * pixels_per_step
}
