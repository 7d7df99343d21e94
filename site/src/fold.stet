// A branch that's being dragged folds through its pivot. This is only shown and heard: the rules
// see a whole swing when it's let go, or nothing, as pull.stet decides.
import ./rig { Rig }

// A kite that's level with its parent has nowhere to go, so its branch folds over a pull of this
// many steps, either way.
const level_kite_travel = 4.0

// How much of its swing a kite has made, from 0 to 1, when it's been dragged up by `steps`.
pub fn amount_for(rig: Rig, head: Int, steps: F64) -> F64 {
  travel = F64(rig.landing(head, head) - rig.heights[head])
  (if travel == 0.0 { steps.abs() / level_kite_travel } else { steps / travel }).clamp(0.0, 1.0)
}

// The kites' heights partway through a swing. The branch stops when any kite is on the lowest step.
pub fn heights(rig: Rig, head: Int, amount: F64) -> List<F64> {
  var allowed = amount
  for kite, height in rig.heights {
    landing = rig.landing(kite, head)
    if landing < 1 {
      allowed = min(allowed, F64(height - 1) / F64(height - landing))
    }
  }

  List.filled_by(rig.size(), kite => {
    F64(rig.heights[kite]) + allowed * F64(rig.landing(kite, head) - rig.heights[kite])
  })
}
