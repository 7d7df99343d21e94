// Eases the picture toward where the rules have put the kites. Everything hangs on the same kind of
// spring, so a branch folds through its pivot as one piece, and a swing can interrupt another.

// Where things belong. `across` runs from 0 to 1, and the others are in steps.
pub data Spot { across: F64, height: F64, sag: F64 = 0.0 }
pub data Pose { kites: List<Spot>, top: F64 }

pub data Spring { at: F64, speed: F64 = 0.0 }
pub data Body { across: Spring, height: Spring, sag: Spring }
pub type Motion { kites: List<Body>, pub readonly top: Spring }

const stiffness = 90.0
const damping = 15.5

fn Spring.pull(edit self, goal: F64, seconds: F64) {
  @speed += ((goal - @at) * stiffness - @speed * damping) * seconds
  @at += @speed * seconds
  if (goal - @at).abs() < 0.001 and @speed.abs() < 0.01 { self = Spring { at: goal } }
}

// Starts with everything at rest.
pub fn Motion.new(pose: Pose) -> Motion {
  Motion {
    kites: pose.kites.map(spot => Body {
      across: Spring { at: spot.across },
      height: Spring { at: spot.height },
      sag: Spring { at: spot.sag },
    }),
    top: Spring { at: pose.top },
  }
}

// A kite that's new to the sky comes out from behind the last one.
pub fn Motion.body(self, kite: Int) -> Body { @kites[min(kite, @kites.size - 1)] }

pub fn Motion.advance(edit self, pose: Pose, seconds: F64) {
  @kites = List.filled_by(pose.kites.size, kite => @body(kite))
  for kite, spot in pose.kites {
    @kites[kite].across.pull(spot.across, seconds)
    @kites[kite].height.pull(spot.height, seconds)
    @kites[kite].sag.pull(spot.sag, seconds)
  }

  @top.pull(pose.top, seconds)
}

// A kite leans into its climb or its dive. This is in degrees.
pub fn Body.lean(self) -> F64 { -28.0 * (@height.speed / 30.0).tanh() }

// A kite on a taut string bows outward as it passes its parent. This runs from 0 to 1.
pub fn Body.bow(self) -> F64 { (@height.speed.abs() / 40.0).tanh() }
