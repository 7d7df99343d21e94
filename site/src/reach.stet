// How high swings could take a kite. That limits the workshop's strings and the wind's puzzles, so
// a change here changes what old links open.
import ./rig { Rig }
import ./ties { lead }

pub fn reaches_above(rig: Rig, limit: Int) -> Bool {
  claim result == any kite in 0..rig.size() { stretched(rig, kite) > limit }

  for kite in 0..rig.size() {
    if highest_reach(rig, kite) > limit { return true }
  }

  false
}

// The lead kite's height, plus the lengths of the strings out to this kite.
pub spec fn stretched(rig: Rig, kite: Int) -> Int {
  require rig.ties.has(kite)
  decreases rig.ties.knots[kite].depth

  if kite == lead { return rig.heights[lead] }
  parent = rig.ties.parent(kite)
  stretched(rig, parent) + (rig.heights[kite] - rig.heights[parent]).abs()
}

pub fn highest_reach(rig: Rig, kite: Int) -> Int {
  require rig.ties.has(kite)
  claim result == stretched(rig, kite)
  claim result >= rig.heights[kite]
  claim no_swing_lifts(rig, kite, above: result)

  if kite == lead { return rig.heights[lead] }
  highest_reach(rig, rig.ties.parent(kite)) + rig.rise(kite).abs()
}

pub spec fn no_swing_lifts(rig: Rig, kite: Int, above: Int) -> Bool {
  require rig.ties.has(kite)

  every head: Int {
    every swung: Rig {
      if rig.becomes(:swing(head), swung) { swung.heights[kite] <= above }
    }
  }
}
