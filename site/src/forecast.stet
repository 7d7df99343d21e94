// What a kite's swing would do, for a player who can't see its preview.
import ./rig { Height, Rig }

pub data Landing { kite: Int, height: Height }

// `beyond` has the rest of the branch, in the order of the kites' numbers.
pub type Forecast = swings_to(height: Height, beyond: List<Landing>) | would_ground(kite: Int)

// This tries the swing on a copy, so a refusal names the kite that the real one would.
pub fn forecast_of(rig: Rig, head: Int) -> Forecast {
  require rig.ties.has_parent(head)

  // A swing is refused just when its kite said so, and the kite that was named would come down.
  claim (result is :would_ground(_)) == (rig.after(:swing(head)) is none)
  claim if result is :would_ground(kite) { rig.is_reason_to_refuse(head, :would_ground(kite)) }

  // Every kite that's named lands where it was said to, and no other kite moves.
  claim if result is :swings_to(height, beyond) {
    rig.after(:swing(head)) is some(next)
      and next.heights[head] == height
      and (every landing in beyond { next.heights[landing.kite] == landing.height })
      and every kite in 0..rig.size() {
        kite == head
          or next.heights[kite] == rig.heights[kite]
          or any landing in beyond { landing.kite == kite }
      }
  }

  // Those named are the kites beyond it, once each and in order.
  claim if result is :swings_to(_, beyond) {
    (every kite in 0..rig.size() {
      (any landing in beyond { landing.kite == kite })
        == (kite != head and rig.ties.belongs(kite, head))
    }) and every i in 1..beyond.size { beyond[i - 1].kite < beyond[i].kite }
  }

  var swung = copy rig
  swung.swing(head) catch reason {
    :would_ground(kite) =
      reason else panic("a kite that has a parent was refused for another reason")
    return :would_ground(kite)
  }

  var beyond = List<Landing>()
  for kite, height in swung.heights {
    invariant every landing in beyond {
      0 <= landing.kite < kite and swung.heights[landing.kite] == landing.height
    }

    invariant every other in 0..kite {
      (any landing in beyond { landing.kite == other })
        == (other != head and rig.ties.belongs(other, head))
    }

    if kite != head and rig.ties.is_in_branch(kite, head) { beyond.push(Landing { kite, height }) }
  }

  :swings_to(swung.heights[head], beyond)
}
