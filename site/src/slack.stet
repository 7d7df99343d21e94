// A string that ran through another kite would seem to be tied to it, so each is hung to miss them.
import ./rig { Rig }

// How far a string's middle may hang below a straight line, in steps, with the most natural first.
const sags: List<F64> = [0.4, 1.2, 2.0, -0.6, 2.8, -1.4, 3.6, -2.2, 4.4, -3.0]

// A kite and its tail take up about this many steps each way.
const enough_room = 2.0

// Chooses the sag of the string from `kite` to its parent. `columns` has each kite's column.
pub fn sag_of(rig: Rig, columns: [Int], kite: Int) -> F64 {
  var best = sags[0]
  for sag in sags {
    if room(rig, columns, kite, sag) > room(rig, columns, kite, best) { best = sag }
  }

  best
}

// How near the string comes to the kites that it passes, counting only up to what's enough.
fn room(rig: Rig, columns: [Int], kite: Int, sag: F64) -> F64 {
  parent = rig.ties.parent(kite)
  var least = enough_room
  for other, column in columns {
    if not (columns[parent] < column < columns[kite]) { continue }

    along = F64(column - columns[parent]) / F64(columns[kite] - columns[parent])
    straight = F64(rig.heights[parent]) + along * F64(rig.rise(kite))
    height = straight - 4.0 * along * (1.0 - along) * sag

    // A string mustn't trail in the rice either.
    if height < 0.5 { return 0.0 }
    least = min(least, (height - F64(rig.heights[other])).abs())
  }

  least
}
