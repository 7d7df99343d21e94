// Finds the fewest swings to a target. That gives each puzzle its par, and the player a hint.
import ./flight { Flight }
import ./harmony
import ./rig { Height, Move, Rig }

// A way of getting to `rig` from where the search began.
data Route { rig: Rig, moves: List<Move>, has_spare: Bool }

// Returns the moves still to make, or none if the target is out of reach. It only uses the spare
// retie if that saves a swing.
pub fn solve(flight: Flight, target: [Height]) -> List<Move>? {
  var seen = Set.of([flight.rig])
  var routes: List<Route> = [Route { rig: flight.rig, moves: [], has_spare: flight.has_spare() }]

  // Each time round, the routes are one swing longer. Those that still have the spare come first.
  while not routes.is_empty() {
    if routes.first_where(route => harmony.is_match(route.rig.heights, target)) is some(found) {
      return found.moves
    }

    routes += continued(routes.filter(route => route.has_spare), reties(flight.rig), edit seen)
    routes = continued(routes, swings(flight.rig), edit seen)
  }

  none
}

// Tries each move after each route, and keeps those that get somewhere new.
fn continued(routes: [Route], moves: [Move], edit seen: Set<Rig>) -> List<Route> {
  var longer = List<Route>()
  for route in routes {
    for move in moves {
      rig = route.rig.after(move) else continue
      if seen.has(rig) { continue }
      seen.add(rig)
      has_spare = route.has_spare and move is :swing(_)
      longer.push(Route { rig, moves: route.moves + [move], has_spare })
    }
  }

  longer
}

// These two include moves that the rig may refuse.
pub fn swings(rig: Rig) -> List<Move> { List.filled_by(rig.size() - 1, i => Move.swing(i + 1)) }

pub fn reties(rig: Rig) -> List<Move> {
  var moves = List<Move>()
  for kite in 1..rig.size() {
    for parent in 0..rig.size() { moves.push(:retie(kite, parent)) }
  }

  moves
}
