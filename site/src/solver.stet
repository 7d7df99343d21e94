// Finds the fewest swings to a target. That gives each puzzle its par, and the player a hint.
import ./flight { Flight, reties_in, swings_in }
import ./harmony
import ./rig { Height, Move, Rig }

part proofs/solver

// A way of getting to `rig` from where the search began.
pub data Route { rig: Rig, moves: List<Move>, has_spare: Bool }

// Returns the moves still to make, or none if the target is out of reach. It only uses the spare
// retie if that saves a swing.
pub fn solve(flight: Flight, target: [Height]) -> List<Move>? {
  // The player can make these moves, and they reach the target.
  claim if result is some(moves) {
    any end: Rig {
      flight.can_go(moves, end) and harmony.is_match(end.heights, target)
    }
  }

  // If the player has any way to the target, one is found that has no more swings.
  claim every other: List<Move> {
    every end: Rig {
      if flight.can_go(other, end) and harmony.is_match(end.heights, target) {
        result is some(moves) and swings_in(moves) <= swings_in(other)
      }
    }
  }

  (all_swings, all_reties) = (swings(flight.rig), reties(flight.rig))
  var seen = Set.of([flight.rig])
  var routes: List<Route> = [Route { rig: flight.rig, moves: [], has_spare: flight.has_spare() }]
  spec var depth = 0
  spec var searched = Set<Rig>()

  // Each time round, the routes are one swing longer. Those that still have the spare come first.
  while not routes.is_empty() {
    invariant Search { depth, searched, seen, routes }.is_sound(flight, target)

    if routes.first_where(route => harmony.is_match(route.rig.heights, target)) is some(found) {
      return found.moves
    }

    spec search = Search { depth, searched, seen, routes }
    retied = continued(routes.filter(route => route.has_spare), all_reties, edit seen)
    routes += retied
    proof after_reties(flight, target, search, all_reties, seen, retied)

    spec level = Search { depth, searched, seen, routes }
    routes = continued(routes, all_swings, edit seen)
    proof after_swings(flight, target, level, all_swings, seen, routes)
    spec searched = level.seen
    spec depth += 1
  }

  proof nothing_is_left(flight, target, Search { depth, searched, seen, routes })
  none
}

// The same search with no target, which gives a shortest route to every sky that's in reach.
pub fn explore(flight: Flight) -> List<Route> {
  claim every route in result { flight.can_go(route.moves, route.rig) }
  claim every way: List<Move> {
    every end: Rig {
      if flight.can_go(way, end) { has_route_as_good(result, way, end) }
    }
  }

  (all_swings, all_reties) = (swings(flight.rig), reties(flight.rig))
  var seen = Set.of([flight.rig])
  var routes: List<Route> = [Route { rig: flight.rig, moves: [], has_spare: flight.has_spare() }]
  var found = List<Route>()
  spec var depth = 0
  spec var searched = Set<Rig>()

  while not routes.is_empty() {
    invariant Search { depth, searched, seen, routes }.is_sound(flight, [])
    invariant Search { depth, searched, seen, routes }.has_found(flight, found)

    spec search = Search { depth, searched, seen, routes }
    retied = continued(routes.filter(route => route.has_spare), all_reties, edit seen)
    routes += retied
    proof nothing_matches_no_notes()
    proof after_reties(flight, [], search, all_reties, seen, retied)

    spec level = Search { depth, searched, seen, routes }
    spec earlier = found
    found += routes
    routes = continued(routes, all_swings, edit seen)
    proof after_swings(flight, [], level, all_swings, seen, routes)
    spec searched = level.seen
    spec depth += 1
    proof after_finding(flight, level, Search { depth, searched, seen, routes }, earlier, found)
  }

  proof all_is_found(flight, Search { depth, searched, seen, routes }, found)
  found
}

pub spec fn has_route_as_good(routes: [Route], way: [Move], end: Rig) -> Bool {
  any route in routes {
    route.rig == end
      and swings_in(route.moves) <= swings_in(way)
      and reties_in(route.moves) <= reties_in(way)
  }
}

// Tries each move after each route, and keeps those that get somewhere new.
fn continued(routes: [Route], moves: [Move], edit seen: Set<Rig>) -> List<Route> {
  claim is_continued(routes, moves, old seen, seen, result)

  var longer = List<Route>()
  for i, route in routes {
    invariant is_union(seen, old seen, longer)
    invariant every next in longer { continues(routes, moves, next) }
    invariant every done in routes[..i] { holds_moves(seen, done.rig, moves) }

    for j, move in moves {
      invariant is_union(seen, old seen, longer)
      invariant every next in longer { continues(routes, moves, next) }
      invariant every done in routes[..i] { holds_moves(seen, done.rig, moves) }
      invariant holds_moves(seen, route.rig, moves[..j])

      rig = route.rig.after(move) else continue
      if seen.has(rig) { continue }
      seen.add(rig)
      has_spare = route.has_spare and move is :swing(_)
      longer.push(Route { rig, moves: route.moves + [move], has_spare })
    }
  }

  longer
}

// These two include moves that the rig may refuse.
pub fn swings(rig: Rig) -> List<Move> {
  claim are_the_swings(result, rig.size())

  List.filled_by(rig.size() - 1, i => Move.swing(i + 1))
}

pub fn reties(rig: Rig) -> List<Move> {
  claim are_the_reties(result, rig.size())

  var moves = List<Move>()
  for kite in 1..rig.size() {
    for parent in 0..rig.size() {
      invariant holds_reties_before(moves, rig.size(), kite, parent)

      moves.push(:retie(kite, parent))
    }
  }

  moves
}
