// Finds the fewest swings to a target. That gives each puzzle its par, and the player a hint.
import ./flight { Flight, reties_in, swings_in }
import ./harmony
import ./rig { Height, Move, Rig }

part proofs/solver

// A way of getting to `rig` from where the search began.
pub data Route { rig: Rig, moves: List<Move>, has_spare: Bool }

// Returns the moves still to make, or none if the target is out of reach. It only uses the spare
// retie if that saves a swing.
pub fn solve(flight: Flight, target: [Height]) -> List<Move>? {
  // The player can make these moves, and they reach the target.
  claim if result is some(moves) {
    any end: Rig {
      flight.can_go(moves, end) and harmony.is_match(end.heights, target)
    }
  }

  // If the player has any way to the target, one is found that has no more swings.
  claim every other: List<Move> {
    every end: Rig {
      if flight.can_go(other, end) and harmony.is_match(end.heights, target) {
        result is some(moves) and swings_in(moves) <= swings_in(other)
      }
    }
  }

  var search = Search(flight)
  while not search.routes.is_empty() {
    invariant search.past.flight == flight and misses(search.past.searched, target)

    if search.routes.first_where(route => harmony.is_match(route.rig.heights, target))
        is some(found) {
      return found.moves
    }

    _ = search.advance()
  }

  proof all_is_searched(flight, search.snapshot())
  none
}

// The same search with no target, which gives a shortest route to every sky that's in reach.
pub fn explore(flight: Flight) -> List<Route> {
  claim every route in result { flight.can_go(route.moves, route.rig) }
  claim every way: List<Move> {
    every end: Rig {
      if flight.can_go(way, end) { has_route_as_good(result, way, end) }
    }
  }

  var search = Search(flight)
  var found = List<Route>()
  while not search.routes.is_empty() {
    invariant search.past.flight == flight and search.snapshot().has_found(flight, found)

    spec before = search.snapshot()
    spec earlier = found
    finished = search.advance()
    found += finished
    proof after_finding(flight, before, search.snapshot(), earlier, finished, found)
  }

  proof all_is_searched(flight, search.snapshot())
  found
}

pub spec fn has_route_as_good(routes: [Route], way: [Move], end: Rig) -> Bool {
  any route in routes {
    route.rig == end
      and swings_in(route.moves) <= swings_in(way)
      and reties_in(route.moves) <= reties_in(way)
  }
}

// The search between two rounds. `routes` are the newest, which all have the same number of swings.
// Those that still have the spare come first.
type Search {
  all_swings: List<Move>,
  all_reties: List<Move>,
  seen: Set<Rig>,
  routes: List<Route>,
  past: ProofOnly<Past>,
}
  claim are_the_swings(@all_swings, @past.flight.rig.size())
  claim are_the_reties(@all_reties, @past.flight.rig.size())
  claim @snapshot().is_sound(@past.flight)

fn Search.new(flight: Flight) -> Search {
  claim result.past.flight == flight
  claim every rig: Rig { not result.past.searched.has(rig) }

  Search {
    all_swings: swings(flight.rig),
    all_reties: reties(flight.rig),
    seen: Set.of([flight.rig]),
    routes: [Route { rig: flight.rig, moves: [], has_spare: flight.has_spare() }],
    past: proof_only(Past { flight, depth: 0, searched: Set<Rig>() }),
  }
}

// One round, which tries each retie and then each swing, and leaves the routes one swing longer.
// It returns those that it has finished with. Its order decides between hints that are equally
// good.
fn Search.advance(edit self) -> List<Route> {
  spec flight = old @past.flight
  spec before = old @snapshot()
  claim @past.flight == flight
  claim are_true(flight, result, before.depth) and is_union(@past.searched, before.searched, result)
  claim have_no_new_chord(result, before.routes)

  retied = continued(@routes.filter(route => route.has_spare), @all_reties, edit @seen)
  @routes += retied
  proof after_reties(flight, before, @all_reties, @seen, retied)

  spec halfway = Snapshot { ..before, seen: @seen, routes: @routes }
  swung = continued(@routes, @all_swings, edit @seen)
  proof after_swings(flight, halfway, @all_swings, @seen, swung)
  @past = proof_only(Past { flight, depth: before.depth + 1, searched: halfway.seen })
  replace(edit @routes, swung)
}

// Tries each move after each route, and keeps those that get somewhere new.
fn continued(routes: [Route], moves: [Move], edit seen: Set<Rig>) -> List<Route> {
  claim is_continued(routes, moves, old seen, seen, result)

  var longer = List<Route>()
  for i, route in routes {
    invariant is_union(seen, old seen, longer)
    invariant every next in longer { continues(routes, moves, next) }
    invariant every done in routes[..i] { holds_moves(seen, done.rig, moves) }

    for j, move in moves {
      invariant is_union(seen, old seen, longer)
      invariant every next in longer { continues(routes, moves, next) }
      invariant every done in routes[..i] { holds_moves(seen, done.rig, moves) }
      invariant holds_moves(seen, route.rig, moves[..j])

      rig = route.rig.after(move) else continue
      if seen.has(rig) { continue }
      seen.add(rig)
      has_spare = route.has_spare and move is :swing(_)
      longer.push(Route { rig, moves: route.moves + [move], has_spare })
    }
  }

  longer
}

// These two include moves that the rig may refuse.
pub fn swings(rig: Rig) -> List<Move> {
  claim are_the_swings(result, rig.size())

  List.filled_by(rig.size() - 1, i => Move.swing(i + 1))
}

pub fn reties(rig: Rig) -> List<Move> {
  claim are_the_reties(result, rig.size())

  var moves = List<Move>()
  for kite in 1..rig.size() {
    for parent in 0..rig.size() {
      invariant holds_reties_before(moves, rig.size(), kite, parent)

      moves.push(:retie(kite, parent))
    }
  }

  moves
}
