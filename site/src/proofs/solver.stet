// Why the search misses no shorter way. After each round, `searched` holds every sky that's fewer
// than `depth` swings away.
part of solver

spec fn are_the_swings(moves: [Move], kites: Int) -> Bool {
  every move: Move {
    moves.has(move) == (move is :swing(kite) and 1 <= kite < kites)
  }
}

spec fn are_the_reties(moves: [Move], kites: Int) -> Bool {
  every move: Move {
    moves.has(move) == (move is :retie(kite, parent) and 1 <= kite < kites and 0 <= parent < kites)
  }
}

spec fn holds_reties_before(moves: [Move], kites: Int, last_kite: Int, last_parent: Int) -> Bool {
  every move: Move {
    moves.has(move)
      == (move is :retie(kite, parent)
        and 1 <= kite
        and 0 <= parent < kites
        and (kite < last_kite or (kite == last_kite and parent < last_parent)))
  }
}

// Whether a route says truly where it goes. A retie always changes a knot, so a sky can't be
// reached both with and without the spare, and `seen` needn't tell those apart.
spec fn Route.is_true(self, flight: Flight, depth: Int) -> Bool {
  opaque

  flight.can_go(@moves, @rig)
    and swings_in(@moves) == depth
    and @has_spare == (flight.has_spare() and reties_in(@moves) == 0)
    and @has_spare == may_retie(flight, @rig)
}

spec fn may_retie(flight: Flight, rig: Rig) -> Bool {
  flight.has_spare() and rig.ties == flight.rig.ties
}

spec fn are_true(flight: Flight, routes: [Route], depth: Int) -> Bool {
  every route in routes { route.is_true(flight, depth) }
}

spec fn Route.becomes(self, move: Move, next: Route) -> Bool {
  @rig.becomes(move, next.rig)
    and next.moves == @moves + [move]
    and next.has_spare == (@has_spare and move is :swing(_))
}

spec fn continues(routes: [Route], moves: [Move], next: Route) -> Bool {
  opaque

  any route in routes {
    any move in moves { route.becomes(move, next) }
  }
}

spec fn is_union(rigs: Set<Rig>, earlier: Set<Rig>, routes: [Route]) -> Bool {
  (every rig: Rig {
    if earlier.has(rig) { rigs.has(rig) }
  })
    and (every route in routes { rigs.has(route.rig) })
    and every rig: Rig {
      if rigs.has(rig) and not earlier.has(rig) {
        any route in routes { route.rig == rig }
      }
    }
}

spec fn misses(rigs: Set<Rig>, target: [Height]) -> Bool {
  every rig: Rig {
    if rigs.has(rig) { not harmony.is_match(rig.heights, target) }
  }
}

spec fn have_no_new_chord(routes: [Route], earlier: [Route]) -> Bool {
  every route in routes {
    any other in earlier { other.rig.heights == route.rig.heights }
  }
}

spec fn holds_moves(rigs: Set<Rig>, from: Rig, moves: [Move]) -> Bool {
  every move in moves {
    every next: Rig {
      if from.becomes(move, next) { rigs.has(next) }
    }
  }
}

spec fn holds_swings(rigs: Set<Rig>, earlier: Set<Rig>) -> Bool {
  every from: Rig {
    every move: Move {
      every next: Rig {
        if earlier.has(from) and move is :swing(_) and from.becomes(move, next) { rigs.has(next) }
      }
    }
  }
}

spec fn holds_reties(flight: Flight, rigs: Set<Rig>) -> Bool {
  every from: Rig {
    every move: Move {
      every next: Rig {
        is_allowed = may_retie(flight, from) and move is :retie(_, _) and from.becomes(move, next)
        if rigs.has(from) and is_allowed { rigs.has(next) }
      }
    }
  }
}

spec fn holds_all_under(flight: Flight, rigs: Set<Rig>, depth: Int) -> Bool {
  every moves: List<Move> {
    every end: Rig {
      if flight.can_go(moves, end) and swings_in(moves) < depth { rigs.has(end) }
    }
  }
}

// What the proof remembers of a search, and the code has no need of.
spec data Past { flight: Flight, depth: Int, searched: Set<Rig> }

// The search as it stands. `routes` are `depth` swings long, and lead to what's seen but not
// searched.
spec data Snapshot { depth: Int, searched: Set<Rig>, seen: Set<Rig>, routes: List<Route> }

spec fn Search.snapshot(self) -> Snapshot {
  Snapshot { depth: @past.depth, searched: @past.searched, seen: @seen, routes: @routes }
}

spec fn Snapshot.is_sound(self, flight: Flight) -> Bool {
  are_true(flight, @routes, @depth)
    and @seen.has(flight.rig)
    and is_union(@seen, @searched, @routes)
    and holds_all_under(flight, @searched, @depth)
    and holds_reties(flight, @searched)
    and holds_swings(@seen, @searched)
}

// `longer` has a route to each new sky that one of the moves leads to.
spec fn is_continued(
  routes: [Route],
  moves: [Move],
  seen_before: Set<Rig>,
  seen: Set<Rig>,
  longer: [Route],
) -> Bool {
  is_union(seen, seen_before, longer)
    and (every next in longer { continues(routes, moves, next) })
    and every route in routes { holds_moves(seen, route.rig, moves) }
}

// The first half of a round. A retie moves no kite, so it brings no new chord.
proof fn after_reties(
  flight: Flight,
  search: Snapshot,
  moves: [Move],
  seen: Set<Rig>,
  retied: [Route],
) {
  require search.is_sound(flight) and are_the_reties(moves, flight.rig.size())
  require is_continued(
    search.routes.filter(route => route.has_spare),
    moves,
    search.seen,
    seen,
    retied,
  )
  claim Snapshot { ..search, seen, routes: search.routes + retied }.is_sound(flight)
  claim have_no_new_chord(retied, search.routes) and holds_reties(flight, seen)

  spared = search.routes.filter(route => route.has_spare)
  prove every next in retied {
    next.is_true(flight, search.depth)
      and not may_retie(flight, next.rig)
      and any route in search.routes { route.rig.heights == next.rig.heights }
  } by {
    all_stay_true(flight, search.depth, spared, moves, next)
  }

  prove every route in search.routes {
    every move: Move {
      every next: Rig {
        if may_retie(flight, route.rig) and move is :retie(_, _) and route.rig.becomes(move, next) {
          seen.has(next)
        }
      }
    }
  }
}

// The second half, after which all that had been seen has been searched.
proof fn after_swings(
  flight: Flight,
  search: Snapshot,
  moves: [Move],
  seen: Set<Rig>,
  swung: [Route],
) {
  require search.is_sound(flight) and are_the_swings(moves, flight.rig.size())
  require holds_reties(flight, search.seen)
  require is_continued(search.routes, moves, search.seen, seen, swung)
  claim Snapshot { depth: search.depth + 1, searched: search.seen, seen, routes: swung }.is_sound(
    flight
  )

  prove every next in swung { next.is_true(flight, search.depth + 1) } by {
    all_stay_true(flight, search.depth, search.routes, moves, next)
  }

  prove every route in search.routes {
    every move: Move {
      every next: Rig {
        if move is :swing(_) and route.rig.becomes(move, next) { seen.has(next) }
      }
    }
  }

  prove every way: List<Move> {
    every end: Rig {
      if flight.can_go(way, end) and swings_in(way) <= search.depth { search.seen.has(end) }
    }
  } by {
    holds_the_end(flight, search.depth, search.searched, search.seen, way, end)
  }
}

proof fn all_is_searched(flight: Flight, search: Snapshot) {
  require search.is_sound(flight) and search.routes.size == 0
  claim every way: List<Move> {
    every end: Rig {
      if flight.can_go(way, end) { search.searched.has(end) }
    }
  } by {
    holds_the_end(flight, search.depth, search.searched, search.searched, way, end)
  }
}

proof fn stays_true(flight: Flight, depth: Int, route: Route, move: Move, next: Route) {
  require route.is_true(flight, depth) and route.becomes(move, next)
  require move is :swing(_) or route.has_spare
  claim next.is_true(flight, if move is :swing(_) { depth + 1 } else { depth })
  claim if move is :retie(_, _) {
    not may_retie(flight, next.rig) and next.rig.heights == route.rig.heights
  }
}

proof fn all_stay_true(flight: Flight, depth: Int, routes: [Route], moves: [Move], next: Route) {
  require are_true(flight, routes, depth) and continues(routes, moves, next)
  require (every move in moves { move is :swing(_) }) or (every route in routes { route.has_spare })
  claim if every move in moves { move is :swing(_) } { next.is_true(flight, depth + 1) }
  claim if every move in moves { move is :retie(_, _) } {
    next.is_true(flight, depth)
      and not may_retie(flight, next.rig)
      and any route in routes { route.rig.heights == next.rig.heights }
  }

  if routes.first_where(route => any move in moves { route.becomes(move, next) }) is some(route) {
    if moves.first_where(move => route.becomes(move, next)) is some(move) {
      stays_true(flight, depth, route, move, next)
    }
  }
}

// A set of all that's under `depth` swings away grows to all that's `depth` away, once it has taken
// in each swing and then each retie. If it didn't grow, then it holds all that's any distance away.
proof fn holds_the_end(
  flight: Flight,
  depth: Int,
  searched: Set<Rig>,
  rigs: Set<Rig>,
  moves: [Move],
  end: Rig,
) {
  require rigs.has(flight.rig) and holds_swings(rigs, searched) and holds_reties(flight, rigs)
  require flight.can_go(moves, end)
  require identical(rigs, searched)
    or (holds_all_under(flight, searched, depth) and swings_in(moves) <= depth)
  decreases moves.size
  claim rigs.has(end)

  if moves.last() is some(last) {
    earlier = moves[..moves.size - 1]
    prove every before: Rig {
      if flight.rig.leads_to(earlier, before) and before.becomes(last, end) { rigs.has(end) }
    } by {
      holds_the_end(flight, depth, searched, rigs, earlier, before)
    }
  }
}

// With no target, the search keeps its routes. `found` has one to each sky that has been searched,
// and no way there is better.
spec fn Snapshot.has_found(self, flight: Flight, found: [Route]) -> Bool {
  (every route in found { flight.can_go(route.moves, route.rig) }) and every way: List<Move> {
    every end: Rig {
      if flight.can_go(way, end) and @searched.has(end) { has_route_as_good(found, way, end) }
    }
  }
}

proof fn after_finding(
  flight: Flight,
  before: Snapshot,
  next: Snapshot,
  earlier: [Route],
  finished: [Route],
  found: [Route],
) {
  require before.is_sound(flight) and before.has_found(flight, earlier)
  require are_true(flight, finished, before.depth)
    and is_union(next.searched, before.searched, finished)
  require found == earlier + finished
  claim next.has_found(flight, found)

  prove every way: List<Move> {
    every end: Rig {
      if flight.can_go(way, end) and next.searched.has(end) { has_route_as_good(found, way, end) }
    }
  }
}
