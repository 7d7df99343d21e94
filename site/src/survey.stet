// Every chord that a sky can be played to, with its par.
import ./flight { Flight, reties_in, swings_in }
import ./harmony { is_match, notes_of }
import ./rig { Height, Move, Rig }
import ./solver { Route }

// With `needs_retie`, swings alone can't do it in so few.
pub data Par { swings: Int, needs_retie: Bool }

fn Par.is_better_than(self, other: Par) -> Bool {
  @swings < other.swings or (@swings == other.swings and other.needs_retie and not @needs_retie)
}

// Whether a player may make these moves from `start`, and would then hear these notes.
pub spec fn plays_to(start: Rig, moves: [Move], notes: [Height]) -> Bool {
  reties_in(moves) <= 1
    and any end: Rig { start.leads_to(moves, end) and is_match(end.heights, notes) }
}

pub spec fn is_out_of_reach(start: Rig, notes: [Height]) -> Bool {
  every moves: List<Move> { not plays_to(start, moves, notes) }
}

pub spec fn Par.is_true(self, start: Rig, notes: [Height]) -> Bool {
  @can_be_met(start, notes) and @cannot_be_beaten(start, notes)
}

spec fn Par.can_be_met(self, start: Rig, notes: [Height]) -> Bool {
  any moves: List<Move> {
    plays_to(start, moves, notes)
      and swings_in(moves) == @swings
      and (reties_in(moves) > 0) == @needs_retie
  }
}

spec fn Par.cannot_be_beaten(self, start: Rig, notes: [Height]) -> Bool {
  every moves: List<Move> {
    if plays_to(start, moves, notes) { @is_as_good_as(moves) }
  }
}

spec fn Par.is_as_good_as(self, moves: [Move]) -> Bool {
  @swings < swings_in(moves)
    or (@swings == swings_in(moves) and (reties_in(moves) > 0 or not @needs_retie))
}

// It keeps the sky that it was made from, so it can't be taken for another's. Each chord has its
// notes once, from the lowest up.
pub type Survey { pub readonly start: Rig, pub readonly pars: Map<List<Height>, Par> }
  claim every notes, par in @pars { notes == notes_of(notes) and par.is_true(@start, notes) }
  claim every notes: List<Height> { @pars.has(notes_of(notes)) or is_out_of_reach(@start, notes) }

pub fn Survey.new(start: Rig) -> Survey {
  claim result.start == start

  routes = solver.explore(Flight(start))
  var pars = Map<List<Height>, Par>()
  for at, route in routes {
    invariant every notes, par in pars { notes == notes_of(notes) and par.can_be_met(start, notes) }
    invariant every done in routes[..at] { holds_par_as_good(pars, done.rig, done.moves) }

    notes = notes_of(route.rig.heights)
    swings = swings_in(route.moves)
    par = Par { swings, needs_retie: route.moves.size > swings }
    proof harmony.ordered_notes_stay(notes)
    prove plays_to(start, route.moves, notes)
    prove par.can_be_met(start, notes)
    if pars.get(notes) is some(known) and not par.is_better_than(known) { continue }
    pars[notes] = par
  }

  prove every notes: List<Height> {
    every way: List<Move> {
      if plays_to(start, way, notes) {
        pars.get(notes_of(notes)) is some(par) and par.is_as_good_as(way)
      }
    }
  } by {
    no_way_is_better(start, routes, pars, way, notes)
  }

  Survey { start, pars }
}

spec fn holds_par_as_good(pars: Map<List<Height>, Par>, end: Rig, moves: [Move]) -> Bool {
  pars.get(notes_of(end.heights)) is some(par) and par.is_as_good_as(moves)
}

proof fn no_way_is_better(
  start: Rig,
  routes: [Route],
  pars: Map<List<Height>, Par>,
  way: [Move],
  notes: [Height],
) {
  require every end: Rig {
    if start.leads_to(way, end) and reties_in(way) <= 1 {
      solver.has_route_as_good(routes, way, end)
    }
  }

  require every route in routes { holds_par_as_good(pars, route.rig, route.moves) }
  claim if plays_to(start, way, notes) {
    pars.get(notes_of(notes)) is some(par) and par.is_as_good_as(way)
  }

  prove every end: Rig {
    if is_match(end.heights, notes) { notes_of(end.heights) == notes_of(notes) }
  } by {
    harmony.a_chord_has_one_list_of_notes(end.heights, notes)
  }
}
