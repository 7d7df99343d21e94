// Every chord that a sky can be played to, with its par.
import ./flight { Flight, reties_in, swings_in }
import ./harmony { is_match, notes_of }
import ./rig { Height, Move, Rig }
import ./solver

// With `needs_retie`, swings alone can't do it in so few.
pub data Par { swings: Int, needs_retie: Bool }

fn Par.is_better_than(self, other: Par) -> Bool {
  @swings < other.swings or (@swings == other.swings and other.needs_retie and not @needs_retie)
}

// Whether a player may make these moves from `start`, and would then hear these notes.
pub spec fn plays_to(start: Rig, moves: [Move], notes: [Height]) -> Bool {
  reties_in(moves) <= 1
    and any end: Rig { start.leads_to(moves, end) and is_match(end.heights, notes) }
}

pub spec fn is_out_of_reach(start: Rig, notes: [Height]) -> Bool {
  every moves: List<Move> { not plays_to(start, moves, notes) }
}

pub spec fn Par.is_true(self, start: Rig, notes: [Height]) -> Bool {
  @can_be_met(start, notes) and @cannot_be_beaten(start, notes)
}

spec fn Par.can_be_met(self, start: Rig, notes: [Height]) -> Bool {
  any moves: List<Move> {
    plays_to(start, moves, notes)
      and swings_in(moves) == @swings
      and (reties_in(moves) > 0) == @needs_retie
  }
}

spec fn Par.cannot_be_beaten(self, start: Rig, notes: [Height]) -> Bool {
  every moves: List<Move> {
    if plays_to(start, moves, notes) { @is_as_good_as(moves) }
  }
}

spec fn Par.is_as_good_as(self, moves: [Move]) -> Bool {
  @swings < swings_in(moves)
    or (@swings == swings_in(moves) and (reties_in(moves) > 0 or not @needs_retie))
}

// It keeps the sky that it was made from, so it can't be taken for another's. Each chord has its
// notes once, from the lowest up.
pub type Survey { pub readonly start: Rig, pub readonly pars: Map<List<Height>, Par> }
  claim every notes, par in @pars { notes == notes_of(notes) and par.is_true(@start, notes) }
  claim every notes: List<Height> { @pars.has(notes_of(notes)) or is_out_of_reach(@start, notes) }

pub fn Survey.new(start: Rig) -> Survey {
  claim result.start == start

  var pars = Map<List<Height>, Par>()
  for route in solver.explore(Flight(start)) {
    notes = notes_of(route.rig.heights)
    swings = swings_in(route.moves)
    par = Par { swings, needs_retie: route.moves.size > swings }
    if pars.get(notes) is some(known) and not par.is_better_than(known) { continue }
    pars[notes] = par
  }

  Survey { start, pars }
}
