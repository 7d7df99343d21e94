import ./flight { Flight, reties_in, swings_in }
import ./harmony
import ./rig { Height, Move, Rig }

pub table Hour | label: Str {
  morning      | "Morning"
  afternoon    | "Afternoon"
  dusk         | "Dusk"
  night        | "Night"
}

// `par` is the fewest swings that reach the notes, with the spare retie if that helps.
pub data Goal { notes: List<Height>, par: Int }

pub spec fn Goal.has_true_par(self, start: Rig) -> Bool {
  opaque

  @can_be_met(start) and @cannot_be_beaten(start)
}

spec fn Goal.can_be_met(self, start: Rig) -> Bool {
  any moves: List<Move> {
    any end: Rig {
      start.leads_to(moves, end)
        and harmony.is_match(end.heights, @notes)
        and swings_in(moves) == @par
        and reties_in(moves) <= 1
    }
  }
}

// No puzzle is solved before it's begun, or in fewer swings than its par.
spec fn Goal.cannot_be_beaten(self, start: Rig) -> Bool {
  every flight: Flight {
    if flight.start == start and harmony.is_match(flight.rig.heights, @notes) {
      flight.swings() >= @par >= 1
    }
  }
}

// Free flight has no goal.
pub data Puzzle { title: Text, advice: Text, hour: Hour, start: Rig, goal: Goal? }

pub fn Puzzle.target(self) -> List<Height> { @goal?.notes else [] }

pub const most_stars = 3

pub fn Goal.stars_for(self, swings: Int) -> Int {
  claim 1 <= result <= most_stars
  claim (result == 1) == (swings - @par > 2)
  claim (result == most_stars) == (swings <= @par)

  if swings <= @par { 3 } else if swings <= @par + 2 { 2 } else { 1 }
}
