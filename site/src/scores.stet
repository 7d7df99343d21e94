// The player's best results, which are kept in the browser.
import json { Json }
import ./day
import ./flight { Flight }
import ./harmony
import ./puzzle { Puzzle }

// This has the fewest swings for each puzzle that's been solved, by its number. Other files can't
// write its field, so they have to go through `record`.
pub type Scores { pub readonly fewest: Map<Int, Int> = Map() }

pub Scores is Json

pub fn Scores.new() -> Scores {
  claim result.fewest.is_empty()

  Scores {}
}

spec fn solves(flight: Flight, puzzle: Puzzle) -> Bool {
  flight.start == puzzle.start
    and puzzle.goal is some(goal)
    and harmony.is_match(flight.rig.heights, goal.notes)
}

pub fn Scores.record(edit self, number: day.Number, flight: Flight) {
  spec before = old @fewest

  // No result is ever lost, or replaced by a worse one.
  claim every solved, best in before { @fewest.get(solved) is some(now) and now <= best }

  // A result is only earned by solving that puzzle, from its own start.
  claim every other: Int { other == number or @fewest.get(other) == before.get(other) }
  claim if solves(flight, day.puzzle(number)) {
    @fewest.get(number) == min(flight.swings(), before.get(number) else flight.swings())
  } else {
    identical(@fewest, before)
  }

  puzzle = day.puzzle(number)
  if flight.start != puzzle.start or not harmony.is_match(flight.rig.heights, puzzle.target()) {
    return
  }

  swings = flight.swings()
  @fewest[number] = min(swings, @fewest.get(number) else swings)
}

pub fn Scores.stars(self, number: day.Number) -> Int {
  claim (result == 0) == not @fewest.has(number)
  claim if @fewest.get(number) is some(swings) {
    day.puzzle(number).goal is some(goal) and result == goal.stars_for(swings)
  }

  swings = @fewest.get(number) else return 0
  day.goal(number).stars_for(swings)
}

pub fn Scores.first_unsolved(self) -> day.Number {
  day.numbers.first_where(number => not @fewest.has(number)) else 1
}
