// The player's best results, which are kept in the browser.
import json { Json }
import ./day

// This has the fewest swings for each puzzle that's been solved, by its number.
pub data Scores is Json { fewest: Map<Int, Int> = Map() }

pub fn Scores.record(edit self, number: Int, swings: Int) {
  // No result is ever lost, or replaced by a worse one.
  claim every solved, best in old @fewest { @fewest.get(solved) is some(now) and now <= best }
  claim @fewest.get(number) == min(swings, (old @fewest).get(number) else swings)

  @fewest[number] = min(swings, @fewest.get(number) else swings)
}

pub fn Scores.stars(self, number: day.Number) -> Int {
  swings = @fewest.get(number) else return 0
  day.goal(number).stars_for(swings)
}

pub fn Scores.first_unsolved(self) -> day.Number {
  day.numbers.first_where(number => not @fewest.has(number)) else 1
}
