// A link holds only a number, and people keep links and send them on. So these are the puzzles that
// links have always opened. If one of these tests fails, mend the code and leave the answer alone:
// a new way to make puzzles needs a new kind of link.
import ./day
import ./puzzle { Puzzle }
import ./wind { Seed }

// Each kite is its height, and then its parent's number.
fn summary(puzzle: Puzzle) -> Text {
  kites = List.filled_by(
    puzzle.start.size(),
    kite => "{puzzle.start.heights[kite]}@{puzzle.start.ties.knots[kite].parent}",
  )
  goal = puzzle.goal else return "{puzzle.hour.name}: {kites.join(" ")}"
  "{puzzle.hour.name}: {kites.join(" ")} to {goal.notes.map(note => "{note}").join(" ")} in {goal.par}"
}

fn fingerprint(puzzles: [Puzzle]) -> Int {
  var hash = 0
  for byte in puzzles.map(puzzle => summary(puzzle)).join("\n").bytes {
    hash = (hash * 257 + byte) % 1_000_000_000_039
  }

  hash
}

// These run from the first seed almost to the last.
fn spread(count: Int) -> List<Seed> {
  List.filled_by(count, i => Seed(1 + i * (wind.last_seed / count)))
}

fn wild(seed: Seed) -> Text { summary(wind.wild_puzzle(seed)) }

fn free(seed: Seed) -> Text { summary(wind.free_flight(seed)) }

test wild {
  1       => "afternoon: 7@0 11@0 18@1 14@0 11@1 to 3 7 10 14 17 in 3"
  2       => "dusk: 17@0 14@0 24@0 20@2 7@1 to 6 10 13 17 20 in 3"
  3       => "night: 12@0 16@0 7@0 9@0 16@3 to 8 12 15 17 22 in 3"
  5       => "afternoon: 5@0 2@0 11@4 9@1 14@3 to 1 5 8 10 15 in 4"
  8       => "morning: 15@0 18@0 22@0 20@0 13@3 25@2 to 3 10 12 15 19 22 in 3"
  999_999 => "night: 17@0 12@0 15@0 12@2 12@0 to 8 12 15 17 22 in 3"
}

// A challenge begins with its free flight's kites.
test free {
  1       => "afternoon: 7@0 12@0 3@0 10@0 17@3"
  2       => "dusk: 15@0 17@0 22@1 12@0 8@0"
  3       => "night: 8@0 1@0 5@0 10@2 15@3"
  999_999 => "night: 14@0 7@0 3@1 10@0 17@3"
}

test "five hundred wild puzzles are as they always were" {
  set_time_limit(120s)
  expect fingerprint(spread(500).map(seed => wind.wild_puzzle(seed))) == 813_169_496_234
}

test "two thousand free skies are as they always were" {
  expect fingerprint(spread(2000).map(seed => wind.free_flight(seed))) == 305_519_756_316
}

// Saved results go by these numbers too. More puzzles may be added after them.
test "the first sixteen puzzles are as they always were" {
  expect fingerprint(day.numbers[..16].map(number => day.puzzle(number))) == 811_557_623_475
}
