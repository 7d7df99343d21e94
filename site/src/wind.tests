import ./model { Model }
import ./paper { most_kites }

test "a wild puzzle ends on a named chord, and takes just its par" (seed: Seed) {
  puzzle = wild_puzzle(seed)
  expect puzzle.start.size() <= most_kites and harmony.chord_name(puzzle.target()) is not none

  var flight = Flight(puzzle.start)
  for move in solver.solve(Flight(puzzle.start), puzzle.target()) else [] { flight.make(move) }
  expect harmony.notes_of(flight.rig.heights) == puzzle.target()
  expect puzzle.goal?.par == flight.swings() and flight.swings() >= 3
}

test "the model finds the same par for a wild puzzle" (seed: Seed) {
  set_time_limit(120s)
  puzzle = wild_puzzle(seed)
  expect Model.of(puzzle.start).chords().get(puzzle.target().map(note => Int(note)))
    == puzzle.goal?.par
}

test "a free sky starts on a named chord" (seed: Seed) {
  rig = free_sky(seed)
  expect rig.size() <= most_kites and harmony.chord_name(rig.heights) is not none
}

test "there's no goal in a chord that's sounding already, or that's out of reach" {
  rig = Rig.of(8, [(0, 11)])
  expect goal_for(rig, [8, 5, 5]) == Goal { notes: [5, 8], par: 1 }
  expect goal_for(rig, [8, 11]) is none and goal_for(rig, [8, 12]) is none
}

test "different seeds seldom give the same kites" {
  starts = Set.of(List.filled_by(200, i => wild_puzzle(Seed(i + 1)).start))
  expect starts.size >= 190
}
