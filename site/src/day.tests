import ./flight { Flight, swings_in }
import ./harmony
import ./model { Model }
import ./solver

test "each puzzle's par is the fewest swings that solve it" {
  set_time_limit(120s)
  for puzzle in puzzles {
    moves = solver.solve(Flight(puzzle.start), puzzle.target()) else panic("it has no solution")
    expect (puzzle.title, some(swings_in(moves))) == (puzzle.title, puzzle.goal?.par)

    // The spare knot is taught at dusk, and mustn't be needed before then.
    expect moves.any(move => move is :retie(_, _)) == (puzzle.hour is :dusk | :night)
  }
}

test "the model finds the same par for each puzzle" {
  set_time_limit(120s)
  puzzle = puzzles[each(0..puzzles.size)]
  expect Model.of(puzzle.start).chords().get(puzzle.target().map(note => Int(note)))
    == puzzle.goal?.par
}

test "each puzzle goes from one named chord to another" {
  for puzzle in puzzles {
    from = harmony.chord_name(puzzle.start.heights)
    to = harmony.chord_name(puzzle.target())
    expect from is not none and to is not none and from != to
    expect puzzle.target() == harmony.notes_of(puzzle.target())
  }
}

// Returns none if it takes more than five.
fn swings_without_spare(puzzle: Puzzle) -> Int? {
  var rigs: List<Rig> = [puzzle.start]
  for swings in 0..=5 {
    if rigs.any(rig => harmony.is_match(rig.heights, puzzle.target())) { return swings }
    rigs = rigs.flat_map(rig => solver.swings(rig).filter_map(move => rig.after(move)))
  }

  none
}

test "the advice about the spare knot is true" {
  expect puzzles[8].title == "The spare knot" and swings_without_spare(puzzles[8]) is none
  expect puzzles[11].title == "The short cut" and swings_without_spare(puzzles[11]) == 4
}

test "par earns three stars, and up to two swings more earn two" {
  goal = Goal { notes: [1], par: 3 }
  expect [3, 4, 5, 6, 40].map(swings => goal.stars_for(swings)) == [3, 2, 2, 1, 1]
}
