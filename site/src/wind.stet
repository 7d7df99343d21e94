// Makes up skies and puzzles. The same seed always gives the same one, so it can go in a link.
// links.tests keeps it that way. Draw only by `below`, `float` and `shuffle`, whose numbers Stet
// promises not to change between its releases.
import random { Rng }
import ./flight { Flight, swings_in }
import ./harmony
import ./puzzle { Goal, Hour, Puzzle }
import ./reach { reaches_above }
import ./rig { Height, Rig }
import ./solver

pub const last_seed = 999_999
pub type Seed = Int where 1 <= it <= last_seed

// Chords that sound well on flutes, as the steps from the bass to each note.
const voicings: List<List<Int>> = [
  [0, 4, 7, 11, 14],
  [0, 3, 7, 10, 14],
  [0, 4, 7, 9, 14],
  [0, 7, 12, 16, 19],
  [0, 7, 10, 15, 19],
  [0, 4, 7, 12, 14, 19],
  [0, 3, 7, 10, 14, 17],
  [0, 7, 9, 12, 16, 19],
]

// G, A, B♭, C and D.
const basses: List<Int> = [1, 3, 4, 6, 8]

// These keep the strings easy to count, and the rungs far enough apart to read.
const longest_string = 7
const highest_allowed = 29

pub fn free_flight(seed: Seed) -> Puzzle {
  Puzzle {
    title: "Free flight",
    advice: "There's no target. Swing until you like what you hear, then challenge a friend to find it.",
    hour: hour_of(seed),
    start: free_sky(seed),
    goal: none,
  }
}

// A chord that someone reached in a free flight. Returns none if they can't have.
pub fn challenge(seed: Seed, notes: [Height]) -> Puzzle? {
  claim if result is some(puzzle) {
    puzzle.goal is some(goal)
      and harmony.is_match(goal.notes, notes)
      and goal.has_true_par(puzzle.start)
  }

  // It starts as the free flight did, and any new chord that can be reached there will do.
  spec start = free_flight(seed).start
  claim if result is some(puzzle) { puzzle.start == start }
  claim every flight: Flight {
    if flight.start == start and harmony.is_match(flight.rig.heights, notes) {
      result is not none or harmony.is_match(start.heights, notes)
    }
  }

  free = free_flight(seed)
  Puzzle {
    ..free,
    title: "A friend's challenge",
    advice: "Someone found this chord with these kites. Tap a kite to swing it, and fill the golden lines.",
    goal: try goal_for(free.start, notes),
  }
}

fn free_sky(seed: Seed) -> Rig {
  var rng = random.new(seed)
  loop {
    rig = tie_chord(edit rng) else continue
    swingable = solver.swings(rig).count(move => rig.after(move) is not none)
    if swingable >= 3 { return rig }
  }
}

// It's made backward from the target, and every move can be reversed, so it can always be solved.
pub fn wild_puzzle(seed: Seed) -> Puzzle {
  claim result.goal is some(goal) and goal.par >= 3 and goal.has_true_par(result.start)

  var rng = random.new(seed)
  loop {
    solved = tie_chord(edit rng) else continue
    start = tangle(solved, edit rng)
    if has_clash(start) or reaches_above(start, highest_allowed) { continue }

    goal = goal_for(start, solved.heights) else continue
    if goal.par < 3 { continue }
    return Puzzle {
      title: "Wild wind {seed}",
      advice: "The wind has tangled these kites. You may need the spare knot, or you may not.",
      hour: hour_of(seed),
      start,
      goal,
    }
  }
}

// Notes that are one step apart are harsh to start on.
fn has_clash(rig: Rig) -> Bool { rig.heights.any(height => rig.heights.has(height + 1)) }

fn hour_of(seed: Seed) -> Hour { Hour.all[seed % Hour.all.size] }

// Returns none if the notes are out of reach, or are sounding already.
fn goal_for(start: Rig, notes: [Height]) -> Goal? {
  claim if result is some(goal) {
    harmony.is_match(goal.notes, notes) and goal.has_true_par(start)
  }

  // Any new chord that a player can fly to makes a goal.
  claim every flight: Flight {
    if flight.start == start and harmony.is_match(flight.rig.heights, notes) {
      result is not none or harmony.is_match(start.heights, notes)
    }
  }

  par = swings_in(try solver.solve(Flight(start), notes))
  if par == 0 { none } else { Goal { notes: harmony.notes_of(notes), par } }
}

// Ties a chord's notes together at random. Returns none if they make an awkward string.
fn tie_chord(edit rng: Rng) -> Rig? {
  bass = basses[rng.below(basses.size)]
  var notes = voicings[rng.below(voicings.size)].map(step => Height(bass + step))
  rng.shuffle(edit notes)

  var rig = Rig(notes[0])
  for note in notes[1..] {
    parent = rng.below(rig.size())
    if (note - rig.heights[parent]).abs() > longest_string { return none }
    rig.add(parent, note)
  }

  if reaches_above(rig, highest_allowed) { none } else { rig }
}

// Makes a dozen moves at random, of which one may be a retie.
fn tangle(rig: Rig, edit rng: Rng) -> Rig {
  var flight = Flight(rig)
  for _ in 0..12 {
    moves = if rng.float() < 0.1 { solver.reties(rig) } else { solver.swings(rig) }
    flight.make(moves[rng.below(moves.size)]) catch _ { continue }
  }

  flight.rig
}
