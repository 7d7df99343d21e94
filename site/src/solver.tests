import ./model { Model }

test "a chord that's already sounding takes no moves" {
  expect solve(Flight(Rig.of(8, [(0, 11)])), [8, 11]) == some([])
}

test "a far kite is tucked in first, if its branch would hit the ground" {
  rig = Rig.of(6, [(0, 9), (1, 13)])
  expect solve(Flight(rig), [3, 6, 7]) == some([:swing(2), :swing(1)])
}

test "the spare is used if it's needed, and once it's gone the target may be out of reach" {
  var flight = Flight(Rig.of(10, [(0, 13), (0, 11)]))
  expect solve(flight, [10, 13, 15]) == some([:retie(2, 1), :swing(2)])
  flight.make(:retie(1, 2))
  expect solve(flight, [10, 13, 15]) is none
}

type Low = Int where 1 <= it <= 12
type Kite = Int where 0 <= it <= 3

test "no shorter way exists than the one that's found" (
  heights: [Low; 4],
  parents: [Kite; 4],
  attempts: List<(Kite, Kite?)>,
) {
  model = Model {
    heights: heights.map(h => Int(h)),
    parents: [0, 0, parents[2] % 2, parents[3] % 3],
  }

  rig = Rig.of(heights[0], [1, 2, 3].map(kite => (model.parents[kite], heights[kite])))

  // The target is wherever some random moves lead.
  var wandering = Flight(rig)
  for (kite, parent) in attempts {
    move: Move = if parent is some(other) { :retie(kite, other) } else { :swing(kite) }
    wandering.make(move) catch _ { continue }
  }

  moves = solve(Flight(rig), wandering.rig.heights) else panic("a target in reach was missed")
  var flight = Flight(rig)
  for move in moves { flight.make(move) }

  target = Set.of(wandering.rig.heights.map(h => Int(h)))
  expect Set.of(flight.rig.heights.map(h => Int(h))) == target
  expect model.can_reach(target, swings_in(moves))
  expect moves.is_empty() or not model.can_reach(target, swings_in(moves) - 1)
}

type AnyKite = Int where 0 <= it <= 6
type Attempts = List<(AnyKite, AnyKite?)> where it.size <= 6

test "partway through a flight of seven kites, the solver agrees with the model" (
  attempts: Attempts,
  choice: u16,
) {
  set_time_limit(120s)
  var flight = Flight(Rig.of(12, [(0, 7), (0, 16), (2, 19), (2, 9), (2, 21), (3, 24)]))
  for (kite, parent) in attempts {
    move: Move = if parent is some(other) { :retie(kite, other) } else { :swing(kite) }
    flight.make(move) catch _ { continue }
  }

  chords = Model { ..Model.of(flight.rig), has_spare: flight.has_spare() }.chords()
  chord = chords.keys()[Int(choice) % chords.size]

  // With its top note raised, a chord is usually out of reach.
  for notes in [chord, chord[..chord.size - 1] + [chord[chord.size - 1] + 1]] {
    found = solve(flight, notes.map(note => Height(note)))
    expect found.map(moves => swings_in(moves)) == chords.get(notes)
  }
}
