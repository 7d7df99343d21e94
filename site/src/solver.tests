import ./flight { swings_in }

test "a chord that's already sounding takes no moves" {
  expect solve(Flight(Rig.of(8, [(0, 11)])), [8, 11]) == some([])
}

test "a far kite is tucked in first, if its branch would hit the ground" {
  rig = Rig.of(6, [(0, 9), (1, 13)])
  expect solve(Flight(rig), [3, 6, 7]) == some([:swing(2), :swing(1)])
}

test "the spare is used if it's needed, and once it's gone the target may be out of reach" {
  var flight = Flight(Rig.of(10, [(0, 13), (0, 11)]))
  expect solve(flight, [10, 13, 15]) == some([:retie(2, 1), :swing(2)])
  flight.make(:retie(1, 2))
  expect solve(flight, [10, 13, 15]) is none
}

// A slow model, which shares no code with the page. It keeps only heights and parents.
data Model { heights: List<Int>, parents: List<Int>, has_spare: Bool = true }

fn Model.branch(self, head: Int) -> List<Int> {
  var kites: List<Int> = [head]
  for _ in @parents {
    for kite in 1..@parents.size {
      if kites.has(@parents[kite]) and not kites.has(kite) { kites.push(kite) }
    }
  }

  kites
}

fn Model.swung(self, head: Int) -> Model {
  var next = copy self
  pivot = @heights[@parents[head]]
  for kite in @branch(head) { next.heights[kite] = pivot - (@heights[kite] - pivot) }
  next
}

// Tries every sequence of up to `swings` swings, with the retie at every point.
fn Model.can_reach(self, target: Set<Int>, swings: Int) -> Bool {
  if @heights.any(height => height <= 0) { return false }
  if Set.of(@heights) == target { return true }
  if swings == 0 { return false }
  for head in 1..@parents.size {
    if @swung(head).can_reach(target, swings - 1) { return true }
    for parent in 0..@parents.size {
      if not @has_spare or @branch(head).has(parent) { continue }
      var retied = Model { ..self, has_spare: false }
      retied.parents[head] = parent
      if retied.can_reach(target, swings) { return true }
    }
  }

  false
}

type Low = Int where 1 <= it <= 12
type Kite = Int where 0 <= it <= 3

test "no shorter way exists than the one that's found" (
  heights: [Low; 4],
  parents: [Kite; 4],
  attempts: List<(Kite, Kite?)>,
) {
  model = Model {
    heights: heights.map(h => Int(h)),
    parents: [0, 0, parents[2] % 2, parents[3] % 3],
  }

  rig = Rig.of(heights[0], [1, 2, 3].map(kite => (model.parents[kite], heights[kite])))

  // The target is wherever some random moves lead.
  var wandering = Flight(rig)
  for (kite, parent) in attempts {
    move: Move = if parent is some(other) { :retie(kite, other) } else { :swing(kite) }
    wandering.make(move) catch _ { continue }
  }

  moves = solve(Flight(rig), wandering.rig.heights) else panic("a target in reach was missed")
  var flight = Flight(rig)
  for move in moves { flight.make(move) }

  target = Set.of(wandering.rig.heights.map(h => Int(h)))
  expect Set.of(flight.rig.heights.map(h => Int(h))) == target
  expect model.can_reach(target, swings_in(moves))
  expect moves.is_empty() or not model.can_reach(target, swings_in(moves) - 1)
}
