// A slow model of the rules, which shares no code with the page.
import ./rig { Rig }

// It keeps only heights and parents.
pub data Model { heights: List<Int>, parents: List<Int>, has_spare: Bool = true }

pub fn Model.of(rig: Rig) -> Model {
  Model {
    heights: rig.heights.map(height => Int(height)),
    parents: rig.ties.knots.map(knot => knot.parent),
  }
}

pub fn Model.branch(self, head: Int) -> List<Int> {
  var kites: List<Int> = [head]
  for _ in @parents {
    for kite in 1..@parents.size {
      if kites.has(@parents[kite]) and not kites.has(kite) { kites.push(kite) }
    }
  }

  kites
}

pub fn Model.swung(self, head: Int) -> Model {
  var next = copy self
  pivot = @heights[@parents[head]]
  for kite in @branch(head) { next.heights[kite] = pivot - (@heights[kite] - pivot) }
  next
}

pub fn Model.is_aloft(self) -> Bool { @heights.all(height => height > 0) }

pub fn Model.retied(self, head: Int, parent: Int) -> Model? {
  if not @has_spare or head == 0 or parent == @parents[head] or @branch(head).has(parent) {
    return none
  }

  var next = Model { ..self, has_spare: false }
  next.parents[head] = parent
  next
}

// Tries every sequence of up to `swings` swings, with the retie at every point.
pub fn Model.can_reach(self, target: Set<Int>, swings: Int) -> Bool {
  if @heights.any(height => height <= 0) { return false }
  if Set.of(@heights) == target { return true }
  if swings == 0 { return false }
  for head in 1..@parents.size {
    if @swung(head).can_reach(target, swings - 1) { return true }
    for parent in 0..@parents.size {
      if not @has_spare or @branch(head).has(parent) { continue }
      var retied = Model { ..self, has_spare: false }
      retied.parents[head] = parent
      if retied.can_reach(target, swings) { return true }
    }
  }

  false
}

// Every chord that can be reached, from its lowest note up, with the fewest swings that reach it.
// It goes over all that it has found until nothing gets any cheaper, so no order of search matters.
pub fn Model.chords(self) -> Map<List<Int>, Int> {
  var costs = Map<Model, Int>(), is_settled = false
  costs[self] = 0
  while not is_settled {
    is_settled = true
    for model, cost in copy costs {
      for (next, swings) in model.neighbors() {
        if costs.get(next) is some(known) and known <= cost + swings { continue }
        costs[next] = cost + swings
        is_settled = false
      }
    }
  }

  var chords = Map<List<Int>, Int>()
  for model, cost in costs {
    chords[model.notes()] = min(cost, chords.get(model.notes()) else cost)
  }

  chords
}

// Each of those chords' fewest swings, and whether swings alone can't do it in so few.
pub fn Model.pars(self) -> Map<List<Int>, (Int, Bool)> {
  by_swings_alone = Model { ..self, has_spare: false }.chords()
  var pars = Map<List<Int>, (Int, Bool)>()
  for notes, swings in @chords() { pars[notes] = (swings, by_swings_alone.get(notes) != swings) }
  pars
}

pub fn Model.notes(self) -> List<Int> {
  var notes = List<Int>()
  for height in Set.of(@heights) { notes.push(height) }
  notes.sorted()
}

// Where each move leads, and how many swings it counts as.
fn Model.neighbors(self) -> List<(Model, Int)> {
  var found = List<(Model, Int)>()
  for head in 1..@parents.size {
    swung = @swung(head)
    if swung.is_aloft() { found.push((swung, 1)) }
    for parent in 0..@parents.size {
      if @retied(head, parent) is some(retied) { found.push((retied, 0)) }
    }
  }

  found
}
