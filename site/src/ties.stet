// Which kite is tied to which. Kites are known by their numbers, and heights are in rig.stet.

// This is the kite on the line from the ground. It has no parent, so it never swings.
pub const lead = 0

// A kite's depth is the number of strings between it and the lead kite.
pub data Knot { parent: Int, depth: Int }

// The string is one tree. Every kite's parent is one string nearer the lead kite, so there can be
// no loop and no loose branch.
pub type Ties { pub readonly knots: List<Knot> }
  claim @knots.size > 0 and @knots[lead].parent == lead and @knots[lead].depth == 0
  claim every kite in 1..@knots.size {
    0 <= @knots[kite].parent < @knots.size
      and @knots[kite].depth > 0
      and @knots[kite].depth == @knots[@knots[kite].parent].depth + 1
  }

// Makes a string that has only the lead kite.
pub fn Ties.new() -> Ties {
  claim result.knots.size == 1

  Ties { knots: [Knot { parent: lead, depth: 0 }] }
}

pub fn Ties.size(self) -> Size { @knots.size }

pub fn Ties.has(self, kite: Int) -> Bool { 0 <= kite < @size() }

pub fn Ties.has_parent(self, kite: Int) -> Bool {
  claim result == (1 <= kite < @knots.size)

  lead < kite < @size()
}

pub fn Ties.parent(self, kite: Int) -> Int {
  require @has_parent(kite)

  @knots[kite].parent
}

// Ties on a new kite, which gets the next number.
pub fn Ties.add(edit self, parent: Int) {
  require @has(parent)
  claim @size() == old @size() + 1 and @parent(old @size()) == parent
  claim every kite in 1..old @size() { @parent(kite) == (old self).parent(kite) }

  @knots.push(Knot { parent, depth: @knots[parent].depth + 1 })
}

// A kite's branch is that kite, and every kite whose parent is in the branch.
pub spec fn Ties.belongs(self, kite: Int, head: Int) -> Bool {
  require @has(kite)
  decreases @knots[kite].depth
  claim if result { @has(head) and @knots[kite].depth >= @knots[head].depth }

  kite == head or (kite != lead and @belongs(@parent(kite), head))
}

// Whether `kite` is `head` or is tied somewhere beyond it.
pub fn Ties.is_in_branch(self, kite: Int, head: Int) -> Bool {
  require @has(kite)
  claim result == @belongs(kite, head)

  var at = kite
  while at != head and at != lead {
    invariant @has(at) and @belongs(at, head) == @belongs(kite, head)
    decreases @knots[at].depth

    at = @parent(at)
  }

  at == head
}

// A branch can go to any kite outside it, apart from the one that it's tied to already.
pub fn Ties.can_retie(self, head: Int, parent: Int) -> Bool {
  claim result
    == (1 <= head < @knots.size
      and 0 <= parent < @knots.size
      and parent != @knots[head].parent
      and not @belongs(parent, head))

  @has_parent(head) and @has(parent) and parent != @parent(head) and not @is_in_branch(parent, head)
}

// A branch that holds every kite but its own parent has nowhere else to go.
pub fn Ties.can_retie_anywhere(self, head: Int) -> Bool {
  claim result == any parent in 0..@size() { @can_retie(head, parent) }

  for parent in 0..@size() {
    if @can_retie(head, parent) { return true }
  }

  false
}

pub fn Ties.retied(self, head: Int, parent: Int) -> Ties {
  require @can_retie(head, parent)
  claim result.size() == @size() and result.parent(head) == parent
  claim every kite in 1..@size() { kite == head or result.parent(kite) == @parent(kite) }

  deeper_by = @knots[parent].depth + 1 - @knots[head].depth
  Ties {
    knots: List.filled_by(@size(), kite => Knot {
      parent: if kite == head { parent } else { @knots[kite].parent },
      depth: @knots[kite].depth + (if @is_in_branch(kite, head) { deeper_by } else { 0 }),
    }),
  }
}

pub spec fn Ties.has_parents(self, parents: [Int]) -> Bool {
  @size() == parents.size + 1 and every kite in 1..@size() { @parent(kite) == parents[kite - 1] }
}

// Takes the parent of each kite after the lead kite. Returns none unless they make one tree.
pub fn Ties.of(parents: [Int]) -> Ties? {
  claim every ties: Ties { ties.has_parents(parents) == (result == ties) }

  var ties = Ties()
  for i, _ in parents {
    invariant ties.size() == i + 1 and every kite in 1..=i { ties.parent(kite) == lead }

    ties.add(lead)
  }

  for i, parent in parents {
    invariant ties.size() == parents.size + 1
    invariant every kite in 1..ties.size() {
      ties.parent(kite) == if kite <= i { parents[kite - 1] } else { lead }
    }

    if parent == lead { continue }
    if not ties.can_retie(i + 1, parent) {
      prove every whole: Ties { not whole.has_parents(parents) } by {
        if whole.has_parents(parents) { a_branch_only_grows(ties, whole, parent, i + 1) }
      }

      return none
    }

    ties = ties.retied(i + 1, parent)
  }

  prove every whole: Ties {
    if whole.has_parents(parents) { whole == ties }
  } by {
    if whole.has_parents(parents) { parents_decide(whole, ties) }
  }

  ties
}

// `early` is on its way to being `whole`, and the kites that it hasn't tied yet are on the lead
// kite.
proof fn a_branch_only_grows(early: Ties, whole: Ties, kite: Int, head: Int) {
  require early.size() == whole.size() and early.has(kite) and early.has_parent(head)
  require every other in 1..early.size() {
    early.parent(other) == lead or early.parent(other) == whole.parent(other)
  }

  decreases early.knots[kite].depth
  claim if early.belongs(kite, head) { whole.belongs(kite, head) }

  if kite != lead { a_branch_only_grows(early, whole, early.parent(kite), head) }
}

// A kite's number once the kite `gone` has been taken away, and the later ones have closed up.
pub fn closed_up(kite: Int, gone: Int) -> Int {
  if kite > gone { kite - 1 } else { kite }
}

// The string without one kite, whose children are tied to its parent.
pub fn Ties.without(self, gone: Int) -> Ties {
  require @has_parent(gone)
  claim result.size() == @size() - 1
  claim every kite in 1..@size() {
    parent = if @parent(kite) == gone { @parent(gone) } else { @parent(kite) }
    kite == gone or result.parent(closed_up(kite, gone)) == closed_up(parent, gone)
  }

  Ties {
    knots: List.filled_by(@size() - 1, number => {
      kite = if number < gone { number } else { number + 1 }
      Knot { parent, depth } = @knots[kite]
      Knot {
        parent: closed_up(if parent == gone { @parent(gone) } else { parent }, gone),
        depth: if @is_in_branch(kite, gone) { depth - 1 } else { depth },
      }
    }),
  }
}

// The depths follow from the parents, so the parents say all that there is to say about a string.
pub proof fn parents_decide(a: Ties, b: Ties) {
  require a.size() == b.size() and every kite in 1..a.size() { a.parent(kite) == b.parent(kite) }
  claim a == b

  prove every kite in 0..a.size() { a.knots[kite].depth == b.knots[kite].depth } by {
    parents_decide_depth(a, b, kite)
  }
}

proof fn parents_decide_depth(a: Ties, b: Ties, kite: Int) {
  require a.size() == b.size() and every other in 1..a.size() { a.parent(other) == b.parent(other) }
  require a.has(kite)
  decreases a.knots[kite].depth
  claim a.knots[kite].depth == b.knots[kite].depth

  if kite != lead { parents_decide_depth(a, b, a.parent(kite)) }
}
