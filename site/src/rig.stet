// The kites in the sky, and the two moves that change them.
import json { Json }
import ./ties { Ties, parents_decide }

// A height is a whole number of steps above the ground, so no kite can be on it.
pub type Height = Int where it >= 1

pub type Move = swing(kite: Int) | retie(kite: Int, parent: Int)

pub Move is Json

pub type Refusal =
  // The kite is the lead kite, or isn't on the string.
  | no_parent
  // It holds a kite that would have come down.
  | would_ground(kite: Int)
  | bad_knot
  | nowhere_to_tie
  | no_spare

pub type Rig { pub readonly ties: Ties, pub readonly heights: List<Height> }
  claim @heights.size == @ties.size()

// Makes a rig that has only the lead kite.
pub fn Rig.new(lead_height: Height) -> Rig { Rig { ties: Ties(), heights: [lead_height] } }

// Each pair is a kite's parent, which has to come earlier, and its height.
pub fn Rig.of(lead_height: Height, kites: [(Int, Height)]) -> Rig {
  var rig = Rig(lead_height)
  for (parent, height) in kites { rig.add(parent, height) }
  rig
}

// Returns none unless there's a height for each kite.
pub fn Rig.on(ties: Ties, heights: [Height]) -> Rig? {
  if heights.size == ties.size() { Rig { ties, heights } } else { none }
}

pub fn Rig.size(self) -> Size { @heights.size }

pub fn Rig.add(edit self, parent: Int, height: Height) {
  require @ties.has(parent)

  @ties.add(parent)
  @heights.push(height)
}

// These two are for the workshop, and aren't moves.
pub fn Rig.place(edit self, kite: Int, height: Height) {
  require @ties.has(kite)

  @heights[kite] = height
}

pub fn Rig.remove(edit self, kite: Int) {
  require @ties.has_parent(kite)

  @ties = @ties.without(kite)
  _ = @heights.remove(kite)
}

// How many steps a kite is above its parent, which is negative if it's below.
pub fn Rig.rise(self, kite: Int) -> Int {
  require @ties.has_parent(kite)
  claim @heights[@ties.parent(kite)] + result == @heights[kite]

  @heights[kite] - @heights[@ties.parent(kite)]
}

// Where `kite` would be if `head` were swung. That may be at or under the ground.
pub fn Rig.landing(self, kite: Int, head: Int) -> Int {
  require @ties.has(kite) and @ties.has_parent(head)

  pivot: Int = @heights[@ties.parent(head)]
  if @ties.is_in_branch(kite, head) { 2 * pivot - @heights[kite] } else { @heights[kite] }
}

// A refused swing names a kite that really would have come down, unless there's no parent.
pub spec fn Rig.is_reason_to_refuse(self, head: Int, reason: Refusal) -> Bool {
  if not @ties.has_parent(head) { return reason == :no_parent }

  pivot = @heights[@ties.parent(head)]
  reason is :would_ground(kite)
    and @ties.has(kite)
    and @ties.belongs(kite, head)
    and @heights[kite] - pivot >= pivot
}

pub fn Rig.swing(edit self, head: Int) {
  spec before = old self
  spec pivot = before.heights[before.ties.parent(head)]

  // A swing is refused just when a kite of the branch is as far above the pivot as the pivot is
  // above the ground, or further. Then nothing changes.
  claim succeeds
    == (before.ties.has_parent(head) and every kite in 0..before.size() {
      if before.ties.belongs(kite, head) { before.heights[kite] - pivot < pivot }
    })

  claim if fails { identical(self, before) }

  claim if fails reason { before.is_reason_to_refuse(head, reason) }

  // The branch is mirrored about the pivot, and the other kites and all the knots stay as they are.
  claim identical(@ties, before.ties)
  claim if succeeds {
    every kite in 0..@size() {
      if before.ties.belongs(kite, head) {
        @heights[kite] - pivot == pivot - before.heights[kite]
      } else {
        @heights[kite] == before.heights[kite]
      }
    }
  }

  // Every interval along the string keeps its size.
  claim every kite in 1..@size() { @rise(kite).abs() == before.rise(kite).abs() }

  if not @ties.has_parent(head) { fail Refusal.no_parent }

  var landed = List<Height>()
  for kite in 0..@size() {
    landed.push(Height.of(@landing(kite, head)) else fail Refusal.would_ground(kite))
  }

  @heights = landed
}

// Ties a branch to another kite. No kite moves, but later swings have a new pivot.
pub fn Rig.retie(edit self, head: Int, parent: Int) {
  spec before = old self
  claim succeeds == before.ties.can_retie(head, parent)
  claim if fails { identical(self, before) } else { @ties.parent(head) == parent }
  claim @heights == before.heights
  claim every kite in 1..@size() {
    kite == head or @ties.parent(kite) == before.ties.parent(kite)
  }

  if not @ties.can_retie(head, parent) { fail Refusal.bad_knot }
  @ties = @ties.retied(head, parent)
}

// The rules of the game: whether a move is allowed, and leaves the kites as they are in `next`.
// Every height in a Rig is above the ground, so there's no `next` for a swing that grounds a kite.
pub spec fn Rig.becomes(self, move: Move, next: Rig) -> Bool {
  opaque

  claim if result { next.size() == @size() }

  if next.size() != @size() { return false }
  match move {
    :swing(head) => @ties.has_parent(head) and next.ties == @ties and every kite in 0..@size() {
      pivot = @heights[@ties.parent(head)]
      if @ties.belongs(kite, head) {
        next.heights[kite] - pivot == pivot - @heights[kite]
      } else {
        next.heights[kite] == @heights[kite]
      }
    }
    :retie(head, parent) => @ties.can_retie(head, parent)
      and next.heights == @heights
      and every kite in 1..@size() {
        next.ties.parent(kite) == if kite == head { parent } else { @ties.parent(kite) }
      }
  }
}

proof fn a_move_has_one_outcome(rig: Rig, move: Move, a: Rig, b: Rig) {
  require rig.becomes(move, a) and rig.becomes(move, b)
  claim a == b

  parents_decide(a.ties, b.ties)
}

// Whether these moves are allowed one after another, and leave the kites as they are in `end`.
pub spec fn Rig.leads_to(self, moves: [Move], end: Rig) -> Bool {
  decreases moves.size
  claim if result { end.size() == @size() }
  claim if result and moves.count(move => move is :retie(_, _)) == 0 { end.ties == @ties }
  claim if result and moves.count(move => move is :swing(_)) == 0 { end.heights == @heights }

  last = moves.last() else return end == self
  any before: Rig {
    @leads_to(moves[..moves.size - 1], before) and before.becomes(last, end)
  }
}

pub fn Rig.make(edit self, move: Move) {
  claim if succeeds { (old self).becomes(move, self) }

  match move {
    :swing(kite) => @swing(kite)
    :retie(kite, parent) => @retie(kite, parent)
  }
}

// Returns none if the move is refused.
pub fn Rig.after(self, move: Move) -> Rig? {
  claim every next: Rig { @becomes(move, next) == (result == next) }

  var next = copy self
  next.make(move) catch _ { return none }
  prove every other: Rig {
    if @becomes(move, other) { other == next }
  } by {
    a_move_has_one_outcome(self, move, other, next)
  }

  next
}

// No swing strands a player, since the same swing is then allowed and puts every kite back.
pub proof fn a_swing_can_be_swung_back(rig: Rig, head: Int) {
  claim if rig.after(:swing(head)) is some(swung) { swung.after(:swing(head)) == rig }
}
