// A puzzle that's being tied in the workshop, and the edits that can be made to it.
import ./harmony { notes_of }
import ./paper { most_kites }
import ./rig { Height, Rig }
import ./ties { closed_up, lead }

// The workshop's ladder goes from G3 up to this, which is C6.
pub const top_rung = 30
pub type Rung = Height where it <= top_rung

pub const fewest_kites = 2

// No more notes than this could sound at once.
pub const most_lines = most_kites

pub type TooManyLines {}

// `target` has the golden lines, once each and from the lowest up. It's empty until one is set.
pub type Draft { pub readonly rig: Rig, pub readonly target: List<Height> }
  claim fewest_kites <= @rig.size() <= most_kites and @target.size <= most_lines
  claim every height in @rig.heights { height <= top_rung }
  claim every note in @target { note <= top_rung }
  claim every i in 1..@target.size { @target[i - 1] < @target[i] }

// The first sky.
pub fn Draft.new() -> Draft { Draft { rig: Rig.of(13, [(0, 17), (1, 20)]), target: [] } }

// Returns none if these don't fit in the workshop. The notes may be in any order, or repeated.
pub fn Draft.of(rig: Rig, notes: [Height]) -> Draft? {
  claim if result is some(draft) { draft.rig == rig and draft.target == notes_of(notes) }

  if not (fewest_kites <= rig.size() <= most_kites) { return none }
  if rig.heights.any(height => height > top_rung) or notes.any(note => note > top_rung) {
    return none
  }

  target = notes_of(notes)
  if target.size > most_lines { none } else { Draft { rig, target } }
}

// Moves one kite up, or down if `steps` is negative, and stops at the ladder's ends.
pub fn Draft.move(edit self, kite: Int, steps: Int) {
  require @rig.ties.has(kite)
  spec before = old self
  claim @rig.ties == before.rig.ties and @target == before.target
  claim @rig.heights[kite] == max(1, min(before.rig.heights[kite] + steps, top_rung))
  claim every other in 0..@rig.size() {
    other == kite or @rig.heights[other] == before.rig.heights[other]
  }

  @rig.place(kite, Height((Int(@rig.heights[kite]) + steps).clamp(1, top_rung)))
}

pub fn Draft.can_add(self) -> Bool { @rig.size() < most_kites }

// Ties the next color to `parent`, at the same height.
pub fn Draft.add(edit self, parent: Int) {
  require @can_add() and @rig.ties.has(parent)
  spec before = old self
  claim @rig.heights == before.rig.heights + [before.rig.heights[parent]]
  claim @rig.ties.parent(before.rig.size()) == parent and @target == before.target
  claim every kite in 1..before.rig.size() {
    @rig.ties.parent(kite) == before.rig.ties.parent(kite)
  }

  @rig.add(parent, @rig.heights[parent])
}

pub fn Draft.can_remove(self, kite: Int) -> Bool {
  @rig.ties.has_parent(kite) and @rig.size() > fewest_kites
}

pub fn Draft.remove(edit self, gone: Int) {
  require @can_remove(gone)
  spec before = old self
  claim @rig.ties == before.rig.ties.without(gone) and @target == before.target
  claim every kite in 0..before.rig.size() {
    kite == gone or @rig.heights[closed_up(kite, gone)] == before.rig.heights[kite]
  }

  @rig.remove(gone)
}

pub fn Draft.retie(edit self, head: Int, parent: Int) {
  spec before = old self
  claim succeeds == before.rig.ties.can_retie(head, parent)
  claim if fails { identical(self, before) } else { @rig.ties.parent(head) == parent }
  claim @rig.heights == before.rig.heights and @target == before.target

  @rig.retie(head, parent)
}

// Turns a rung's golden line on or off.
pub fn Draft.toggle(edit self, rung: Rung) {
  spec before = old self
  claim fails == (before.target.size == most_lines and not before.target.has(rung))
  claim @rig == before.rig
  claim every note: Height {
    (@target.has(note) != before.target.has(note)) == (succeeds and note == rung)
  }

  at = @target.partition_point(note => note < rung)
  if @target.get(at) == rung {
    _ = @target.remove(at)
  } else if @target.size < most_lines {
    @target.insert(at, rung)
  } else {
    fail TooManyLines {}
  }
}
