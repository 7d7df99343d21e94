// The two picks of a retie, which go the same way in play and in the workshop.
import ./paper { kite_name }
import ./rig { Refusal }
import ./ties { Ties, lead }

// What picking a kite will do. With no retie under way, that's up to the game or the workshop.
pub type Mode = idle | choosing_branch | choosing_parent(head: Int)

// Takes a pick during a retie. If it was of the new parent, this returns the head of the branch.
pub fn Mode.pick(edit self, ties: Ties, kite: Int) -> Int? {
  if self is :choosing_parent(head) {
    if head != kite { return head }
    self = :choosing_branch
    return none
  }

  if kite == lead { fail Refusal.no_parent }
  if not ties.can_retie_anywhere(kite) { fail Refusal.nowhere_to_tie }
  self = :choosing_parent(kite)
  none
}

// Whether this kite is one of the choices, and so has a ring round it.
pub fn Mode.offers(self, ties: Ties, kite: Int) -> Bool {
  match self {
    :idle => false
    :choosing_branch => ties.can_retie_anywhere(kite)
    :choosing_parent(head) => ties.can_retie(head, kite)
  }
}

pub fn Mode.prompt(self) -> Text? {
  match self {
    :idle => none
    :choosing_branch => "Retie which branch? Pick the kite at its head."
    :choosing_parent(head) =>
      "Tie {kite_name(head)} to which kite? Pick one that has a ring round it."
  }
}
