// The key that a puzzle is played in. It says what each height is called and how it sounds, and
// changes no height. So the ground changes key with the kites, and the same swings are refused.

// How many semitones the key is above the puzzle's own.
pub type Key = Int where -6 <= it <= 6

pub const own_key: Key = 0

pub table Shift | semitones: Int {
  up            | 1
  down          | -1
}

// Returns none if the key can go no further.
pub fn shifted(key: Key, shift: Shift) -> Key? {
  claim (result is none) == (if shift == :up { key == 6 } else { key == -6 })
  claim if result is some(next) {
    next - key == if shift == :up { 1 } else { -1 }
  }

  Key.of(key + shift.semitones)
}

// No press strands a player, since the other button is then available and brings the key back.
pub proof fn a_shift_can_be_taken_back(key: Key) {
  claim if shifted(key, :up) is some(higher) { shifted(higher, :down) == key }
  claim if shifted(key, :down) is some(lower) { shifted(lower, :up) == key }
}

pub fn key_name(key: Key) -> Text {
  if key == own_key { "Original key" } else if key > 0 { "Key +{key}" } else { "Key −{-key}" }
}
