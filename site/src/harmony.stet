// What the kites' heights sound like, and whether that's the chord that a player is after.
import ./rig { Height }
import ./transposition { Key, own_key }

// A step is a semitone, and in a puzzle's own key the ground would be the F♯ below middle C. This
// is its MIDI number.
const ground_note = 54

pub const octave = 12

const letters: List<Text> = ["C", "C♯", "D", "E♭", "E", "F", "F♯", "G", "A♭", "A", "B♭", "B"]

// Whether the notes sounding are the target's. It doesn't matter which kite hums which, or how many
// hum each.
pub fn is_match(sounding: [Height], target: [Height]) -> Bool {
  claim result == every note: Height { sounding.has(note) == target.has(note) }

  sounding.all(note => target.has(note)) and target.all(note => sounding.has(note))
}

// Each note once, from the lowest up.
pub fn notes_of(heights: [Height]) -> List<Height> {
  claim every note: Height { result.has(note) == heights.has(note) }
  claim every i in 1..result.size { result[i - 1] < result[i] }

  var notes = List<Height>()
  sorted = heights.sorted()
  for at, height in sorted {
    invariant every note: Height { notes.has(note) == sorted[..at].has(note) }

    if not notes.has(height) { notes.push(height) }
  }

  notes
}

// So a chord's notes can be its key in a Map.
pub proof fn a_chord_has_one_list_of_notes(a: [Height], b: [Height]) {
  claim is_match(a, b) == (notes_of(a) == notes_of(b))

  if is_match(a, b) {
    same_members_sorted(notes_of(a), notes_of(b), (x, y) => x < y)
  }
}

pub proof fn ordered_notes_stay(notes: [Height]) {
  require every i in 1..notes.size { notes[i - 1] < notes[i] }
  claim notes_of(notes) == notes

  same_members_sorted(notes_of(notes), notes, (x, y) => x < y)
}

// A height's MIDI number. Every name and every frequency comes from this.
fn pitch(height: Int, key: Key) -> Int { ground_note + key + height }

// A key moves every note by its own number of semitones, and so keeps every interval.
pub proof fn a_key_keeps_every_interval(a: Height, b: Height, key: Key) {
  claim pitch(a, key) - pitch(a, own_key) == key
  claim pitch(a, key) - pitch(b, key) == a - b
}

// This is 0 for any C, 1 for any C♯, and so on.
fn pitch_class(height: Int, key: Key) -> Int { pitch(height, key).floor_mod(octave) }

pub fn note_name(height: Int, key: Key = own_key) -> Text {
  "{letters[pitch_class(height, key)]}{pitch(height, key) / octave - 1}"
}

// Names each note once, from the lowest up.
pub fn note_names(heights: [Height], key: Key = own_key) -> Text {
  notes_of(heights).map(note => note_name(note, key)).join(", ")
}

pub fn is_white_key(height: Int, key: Key = own_key) -> Bool {
  letters[pitch_class(height, key)].size == 1
}

// A kite that's partway through a swing has a height between two steps.
pub fn frequency(height: F64, key: Key = own_key) -> F64 {
  concert_a = 69
  440.0 * ((height + F64(pitch(0, key) - concert_a)) / F64(octave)).exp2()
}

// `steps` are the semitones from the chord's root to each of its notes.
data Quality { name: Text, steps: List<Int> }

// Where the same notes have two names, and neither's root is in the bass, the earlier one is used.
const qualities: List<Quality> = [
  Quality { name: "alone", steps: [0] },
  Quality { name: "open fifth", steps: [0, 7] },
  Quality { name: "major", steps: [0, 4, 7] },
  Quality { name: "minor", steps: [0, 3, 7] },
  Quality { name: "diminished", steps: [0, 3, 6] },
  Quality { name: "augmented", steps: [0, 4, 8] },
  Quality { name: "sus4", steps: [0, 5, 7] },
  Quality { name: "sus2", steps: [0, 2, 7] },
  Quality { name: "dominant 7", steps: [0, 4, 7, 10] },
  Quality { name: "major 7", steps: [0, 4, 7, 11] },
  Quality { name: "minor 7", steps: [0, 3, 7, 10] },
  Quality { name: "major 6", steps: [0, 4, 7, 9] },
  Quality { name: "minor 6", steps: [0, 3, 7, 9] },
  Quality { name: "half-diminished", steps: [0, 3, 6, 10] },
  Quality { name: "diminished 7", steps: [0, 3, 6, 9] },
  Quality { name: "minor-major 7", steps: [0, 3, 7, 11] },
  Quality { name: "7 sus4", steps: [0, 5, 7, 10] },
  Quality { name: "major add 9", steps: [0, 2, 4, 7] },
  Quality { name: "minor add 9", steps: [0, 2, 3, 7] },
  Quality { name: "dominant 9", steps: [0, 2, 4, 7, 10] },
  Quality { name: "major 9", steps: [0, 2, 4, 7, 11] },
  Quality { name: "minor 9", steps: [0, 2, 3, 7, 10] },
  Quality { name: "pentatonic", steps: [0, 2, 4, 7, 9] },
  Quality { name: "minor 11", steps: [0, 2, 3, 5, 7, 10] },
]

// Returns none for notes that have no common name. A root in the bass is preferred.
pub fn chord_name(heights: [Height], key: Key = own_key) -> Text? {
  classes = Set.of(notes_of(heights).map(height => pitch_class(height, key)))
  bass = pitch_class(try heights.min(), key)
  if qualities.first_where(quality => quality.fits(classes, bass)) is some(quality) {
    return "{letters[bass]} {quality.name}"
  }

  for quality in qualities {
    for root in classes {
      if quality.fits(classes, root) { return "{letters[root]} {quality.name}" }
    }
  }

  none
}

fn Quality.fits(self, classes: Set<Int>, root: Int) -> Bool {
  classes.size == @steps.size and @steps.all(step => classes.has((root + step) % octave))
}

// The chord's name, or else its letters from the lowest up.
pub fn chord_label(heights: [Height], key: Key = own_key) -> Text {
  chord_name(heights, key)
    else notes_of(heights).map(note => copy letters[pitch_class(note, key)]).join(" ")
}

// Whether two chords have the same letters, in whatever octaves.
pub fn has_same_letters(sounding: [Height], target: [Height]) -> Bool {
  Set.of(sounding.map(note => pitch_class(note, own_key)))
    == Set.of(target.map(note => pitch_class(note, own_key)))
}
