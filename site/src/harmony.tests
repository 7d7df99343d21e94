test "the target is met by its notes in any order, and two kites may share one" {
  expect is_match([13, 6, 10], [6, 10, 13])
  expect is_match([6, 10, 6, 13], [6, 10, 13])
}

test "a missing note, an extra note or a wrong octave isn't the target" {
  expect not is_match([6, 10, 10], [6, 10, 13])
  expect not is_match([6, 10, 13, 17], [6, 10, 13])
  expect not is_match([18, 10, 13], [6, 10, 13])
  expect has_same_letters([18, 10, 13], [6, 10, 13])
  expect not has_same_letters([18, 9, 13], [6, 10, 13])
}

test "heights are semitones from the G below middle C" {
  expect [1, 5, 6, 9, 15, 18].map(note_name) == ["G3", "B3", "C4", "E♭4", "A4", "C5"]
  expect [5, 6, 7, 8, 9].map(is_white_key) == [true, true, false, true, false]
  expect frequency(15.0) == 440.0 and frequency(3.0) == 220.0
  expect frequency(6.0).is_near(261.63, 0.01)
}

test "notes are listed once each, by height and not by name" {
  expect note_names([18, 9, 13, 9, 5]) == "B3, E♭4, G4, C5"
}

test "a chord is named in any inversion" {
  expect chord_name([6, 10, 13]) == "C major"
  expect chord_name([10, 13, 18, 22]) == "C major"
  expect chord_name([18, 14, 11]) == "F minor"
  expect chord_name([1, 5, 8, 11]) == "G dominant 7"
  expect chord_name([6, 18]) == "C alone"
}

test "notes that have two names are named for their bass" {
  expect chord_name([3, 6, 10, 13]) == "A minor 7"
  expect chord_name([6, 10, 13, 15]) == "C major 6"
  expect chord_name([10, 13, 15, 18]) == "A minor 7"
}

test "a chord with no name is spelled out, from the lowest note up" {
  expect chord_name([8, 6, 7]) is none and chord_name([]) is none
  expect chord_label([8, 6, 7, 6]) == "C C♯ D"
}

// Each of these is spelled as a musician would, upward from C.
const spellings: List<(Text, Text)> = [
  ("alone", "C"),
  ("open fifth", "C G"),
  ("major", "C E G"),
  ("minor", "C E♭ G"),
  ("diminished", "C E♭ G♭"),
  ("augmented", "C E G♯"),
  ("sus4", "C F G"),
  ("sus2", "C D G"),
  ("dominant 7", "C E G B♭"),
  ("major 7", "C E G B"),
  ("minor 7", "C E♭ G B♭"),
  ("major 6", "C E G A"),
  ("minor 6", "C E♭ G A"),
  ("half-diminished", "C E♭ G♭ B♭"),
  ("diminished 7", "C E♭ G♭ B♭♭"),
  ("minor-major 7", "C E♭ G B"),
  ("7 sus4", "C F G B♭"),
  ("major add 9", "C E G D"),
  ("minor add 9", "C E♭ G D"),
  ("dominant 9", "C E G B♭ D"),
  ("major 9", "C E G B D"),
  ("minor 9", "C E♭ G B♭ D"),
  ("pentatonic", "C D E G A"),
  ("minor 11", "C E♭ G B♭ D F"),
]

fn steps_above_c(note: Str) -> Int {
  natural = "C D EF G A B".find(note[0]) else panic("that isn't a note")
  natural + note.split_text("♯").list().size - note.split_text("♭").list().size
}

test "every kind of chord gets its usual name, on every root" {
  expect spellings.size == qualities.size
  for (name, spelling) in spellings {
    for up, root in "C C♯ D E♭ E F F♯ G A♭ A B♭ B".words().list() {
      heights = spelling.words().list().map(note => Height(6 + up + steps_above_c(note)))
      expect chord_name(heights) == "{root} {name}"
    }
  }
}

test "in another key, the lowest step may be under G3" {
  expect note_name(1, key: -6) == "C♯3" and note_name(1, key: 6) == "C♯4"
  expect frequency(13.0, key: 2) == 440.0 and frequency(4.0, key: -1) == 220.0
  expect chord_label([1, 5, 8], key: -6) == "C♯ major"
}

type Rung = Int where 7 <= it <= 48
type Rungs = List<Rung> where 1 <= it.size <= 7

test "a chord in another key is named and heard as if each note had moved" (
  rungs: Rungs,
  key: Key,
) {
  (heights, moved) = (rungs.map(rung => Height(rung)), rungs.map(rung => Height(rung + key)))
  expect chord_label(heights, key: key) == chord_label(moved)
  expect note_names(heights, key: key) == note_names(moved)
  expect is_white_key(heights[0], key: key) == is_white_key(moved[0])
  expect frequency(F64(heights[0]), key: key) == frequency(F64(moved[0]))
}
