// How the sky stands against the target, in words.
import ./harmony { note_names }
import ./rig { Height }
import ./transposition { Key, own_key }

data Difference { missing: List<Height>, extra: List<Height> }

fn difference(sounding: [Height], target: [Height]) -> Difference {
  claim every note: Height {
    result.missing.has(note) == (target.has(note) and not sounding.has(note))
  }

  claim every note: Height {
    result.extra.has(note) == (sounding.has(note) and not target.has(note))
  }

  // A player who hasn't solved the puzzle is never left with nothing to put right.
  claim (result.missing.is_empty() and result.extra.is_empty())
    == harmony.is_match(sounding, target)

  Difference {
    missing: target.filter(note => not sounding.has(note)),
    extra: sounding.filter(note => not target.has(note)),
  }
}

// A free flight has no target.
pub fn describe(
  swings: Int,
  sounding: [Height],
  target: List<Height>?,
  key: Key = own_key,
) -> Text {
  var words = "{swings.with_noun("swing", "swings")}. {harmony.chord_label(sounding, key: key)}."
  notes = target else return "{words} {note_names(sounding, key: key)}."

  Difference { missing, extra } = difference(sounding, notes)
  if not missing.is_empty() { words.add(" Missing {note_names(missing, key: key)}.") }
  if not extra.is_empty() { words.add(" Extra {note_names(extra, key: key)}.") }
  words
}
