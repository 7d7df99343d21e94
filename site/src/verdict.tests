import ./harmony { note_names }

fn words(rig: Rig, notes: [Height]) -> Text? {
  verdict_of(try Draft.of(rig, notes), Survey(rig))?.words()
}

fn listed(rig: Rig) -> List<Text> {
  ideas_in(Survey(rig)).map(idea => "{idea.par} {idea.name} ({note_names(idea.notes)})")
}

const first = Draft().rig
const four = Rig.of(13, [(0, 17), (1, 20), (2, 23)])

test "each verdict has its words" {
  expect words(first, []) == "Set a target."
  expect words(first, [13, 17, 20]) == "Sounding already."
  expect words(first, [6, 10, 13]) == "Out of reach."
  expect words(first, [6, 9, 13]) == "Par 1."
  expect words(four, [13, 15, 17, 20]) == "Par 3, with the retie."
}

test "strings may come to C7, and any longer is said before anything else" {
  expect words(Rig.of(18, [(0, 30), (1, 18)]), [6, 18]) == "Par 1."
  long = Rig.of(18, [(0, 30), (1, 17)])
  for notes in [List<Height>(), [17, 18, 30], [6, 18, 19]] {
    expect words(long, notes) == "The strings are too long."
  }

  expect listed(long).is_empty()
}

test "a survey of another sky gives no par" {
  draft = Draft.of(first, [6, 9, 13]) else panic("it fits")
  expect verdict_of(draft, Survey(Rig.of(13, [(0, 17), (0, 20)]))) is none
}

test "ideas go by par and then by notes, with a list before any that extends it" {
  expect listed(first) == ["1 C minor (C4, E♭4, G4)"]
  expect listed(four) == [
    "1 A half-diminished (A3, C4, E♭4, G4)",
    "1 G major add 9 (A3, G4, B4, D5)",
    "1 G dominant 7 (F4, G4, B4, D5)",
    "1 G major (G4, B4, D5)",
    "2 C minor (C4, E♭4, G4)",
    "2 C minor 6 (C4, E♭4, G4, A4)",
    "2 C minor-major 7 (C4, E♭4, G4, B4)",
    "3 A♭ minor-major 7 (E♭4, G4, A♭4, B4)",
    "3 G major add 9 (G4, A4, B4, D5)",
  ]
}

test "a chord that goes above the ladder is no idea" {
  expect listed(Rig.of(23, [(0, 16)])) == ["1 F open fifth (F5, C6)"]
  expect listed(Rig.of(24, [(0, 17)])).is_empty()
}
