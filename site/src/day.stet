// The puzzles of one day in the field, from morning to night.
import ./puzzle { Goal, Puzzle }
import ./rig { Rig }

pub type Number = Int where 1 <= it <= puzzles.size

pub const numbers: List<Number> = List.filled_by(puzzles.size, i => Number(i + 1))

pub fn puzzle(number: Number) -> Puzzle { puzzles[number - 1] }

pub fn goal(number: Number) -> Goal { puzzle(number).goal else panic("a puzzle has no goal") }

// Saved scores go by a puzzle's place in this list, so add new ones at the end.
const puzzles: List<Puzzle> = [
  Puzzle {
    title: "Upside down",
    advice: "Get a kite onto each golden line. Tap the red one to swing it, and the kite beyond it flips too.",
    hour: :morning,
    start: Rig.of(13, [(0, 9), (1, 6)]),
    goal: Goal { notes: [13, 17, 20], par: 1 },
  },
  Puzzle {
    title: "Only in part",
    advice: "A swing flips one branch and leaves the rest. Which branch is off its golden lines?",
    hour: :morning,
    start: Rig.of(13, [(0, 20), (0, 17), (2, 10)]),
    goal: Goal { notes: [9, 13, 16, 20], par: 1 },
  },
  Puzzle {
    title: "Twice turned",
    advice: "The number on a string is its length in steps. No swing ever changes it.",
    hour: :morning,
    start: Rig.of(13, [(0, 9), (1, 16), (0, 20)]),
    goal: Goal { notes: [13, 17, 20, 24], par: 2 },
  },
  Puzzle {
    title: "Mind the rice",
    advice: "No kite may touch the ground. Tuck in the far kite before you swing its branch.",
    hour: :morning,
    start: Rig.of(6, [(0, 13), (0, 9), (2, 16)]),
    goal: Goal { notes: [3, 6, 10, 13], par: 2 },
  },
  Puzzle {
    title: "One note, two flutes",
    advice: "There are five kites and four notes. Any kite may hum any note, and two may share.",
    hour: :afternoon,
    start: Rig.of(13, [(0, 6), (0, 17), (2, 15), (3, 10)]),
    goal: Goal { notes: [13, 15, 17, 20], par: 2 },
  },
  Puzzle {
    title: "The long train",
    advice: "Each kite here carries all those after it. Watch where the last one would land.",
    hour: :afternoon,
    start: Rig.of(8, [(0, 6), (1, 11), (2, 13), (3, 18)]),
    goal: Goal { notes: [8, 10, 12, 15, 17], par: 3 },
  },
  Puzzle {
    title: "Three branches",
    advice: "Three branches leave the white kite, and no swing in one disturbs another.",
    hour: :afternoon,
    start: Rig.of(13, [(0, 8), (0, 20), (0, 16), (1, 3), (3, 11)]),
    goal: Goal { notes: [6, 8, 13, 16, 21], par: 3 },
  },
  Puzzle {
    title: "There and back",
    advice: "Sometimes a branch has to duck, and then stand up again.",
    hour: :afternoon,
    start: Rig.of(8, [(0, 10), (1, 15), (1, 12), (2, 22), (2, 19)]),
    goal: Goal { notes: [4, 6, 8, 11, 15, 18], par: 4 },
  },
  Puzzle {
    title: "The spare knot",
    advice: "Swings alone won't reach the top note. Retie the lowest kite to another, then swing it.",
    hour: :dusk,
    start: Rig.of(9, [(0, 13), (0, 16), (0, 6)]),
    goal: Goal { notes: [9, 13, 16, 20], par: 1 },
  },
  Puzzle {
    title: "A new pivot",
    advice: "A kite swings across whichever kite it's tied to. Look for one halfway to its note.",
    hour: :dusk,
    start: Rig.of(13, [(0, 20), (0, 18), (0, 9), (3, 16)]),
    goal: Goal { notes: [2, 9, 13, 16, 18], par: 2 },
  },
  Puzzle {
    title: "Wait for it",
    advice: "A retie keeps every height, so it matters where the kites are when you tie it.",
    hour: :dusk,
    start: Rig.of(8, [(0, 13), (1, 20), (0, 4), (1, 16)]),
    goal: Goal { notes: [6, 8, 10, 13, 20], par: 3 },
  },
  Puzzle {
    title: "The short cut",
    advice: "This takes four swings without the spare knot, and only two with it.",
    hour: :dusk,
    start: Rig.of(8, [(0, 12), (1, 19), (0, 15), (2, 24), (2, 22)]),
    goal: Goal { notes: [4, 6, 8, 11, 15], par: 2 },
  },
  Puzzle {
    title: "Moonrise",
    advice: "The white kite has the lowest note, so no other may stay below it.",
    hour: :night,
    start: Rig.of(8, [(0, 1), (0, 11), (2, 4), (2, 16), (4, 13)]),
    goal: Goal { notes: [8, 11, 15, 18, 20, 23], par: 3 },
  },
  Puzzle {
    title: "Fireflies",
    advice: "Three notes, twice over. Turn the minor chord into a major one.",
    hour: :night,
    start: Rig.of(8, [(0, 11), (0, 3), (0, 15), (3, 20), (4, 23)]),
    goal: Goal { notes: [1, 5, 8, 13, 17, 20], par: 4 },
  },
  Puzzle {
    title: "The frogs fall quiet",
    advice: "Bring the high kites down, without dropping any in the water.",
    hour: :night,
    start: Rig.of(11, [(0, 14), (0, 6), (1, 18), (2, 1), (3, 23), (3, 21)]),
    goal: Goal { notes: [1, 4, 8, 11, 13, 16], par: 4 },
  },
  Puzzle {
    title: "The whole sky",
    advice: "Seven flutes, seven notes and one spare knot.",
    hour: :night,
    start: Rig.of(12, [(0, 7), (0, 16), (2, 19), (2, 9), (2, 21), (3, 24)]),
    goal: Goal { notes: [1, 3, 8, 12, 15, 17, 20], par: 5 },
  },
]
