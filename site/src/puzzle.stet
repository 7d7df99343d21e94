import ./rig { Height, Rig }

pub table Hour | label: Str {
  morning      | "Morning"
  afternoon    | "Afternoon"
  dusk         | "Dusk"
  night        | "Night"
}

// `par` is the fewest swings that reach the notes, with the spare retie if that helps.
pub data Goal { notes: List<Height>, par: Int }

// Free flight has no goal.
pub data Puzzle { title: Text, advice: Text, hour: Hour, start: Rig, goal: Goal? }

pub fn Puzzle.target(self) -> List<Height> { @goal?.notes else [] }

pub const most_stars = 3

pub fn Goal.stars_for(self, swings: Int) -> Int {
  claim 1 <= result <= most_stars
  claim (result == most_stars) == (swings <= @par)

  if swings <= @par { 3 } else if swings <= @par + 2 { 2 } else { 1 }
}
