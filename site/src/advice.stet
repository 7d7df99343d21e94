// The sentence in the dock, which says what just happened or what to try.
import ./flight { Flight }
import ./game
import ./harmony
import ./paper { kite_name }
import ./puzzle { Goal }
import ./rig { Refusal }
import ./workshop

pub fn message() -> Text {
  if game.replay.running { return progression(game.flight) }
  if game.is_solved and game.puzzle.goal is some(goal) { return praise(goal, game.flight.swings()) }
  if game.refusal is some(refusal) { return explain(refusal) }
  if game.mode.prompt() is some(prompt) { return prompt }
  if game.hint is some(hint) { return suggest(hint) }
  if harmony.has_same_letters(game.flight.rig.heights, game.puzzle.target()) {
    return "That's the right chord, but not at the right heights. Match the golden lines."
  }

  copy game.puzzle.advice
}

pub fn workshop_message() -> Text {
  match workshop.objection {
    some(:too_many_lines) => "Seven kites can only fill seven golden lines. Turn one off first."
    some(:to_retie(refusal)) => explain(refusal)
    none => workshop.mode.prompt()
      else "Drag a kite up or down. Press the rungs to set a target, or pick one from Ideas."
  }
}

fn praise(goal: Goal, swings: Int) -> Text {
  found =
    "{harmony.chord_label(goal.notes, key: game.key)} in {swings.with_noun("swing", "swings")}"
  if swings <= goal.par {
    "{found}, the fewest possible."
  } else {
    "{found}. It can be done in {goal.par}."
  }
}

// Names the first chord, and the one after each swing.
fn progression(flight: Flight) -> Text {
  var chords = List<Text>()
  for i, stage in flight.stages() {
    if i == 0 or flight.moves[i - 1] is :swing(_) {
      chords.push(harmony.chord_label(stage.heights, key: game.key))
    }
  }

  // A long flight wouldn't fit in the dock.
  if chords.size > 6 {
    return "{chords[..2].join(" → ")} → … → {chords[chords.size - 2..].join(" → ")}"
  }

  chords.join(" → ")
}

fn suggest(hint: game.Hint) -> Text {
  :next(move, swings_left) =
    hint else return "No swings reach the target from this knot. Undo the retie, or start over."

  to_go = "You're {swings_left.with_noun("swing", "swings")} away."
  match move {
    :swing(kite) => "Swing {kite_name(kite)}. {to_go}"
    :retie(kite, parent) => "Press Retie, and tie {kite_name(kite)} to {kite_name(parent)}. {to_go}"
  }
}

fn explain(refusal: Refusal) -> Text {
  match refusal {
    :no_parent => "The white kite is held from the ground, so it stays where it is."
    :would_ground(kite) => "That swing would bring {kite_name(kite)} down in the rice."
    :bad_knot =>
      "A branch needs a new parent that's outside it. Pick a kite that has a ring round it."
    :nowhere_to_tie => "That branch has no other kite to go to. Pick one that has a ring round it."
    :no_spare => "The spare knot has been used. Undo to get it back."
  }
}
