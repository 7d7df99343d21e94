// What a screen reader is told about the sky as a whole. None of it can be seen.
import ./game
import ./standing

live words = standing.describe(game.flight.swings(), game.rig.heights, game.puzzle.goal?.notes)

pub view Narrator() {
  <div class="narrator sr-only">
    if not game.is_solved { <p>{@words}</p> }
  </div>
}
