// What a screen reader is told about the sky as a whole. None of it can be seen.
import ./game
import ./paper { kite_name }
import ./standing

live words = standing.describe(game.flight.swings(), game.rig.heights, game.puzzle.goal?.notes)

pub view Narrator() {
  <div class="narrator sr-only">
    <div role="status">
      // The key gives each piece of news its own element, so the same words can be said twice.
      if game.news is some(news) and not game.is_solved {
        <p key={game.news_count}>
          match news {
            :standing => "{@words}"
            :tied(head, parent) => "Tied {kite_name(head)} to {kite_name(parent)}."
          }
        </p>
      }
    </div>
    // When the standing isn't the news, it's still here to be read.
    if game.news != :standing and not game.is_solved { <p>{@words}</p> }
  </div>
}
