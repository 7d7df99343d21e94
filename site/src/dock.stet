// The dock below the picture, which has the advice, the count and the controls.
import icons { Icon }
import ./advice
import ./controls { Stars, Tool }
import ./game
import ./outing

pub view Dock() {
  <footer>
    <p role="status" class.alarm={game.refusal is not none}>
      if game.is_solved and game.puzzle.goal is some(goal) {
        <Stars count={goal.stars_for(game.flight.swings())}/>
      }
      {advice.message()}
    </p>
    <div class="controls">
      <p class="count">
        <strong>{game.flight.swings().with_noun("swing", "swings")}</strong>
        if game.puzzle.goal is some(goal) { <small>"par {goal.par}"</small> }
      </p>
      <Tool
        label="Undo"
        data-tip-keys="Z"
        icon={icons.undo_2}
        disabled={not game.can_undo}
        on.click={game.take_back()}
      />
      <Tool
        label="Redo"
        data-tip-keys="Y"
        icon={icons.redo_2}
        disabled={not game.can_redo}
        on.click={game.redo()}
      />
      <Tool
        label="Start over"
        icon={icons.rotate_ccw}
        disabled={game.flight.moves.is_empty()}
        on.click={game.start_over()}
      />
      if game.is_solved or game.puzzle.goal is none {
        <Tool
          label="Play it back"
          icon={icons.music}
          disabled={game.flight.swings() == 0}
          on.click={game.replay()}
        />
      } else {
        <Tool label="Hint" data-tip-keys="H" icon={icons.lightbulb} on.click={game.ask_for_hint()}/>
      }
      if game.is_solved {
        <button class="main primary" on.click={outing.go_on()}>
          "Next" <Icon name={icons.arrow_right}/>
        </button>
      } else {
        <RetieButton/>
      }
    </div>
  </footer>
}

view RetieButton() {
  <button
    class="main retie"
    data-tip="Tie one branch to another kite. You have one spare knot."
    data-tip-keys="R"
    aria-pressed={game.mode != :idle}
    disabled={not game.can_retie}
    on.click={game.toggle_retie()}
  >
    <Icon name={icons.spline}/>
    if game.flight.has_spare() { "Retie" } else { "Retied" }
  </button>
}
