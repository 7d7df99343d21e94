// The dock below the picture, which has the advice, the count and the controls.
import icons { Icon }
import ./advice
import ./controls { Stars, Tool }
import ./draft { Draft }
import ./game
import ./key_tools { KeyTools }
import ./outing
import ./workshop

pub view Dock() {
  <footer class="dock">
    <p role="status" class.alarm={game.refusal is not none}>
      if game.is_solved and game.puzzle.goal is some(goal) {
        <Stars count={goal.stars_for(game.flight.swings())}/>
      }
      {advice.message()}
    </p>
    <div class="controls">
      <p class="count">
        <strong>{game.flight.swings().with_noun("swing", "swings")}</strong>
        if game.puzzle.goal is some(goal) { <small>"par {goal.par}"</small> }
      </p>
      <HistoryTools
        can_undo={game.can_undo}
        can_redo={game.can_redo}
        can_start_over={not game.flight.moves.is_empty()}
        on.undo={game.take_back()}
        on.redo={game.redo()}
        on.start_over={game.start_over()}
      />
      if game.is_solved or game.puzzle.goal is none {
        <Tool
          label="Play it back"
          icon={icons.music}
          disabled={game.flight.swings() == 0}
          on.click={game.replay()}
        />
      } else {
        <Tool label="Hint" data-tip-keys="H" icon={icons.lightbulb} on.click={game.ask_for_hint()}/>
      }
      if game.is_solved {
        <button class="main primary" on.click={outing.go_on()}>
          "Next" <Icon name={icons.arrow_right}/>
        </button>
      } else {
        <RetieButton/>
      }
    </div>
    if game.has_keys { <KeyTools/> }
  </footer>
}

pub view WorkshopDock(on.ideas) {
  <footer class="dock workshop">
    <p role="status" class.alarm={workshop.objection is not none}>{advice.workshop_message()}</p>
    <div class="controls">
      <p class="verdict" class.pending={workshop.verdict is none}>
        {workshop.verdict?.words() else "Working it out…"}
      </p>
      <HistoryTools
        can_undo={workshop.can_undo}
        can_redo={workshop.can_redo}
        can_start_over={workshop.draft != Draft()}
        on.undo={workshop.take_back()}
        on.redo={workshop.redo()}
        on.start_over={workshop.start_over()}
      />
    </div>
    <div class="controls tools">
      // A screen reader may keep the arrow keys for itself, and a phone has none.
      <Tool
        label="Up"
        tip="Move the chosen kite up"
        icon={icons.chevron_up}
        on.click={workshop.move_chosen(1)}
      />
      <Tool
        label="Down"
        tip="Move the chosen kite down"
        icon={icons.chevron_down}
        on.click={workshop.move_chosen(-1)}
      />
      <Tool
        label="Add"
        tip="Tie a new kite to the chosen one"
        icon={icons.plus}
        disabled={not workshop.can_add}
        on.click={workshop.add()}
      />
      <Tool
        label="Remove"
        tip="Take away the chosen kite"
        icon={icons.trash}
        disabled={not workshop.can_remove}
        on.click={workshop.remove()}
      />
      <Tool
        label="Retie"
        class="retie"
        data-tip-keys="R"
        icon={icons.spline}
        aria-pressed={workshop.mode != :idle}
        on.click={workshop.toggle_retie()}
      />
      <Tool
        label="Ideas"
        tip="Chords that these kites can reach"
        icon={icons.lightbulb}
        on.click={on.ideas()}
      />
      <Tool
        label="Copy link"
        class="link-button"
        icon={icons.link}
        disabled={workshop.made is none}
        on.click={workshop.copy_link()}
      />
      <button class="main primary" disabled={workshop.made is none} on.click={workshop.play()}>
        "Play" <Icon name={icons.arrow_right}/>
      </button>
    </div>
  </footer>
}

view HistoryTools(
  can_undo: Bool,
  can_redo: Bool,
  can_start_over: Bool,
  on.undo,
  on.redo,
  on.start_over,
) {
  <Tool
    label="Undo"
    data-tip-keys="Z"
    icon={icons.undo_2}
    disabled={not can_undo}
    on.click={on.undo()}
  />
  <Tool
    label="Redo"
    data-tip-keys="Y"
    icon={icons.redo_2}
    disabled={not can_redo}
    on.click={on.redo()}
  />
  <Tool
    label="Start over"
    icon={icons.rotate_ccw}
    disabled={not can_start_over}
    on.click={on.start_over()}
  />
}

view RetieButton() {
  <button
    class="main retie"
    data-tip="Tie one branch to another kite. You have one spare knot."
    data-tip-keys="R"
    aria-pressed={game.mode != :idle}
    disabled={not game.can_retie}
    on.click={game.toggle_retie()}
  >
    <Icon name={icons.spline}/>
    if game.flight.has_spare() { "Retie" } else { "Retied" }
  </button>
}
