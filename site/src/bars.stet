// The bar above the picture, which names the chords, and the dock below it, which has the controls.
import icons { Icon }
import ./advice
import ./game
import ./harmony
import ./puzzle { most_stars }

pub view TopBar() {
  <header>
    <hgroup>
      <h1>"Chords on a Kite String"</h1>
      <p class="title">{game.puzzle.title}</p>
    </hgroup>
    <div class="chords">
      <p class="now" aria-live="polite">
        <small>"In the sky"</small>
        <strong>{harmony.chord_label(game.flight.rig.heights)}</strong>
      </p>
      <Icon name={if game.is_solved { icons.equal } else { icons.arrow_right }}/>
      <p class="wanted">
        <small>"Target"</small>
        <strong>{harmony.chord_label(game.puzzle.goal.notes)}</strong>
      </p>
    </div>
  </header>
}

pub view Dock() {
  <footer>
    <p role="status" class.alarm={game.notice is some(:refused(_))}>
      if game.is_solved {
        <Stars count={game.puzzle.goal.stars_for(game.flight.swings())}/>
      }
      {advice.message()}
    </p>
    <div class="controls">
      <p class="count">
        <strong>{game.flight.swings().with_noun("swing", "swings")}</strong>
        <small>"par {game.puzzle.goal.par}"</small>
      </p>
      <Tool
        label="Undo"
        icon={icons.undo_2}
        disabled={not game.can_undo}
        on.click={game.take_back()}
      />
      <Tool label="Redo" icon={icons.redo_2} disabled={not game.can_redo} on.click={game.redo()}/>
      <Tool
        label="Start over"
        icon={icons.rotate_ccw}
        disabled={game.flight.moves.is_empty()}
        on.click={game.start_over()}
      />
    </div>
  </footer>
}

// On a phone, only its icon shows.
view Tool(label: Str, icon: icons.Drawing, ...button) {
  <button class="ghost" aria-label={label} ...>
    <Icon name={icon}/>
    <span class="words">{label}</span>
  </button>
}

pub view Stars(count: Int) {
  <span class="stars" role="img" aria-label="{count} of {most_stars} stars">
    for star in 0..most_stars { <span class.earned={star < count}>"★"</span> }
  </span>
}
