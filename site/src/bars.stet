// The bar above the picture, which names the chords, and the dock below it, which has the controls.
import icons { Icon }
import ./advice
import ./game
import ./harmony
import ./outing
import ./puzzle { most_stars }
import ./rig { Height }
import ./sound

pub view TopBar(on.choose) {
  <header>
    <hgroup>
      <h1>"Chords on a Kite String"</h1>
      <p class="title">"{outing.number}. {game.puzzle.title}"</p>
    </hgroup>
    <div class="chords">
      <Chord label="In the sky" heights={game.rig.heights}/>
      <Icon name={if game.rig == game.flight.rig and game.is_solved { icons.equal } else { icons.arrow_right }}/>
      <Chord class="wanted" label="Target" heights={game.puzzle.goal.notes}/>
    </div>
    <nav>
      <Tool label="Puzzles" icon={icons.layout_grid} on.click={on.choose()}/>
      <Tool
        label={if sound.is_muted { "Unmute" } else { "Mute" }}
        icon={if sound.is_muted { icons.volume_x } else { icons.volume_2 }}
        on.click={sound.set_muted(not sound.is_muted)}
      />
    </nav>
  </header>
}

// Asking to hear a chord turns the sound on.
view Chord(label: Str, heights: List<Height>, ...button) {
  <button
    class="chord plain"
    aria-label="{label}: {harmony.chord_label(heights)}. Listen"
    on.click={
      sound.set_muted(false)
      sound.spell_out(heights)
    }
    ...
  >
    <small>{label}<Icon name={icons.play}/></small>
    <strong>{harmony.chord_label(heights)}</strong>
  </button>
}

pub view Dock() {
  <footer>
    <p role="status" class.alarm={game.refusal is not none}>
      if game.is_solved {
        <Stars count={game.puzzle.goal.stars_for(game.flight.swings())}/>
      }
      {advice.message()}
    </p>
    <div class="controls">
      <p class="count">
        <strong>{game.flight.swings().with_noun("swing", "swings")}</strong>
        <small>"par {game.puzzle.goal.par}"</small>
      </p>
      <Tool
        label="Undo"
        icon={icons.undo_2}
        disabled={not game.can_undo}
        on.click={game.take_back()}
      />
      <Tool label="Redo" icon={icons.redo_2} disabled={not game.can_redo} on.click={game.redo()}/>
      <Tool
        label="Start over"
        icon={icons.rotate_ccw}
        disabled={game.flight.moves.is_empty()}
        on.click={game.start_over()}
      />
      if game.is_solved {
        <Tool label="Play it back" icon={icons.music} on.click={game.replay()}/>
        <button class="main primary" on.click={outing.go_on()}>
          "Next" <Icon name={icons.arrow_right}/>
        </button>
      } else {
        <Tool label="Hint" icon={icons.lightbulb} on.click={game.ask_for_hint()}/>
        <RetieButton/>
      }
    </div>
  </footer>
}

view RetieButton() {
  <button
    class="main retie"
    aria-pressed={game.mode != :swinging}
    disabled={not game.can_retie}
    on.click={game.toggle_retie()}
  >
    <Icon name={icons.spline}/>
    if game.flight.has_spare() { "Retie" } else { "Retied" }
  </button>
}

// On a phone, only its icon shows.
view Tool(label: Str, icon: icons.Drawing, ...button) {
  <button class="ghost" aria-label={label} ...>
    <Icon name={icon}/>
    <span class="words">{label}</span>
  </button>
}

pub view Stars(count: Int) {
  <span class="stars" role="img" aria-label="{count} of {most_stars} stars">
    for star in 0..most_stars { <span class.earned={star < count}>"★"</span> }
  </span>
}
