// The bar above the picture, which names the puzzle and the chords.
import icons { Icon }
import ./controls { Tool }
import ./game
import ./harmony
import ./outing
import ./rig { Height }
import ./sound

pub view TopBar(on.choose) {
  <header>
    <hgroup>
      <h1>"Chords on a Kite String"</h1>
      <p class="title">"{outing.number}. {game.puzzle.title}"</p>
    </hgroup>
    <div class="chords">
      <Chord label="In the sky" heights={game.rig.heights}/>
      <Icon
        name={
          if game.rig == game.flight.rig and game.is_solved {
            icons.equal
          } else {
            icons.arrow_right
          }
        }
      />
      <Chord class="wanted" label="Target" heights={game.puzzle.goal.notes}/>
    </div>
    <nav>
      <Tool label="Puzzles" icon={icons.layout_grid} on.click={on.choose()}/>
      <Tool
        label={if sound.is_muted { "Unmute" } else { "Mute" }}
        icon={if sound.is_muted { icons.volume_x } else { icons.volume_2 }}
        on.click={sound.set_muted(not sound.is_muted)}
      />
    </nav>
  </header>
}

// Asking to hear a chord turns the sound on.
view Chord(label: Str, heights: List<Height>, ...button) {
  <button
    class="chord plain"
    aria-label="{label}: {harmony.chord_label(heights)}. Listen"
    on.click={
      sound.set_muted(false)
      sound.spell_out(heights)
    }
    ...
  >
    <small>{label}<Icon name={icons.play}/></small>
    <strong>{harmony.chord_label(heights)}</strong>
  </button>
}
