// The bar above the picture, which names the puzzle and the chords.
import icons { Icon }
import widgets/toasts
import ./controls { Tool }
import ./game
import ./harmony
import ./outing
import ./rig { Height }
import ./scene
import ./sound
import ./transposition { key_name, own_key }
import ./workshop

pub view TopBar(on.choose, on.help) {
  <header class="top-bar">
    <hgroup>
      <h1>"Chords on a Kite String"</h1>
      <p class="caption">
        <span class="title">{scene.title}</span>
        if scene.key != own_key {
          " " <strong class="key-name">{key_name(scene.key)}</strong>
        }
      </p>
    </hgroup>
    <div class="chords">
      <Chord label="In the sky" heights={scene.rig.heights}/>
      <Icon name={if scene.shows_solution { icons.equal } else { icons.arrow_right }}/>
      if not scene.target.is_empty() {
        <Chord id="target" class="wanted" label="Target" heights={scene.target} lists_notes={true}/>
      } else if scene.is_workshop {
        <div class="chord wanted"><small>"Target"</small><strong>"None yet"</strong></div>
      } else {
        <button class="chord plain wanted" aria-label="Challenge a friend" on.click={share()}>
          <small>"Copy a link"</small>
          <strong>"Challenge a friend"</strong>
        </button>
      }
    </div>
    <nav>
      if outing.current is :home_made(draft, _) {
        <Tool label="Edit" icon={icons.pencil} on.click={workshop.open_with(draft)}/>
      }
      <Tool label="Puzzles" icon={icons.layout_grid} on.click={on.choose()}/>
      <Tool
        label={if sound.is_muted { "Unmute" } else { "Mute" }}
        icon={if sound.is_muted { icons.volume_x } else { icons.volume_2 }}
        on.click={sound.set_muted(not sound.is_muted)}
      />
      <Tool label="Help" icon={icons.circle_question_mark} on.click={on.help()}/>
    </nav>
  </header>
}

// Makes a puzzle of the way from a free flight's first chord to the one that's sounding.
action share() {
  skip if running

  :free(seed) = copy outing.current else return
  notes = harmony.notes_of(game.rig.heights)
  if harmony.is_match(notes, game.flight.start.heights) {
    return toasts.show("Swing to a new chord first. That will be your friend's target.")
  }

  await outing.copy_link(:challenge(seed, notes), notes, "challenge")
}

// With `lists_notes`, a screen reader gets the chord's notes after its name.
view Chord(label: Str, heights: List<Height>, lists_notes: Bool = false, ...button) {
  live name = harmony.chord_label(heights, key: scene.key)
  live notes = if lists_notes { " {harmony.note_names(heights, key: scene.key)}." } else { "" }

  <button
    class="chord plain"
    aria-label="{label}: {@name}.{@notes} Listen"
    on.click={sound.listen_to(heights)}
    ...
  >
    <small>{label}<Icon name={icons.play}/></small>
    <strong>{@name}</strong>
  </button>
}
