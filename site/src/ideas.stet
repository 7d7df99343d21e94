// The dialog that lists the targets that would make a puzzle of the workshop's sky.
import ./controls { Panel }
import ./harmony
import ./verdict { Verdict }
import ./workshop

pub view Ideas(on.close) {
  <Panel title="Ideas" subtitle="Chords that these kites can reach" on.close={on.close()}>
    if workshop.verdict == :too_long {
      <p>"{Verdict.too_long.words()} Shorten one, or lower the white kite."</p>
    } else if workshop.ideas is some(ideas) {
      if ideas.is_empty() {
        <p>
          "There are none. These kites reach no new chord that has a name, so try moving or adding one."
        </p>
      } else {
        <ul>
          for idea in ideas key idea.notes {
            notes = harmony.note_names(idea.notes)
            <li>
              <button
                class="idea plain"
                aria-label="{idea.name}. {notes}. Par {idea.par}"
                on.click={
                  workshop.aim_at(idea.notes)
                  on.close()
                }
              >
                <strong>{idea.name}</strong>
                <span>"par {idea.par}"</span>
                <small>{notes}</small>
              </button>
            </li>
          }
        </ul>
      }
    } else {
      <p>"Working them out…"</p>
    }
  </Panel>
}
