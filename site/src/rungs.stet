// The workshop's rungs, each of which is a switch for its golden line. They lie over the ladder.
import ./draft { Rung, top_rung }
import ./harmony
import ./stage { Stage }
import ./workshop

pub view Rungs(stage: Stage) {
  // A rung takes in its label, and stops short of the first kite.
  live left = stage.ladder() - (if stage.is_narrow() { 54.0 } else { 62.0 })
  live right = stage.ladder() + (if stage.is_narrow() { 20.0 } else { 30.0 })

  <g role="group" aria-label="Golden lines">
    for step in 1..=top_rung {
      rung = Rung(step)
      <rect
        class="switch"
        x={@left}
        y={stage.y(F64(step) + 0.5)}
        width={@right - @left}
        height={stage.step()}
        rx="4"
        role="switch"
        tabindex="0"
        aria-label={harmony.note_name(rung)}
        aria-checked={workshop.draft.target.has(rung)}
        on.click={workshop.toggle_line(rung)}
        on.keydown.enter={if not event.repeat { workshop.toggle_line(rung) }}
        on.keydown.space.prevent={if not event.repeat { workshop.toggle_line(rung) }}
      />
    }
  </g>
}
