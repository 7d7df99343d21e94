// The dialog that explains the game.
import widgets/shortcuts
import ./controls { Panel }
import ./keys

pub view Help(on.close) {
  <Panel title="How to play" on.close={on.close()}>
    <div class="help">
      <div>
        <p>
          "Each kite hums the note of its height, and each rung of the ladder is one semitone. "
          "Put a kite on every golden line, and none anywhere else, in as few swings as you can. "
          "The game can be played with a screen reader."
        </p>
        <h3>"Swing"</h3>
        <p>
          "Tap a kite, or drag it across its parent, which is the kite that it's tied to. It lands "
          "just as far away on the other side, and every kite beyond it flips too. Point at a kite, "
          "or start to drag it, to see where they'd land. A swing that would ground any kite is refused."
        </p>
        <h3>"Retie"</h3>
        <p>
          "Once in each puzzle, you may tie a branch to another kite. That moves nothing and isn't "
          "counted as a swing, but it gives the branch a new kite to swing across."
        </p>
        <h3>"Stars"</h3>
        <p>
          "Par is the fewest swings possible, and earns three stars. Up to two more earn two. Only "
          "the notes matter, so any kite may hum any of them, and several may share one."
        </p>
        <h3>"Another key"</h3>
        <p>
          "To sing or play along, press Key up or Key down, or the Up and Down keys. Each moves the "
          "whole puzzle by a semitone, up to six either way. The ground goes too, so the same swings "
          "solve it, for the same stars."
        </p>
        <h3>"Workshop"</h3>
        <p>
          "Tie your own puzzle in the workshop, which is in Puzzles. Pick a kite to choose it, and "
          "move it by dragging, or with Up and Down. Add, Remove and Retie change the string. Press "
          "rungs to set the target, or pick one from Ideas. Once there's a par, play it or copy its link."
        </p>
      </div>
      <div class="keys">
        <h3>"Keys"</h3>
        <p>"Tab goes from kite to kite, and Enter picks one."</p>
        <shortcuts.Sheet commands={keys.listed}/>
      </div>
    </div>
  </Panel>
}
