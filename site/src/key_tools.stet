// The two buttons that change a puzzle's key, on a tab above the dock.
import icons
import ./controls { Tool }
import ./game
import ./hands

pub view KeyTools() {
  <div class="key-tools">
    <Tool
      label="Key down"
      icon={icons.chevron_down}
      disabled={not game.can_shift_key(:down)}
      on.click={hands.shift_key(:down)}
    />
    <small aria-hidden="true">"Key"</small>
    <Tool
      label="Key up"
      icon={icons.chevron_up}
      disabled={not game.can_shift_key(:up)}
      on.click={hands.shift_key(:up)}
    />
  </div>
}
