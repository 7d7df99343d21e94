// The keyboard's shortcuts. The same list is shown in the help.
import widgets/shortcuts { Command, Listener }
import ./game
import ./hands
import ./outing
import ./scene
import ./sound
import ./workshop

pub type Order = undo | redo | retie | cancel | hint | target | mute | next | key_up | key_down

const commands: List<Command<Order>> = [
  Command { id: :undo, label: "Undo", keys: "z" },
  Command { id: :redo, label: "Redo", keys: "y" },
  Command { id: :retie, label: "Retie", keys: "r" },
  Command { id: :cancel, label: "Cancel a retie or a drag", keys: "escape" },
  Command { id: :hint, label: "Hint", keys: "h" },
  Command { id: :target, label: "Hear the target", keys: "t" },
  Command { id: :mute, label: "Mute or unmute", keys: "m" },
  Command { id: :next, label: "Next, once it's solved", keys: "n" },
]

// In a free flight, these are left to the browser.
const key_changes: List<Command<Order>> = [
  Command { id: :key_up, label: "Key up, in a puzzle", keys: "up" },
  Command { id: :key_down, label: "Key down, in a puzzle", keys: "down" },
]

pub const listed: List<Command<Order>> = commands + key_changes

// People try these without being told.
const habits: List<Command<Order>> = [
  Command { id: :undo, label: "Undo", keys: "mod+z" },
  Command { id: :redo, label: "Redo", keys: "mod+shift+z" },
]

var listener = Listener()

pub fn press(event: KeyEvent) {
  sound.wake()
  if scene.is_workshop and steps_for(event) is some(steps) {
    event.prevent_default()
    return workshop.move_chosen(steps)
  }

  available = if scene.has_keys { listed } else { commands }
  order = @listener.press(event, available + habits) else return
  has_target = not scene.target.is_empty()
  match order {
    :undo => scene.take_back()
    :redo => scene.redo()
    :retie => scene.toggle_retie()
    :cancel => scene.cancel()
    :hint => if scene.has_goal { game.ask_for_hint() }
    :target => if has_target { sound.listen_to(scene.target) }
    :mute => sound.set_muted(not sound.is_muted)
    :next => if scene.is_solved { outing.go_on() }
    :key_up => hands.shift_key(:up)
    :key_down => hands.shift_key(:down)
  }
}

// How many steps this key moves a kite in the workshop, if it's Up or Down.
pub fn steps_for(event: KeyEvent) -> Int? {
  if event.shift or event.ctrl or event.alt or event.meta { return none }
  match event.key {
    "ArrowUp" => 1
    "ArrowDown" => -1
    else => none
  }
}
