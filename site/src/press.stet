// One press of a mouse's button or a finger, which is a tap until it moves and a drag from then on.
// Play and the workshop follow theirs in the same way.

// A press that moves this many pixels is a drag.
const tap_slop = 10.0

// `down` is the event that began it, and is none once it's over. A browser ends even a drag with a
// click, so `is_tap` lasts until the next press.
pub type Press { down: PointerEvent? = none, pub readonly is_tap: Bool = true }

// `pulled` is how far the pointer is above where it went down.
pub type Movement = ignored | lost | pulled(pixels: F64)

// It's over before it has begun.
pub fn Press.new() -> Press { Press {} }

// Returns none for any button but the main one.
pub fn Press.begun_by(event: PointerEvent) -> Press? {
  if event.button == 0 { Press { down: event } } else { none }
}

pub fn Press.follow(edit self, event: PointerEvent) -> Movement {
  down = @down_for(event) else return :ignored
  if is_release_lost(down, event) { return :lost }

  @is_tap = @is_tap and is_within_a_tap(down, event)
  if @is_tap { :ignored } else { :pulled(down.client_y - event.client_y) }
}

// Returns false if the release isn't this press's. On something that can't be dragged, a press is a
// tap wherever it ends.
pub fn Press.release(edit self, event: PointerEvent, can_drag: Bool = true) -> Bool {
  down = @down_for(event) else return false
  if can_drag and not is_within_a_tap(down, event) { @is_tap = false }
  @down = none
  true
}

// A press that's given up is no tap, even if it never moved.
pub fn Press.give_up(edit self) {
  if @down is not none { self = Press { is_tap: false } }
}

// Returns none if the event is another pointer's.
fn Press.down_for(self, event: PointerEvent) -> PointerEvent? {
  if @down?.id == event.id { @down } else { none }
}

// A context menu can swallow a mouse's release, which then only shows as a loss of pressure.
fn is_release_lost(down: PointerEvent, event: PointerEvent) -> Bool {
  is_mouse = not event.touch and not event.pen
  is_mouse and down.pressure > 0.0 and event.pressure == 0.0
}

fn is_within_a_tap(down: PointerEvent, event: PointerEvent) -> Bool {
  (down.client_y - event.client_y).hypot(down.client_x - event.client_x) < tap_slop
}
