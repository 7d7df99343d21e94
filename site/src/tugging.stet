// Turns what's done to a kite in the workshop into edits. It can be picked, or moved by whole
// steps.
import ./draft { top_rung }
import ./hands
import ./sound
import ./workshop

// The press that began the drag. It only counts while the workshop still has that drag.
var press: PointerEvent? = none
var has_left_the_press = false

pub fn grab(kite: Int, event: PointerEvent) {
  if event.button != 0 or workshop.is_dragging or workshop.mode != :idle { return }

  @press = event
  @has_left_the_press = false
  workshop.begin_drag(kite)
}

pub fn drag(event: PointerEvent, pixels_per_step: F64) {
  first = @press else return
  if event.id != first.id { return }
  if hands.is_release_lost(first, event) { return workshop.drop() }
  if not @has_left_the_press and hands.is_within_a_tap(first, event) { return }

  @has_left_the_press = true
  steps = (first.client_y - event.client_y) / pixels_per_step
  workshop.drag_to(steps.round().to_int_clamped(-top_rung, top_rung))
}

pub fn release(event: PointerEvent) {
  if @press?.id == event.id { workshop.end_drag() }
}

pub fn pick(kite: Int) {
  mode = copy workshop.mode
  if workshop.pick(kite) and mode is :choosing_parent(head) {
    sound.twang(workshop.draft.rig.heights[head], workshop.draft.rig.heights[kite])
  } else if workshop.objection is not none {
    sound.thud()
  }
}

// How many steps this key moves a kite, if it's Up or Down.
pub fn steps_for(event: KeyEvent) -> Int? {
  if event.shift or event.ctrl or event.alt or event.meta { return none }
  match event.key {
    "ArrowUp" => 1
    "ArrowDown" => -1
    else => none
  }
}
