// Turns what's done to a kite in the workshop into edits. It can be picked, or moved by whole
// steps.
import ./draft { top_rung }
import ./press { Press }
import ./sound
import ./workshop

// It only counts while the workshop still has the drag that it began.
var press = Press()

pub fn grab(kite: Int, event: PointerEvent) {
  if workshop.is_dragging or workshop.mode != :idle { return }

  @press = Press.begun_by(event) else return
  workshop.begin_drag(kite)
}

pub fn drag(event: PointerEvent, pixels_per_step: F64) {
  if not workshop.is_dragging { return }

  match @press.follow(event) {
    :ignored => {}
    :lost => workshop.drop()
    :pulled(pixels) =>
      workshop.drag_to((pixels / pixels_per_step).round().to_int_clamped(-top_rung, top_rung))
  }
}

pub fn release(event: PointerEvent) {
  if @press.release(event) { workshop.end_drag() }
}

pub fn pick(kite: Int) {
  mode = copy workshop.mode
  if workshop.pick(kite) and mode is :choosing_parent(head) {
    sound.twang(workshop.draft.rig.heights[head], workshop.draft.rig.heights[kite])
  } else if workshop.objection is not none {
    sound.thud()
  }
}
