// Turns what the player does to a kite into moves. They can tap it, or drag it across its parent.
import ./fold
import ./game
import ./pull { asks_for_swing }
import ./rig { Rig }
import ./sound
import ./transposition { Shift }
import ./workshop

// A press that moves further than this many pixels is a drag.
const tap_slop = 10.0

// `rig` is the sky as it was at the press. `folded` is none until the press becomes a drag.
// `is_asking` says whether letting go now would ask for the swing.
data Grip { kite: Int, press: PointerEvent, rig: Rig, folded: F64? = none, is_asking: Bool = false }

var grip: Grip? = none
var pointed_at: Int? = none

// A browser ends a drag with a click, which mustn't be taken for a tap.
var was_dragged = false

// A key can change the sky in the middle of a drag, and the grip then counts for nothing.
live held = if @grip is some(grip) and grip.rig == game.flight.rig and can_swing(grip.kite) {
  @grip
} else {
  none
}

pub live is_holding = @held is not none

// The kite whose swing is being previewed.
pub live aimed_at = if (@held?.kite else @pointed_at) is some(kite) and can_swing(kite) {
  some(kite)
} else {
  none
}

// The kites' heights as they're seen and heard.
pub live heights = if @held is some(grip) {
  fold.heights(grip.rig, grip.kite, grip.folded else 0.0)
} else {
  game.rig.heights.map(height => F64(height))
}

// Whether picking this kite asks for its swing, which may yet be refused.
pub fn can_swing(kite: Int) -> Bool {
  not workshop.is_open
    and game.mode == :idle
    and game.can_move
    and game.flight.rig.ties.has_parent(kite)
}

pub fn point_at(kite: Int) { @pointed_at = kite }

pub fn leave(kite: Int) {
  if @pointed_at == kite { @pointed_at = none }
}

pub fn press(kite: Int, event: PointerEvent) {
  if event.button != 0 or @is_holding { return }

  @was_dragged = false
  @grip = Grip { kite, press: event, rig: game.flight.rig }
}

pub fn drag(event: PointerEvent, pixels_per_step: F64) {
  last = @held else return
  if event.id != last.press.id { return }
  if is_release_lost(last.press, event) { return drop() }
  if last.folded is none and is_within_a_tap(last.press, event) { return }

  pulled = last.press.client_y - event.client_y
  @was_dragged = true
  @grip = Grip {
    ..last,
    folded: fold.amount_for(last.rig, last.kite, pulled / pixels_per_step),
    is_asking: asks_for_swing(last.rig, last.kite, pulled, pixels_per_step),
  }
}

// A context menu can swallow a mouse's release, which then only shows as a loss of pressure.
pub fn is_release_lost(press: PointerEvent, event: PointerEvent) -> Bool {
  is_mouse = not event.touch and not event.pen
  is_mouse and press.pressure > 0.0 and event.pressure == 0.0
}

pub fn is_within_a_tap(press: PointerEvent, event: PointerEvent) -> Bool {
  (press.client_y - event.client_y).hypot(press.client_x - event.client_x) < tap_slop
}

pub fn release(event: PointerEvent) {
  last = copy @grip else return
  if event.id != last.press.id { return }

  // A grip that counts for nothing isn't followed, but that doesn't make its drag a tap.
  if can_swing(last.kite) and not is_within_a_tap(last.press, event) { @was_dragged = true }
  if @is_holding and last.is_asking { pick_and_look_away(last.kite) }
  @grip = none
}

// Lets go without swinging.
fn let_go() {
  if @grip is not none { @was_dragged = true }
  @grip = none
}

pub fn drop() {
  let_go()
  @pointed_at = none
}

// A change of key ends a drag. A kite that's pointed at keeps its preview, in the new key.
pub fn shift_key(shift: Shift) {
  if not game.can_shift_key(shift) { return }

  let_go()
  game.shift_key(shift)
}

// The kites that were being pointed at have gone, without a word to say that the pointer left them.
task look_away {
  run while workshop.is_open

  drop()
}

pub fn click(kite: Int, event: PointerEvent) {
  // A screen reader's click has no count, and no press before it.
  if not @was_dragged or event.click_count == 0 { pick_and_look_away(kite) }
}

// The preview of a refused swing stays, to show what went wrong.
fn pick_and_look_away(kite: Int) {
  pick(kite)
  @pointed_at = if game.refusal is not none { some(kite) } else { none }
}

pub fn pick(kite: Int) {
  sound.wake()
  had_spare = game.flight.has_spare()
  game.pick(kite)

  rig = game.flight.rig
  if game.refusal is not none {
    sound.thud()
  } else if had_spare and game.flight.moves.last() is some(:retie(head, parent)) {
    sound.twang(rig.heights[head], rig.heights[parent])
  }
}
