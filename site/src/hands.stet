// Turns what the player does to a kite into moves. They can tap it, or drag it across its parent.
import ./fold
import ./game
import ./press { Press }
import ./pull { asks_for_swing }
import ./rig { Rig }
import ./sound
import ./transposition { Shift }

// `rig` is the sky as it was at the press. `is_asking` says whether letting go now would ask for
// the swing.
data Grip { kite: Int, rig: Rig, folded: F64 = 0.0, is_asking: Bool = false }

var press = Press()
var grip: Grip? = none
var pointed_at: Int? = none

// A key can change the sky in the middle of a drag, and the grip then counts for nothing.
live held = if @grip is some(grip) and grip.rig == game.flight.rig and can_swing(grip.kite) {
  @grip
} else {
  none
}

live is_holding = @held is not none

// The kite whose swing is being previewed.
pub live aimed_at = if (@held?.kite else @pointed_at) is some(kite) and can_swing(kite) {
  some(kite)
} else {
  none
}

// The kites' heights as they're seen and heard.
pub live heights = if @held is some(grip) {
  fold.heights(grip.rig, grip.kite, grip.folded)
} else {
  game.rig.heights.map(height => F64(height))
}

// Whether picking this kite asks for its swing, which may yet be refused.
pub fn can_swing(kite: Int) -> Bool {
  game.mode == :idle and game.can_move and game.flight.rig.ties.has_parent(kite)
}

pub fn point_at(kite: Int) { @pointed_at = kite }

pub fn leave(kite: Int) {
  if @pointed_at == kite { @pointed_at = none }
}

pub fn grab(kite: Int, event: PointerEvent) {
  if @is_holding { return }

  @press = Press.begun_by(event) else return
  @grip = Grip { kite, rig: game.flight.rig }
}

pub fn drag(event: PointerEvent, pixels_per_step: F64) {
  last = copy @held else return
  match @press.follow(event) {
    :ignored => {}
    :lost => drop()
    :pulled(pixels) => @grip = Grip {
      ..last,
      folded: fold.amount_for(last.rig, last.kite, pixels / pixels_per_step),
      is_asking: asks_for_swing(last.rig, last.kite, pixels, pixels_per_step),
    }
  }
}

pub fn release(event: PointerEvent) {
  last = copy @grip else return

  // A grip that counts for nothing isn't followed, but that doesn't make its drag a tap.
  if not @press.release(event, can_drag: can_swing(last.kite)) { return }
  if @is_holding and last.is_asking { pick_and_look_away(last.kite) }
  @grip = none
}

// Lets go without swinging.
fn let_go() {
  @press.give_up()
  @grip = none
}

pub fn drop() {
  let_go()
  @pointed_at = none
}

// A change of key ends a drag. A kite that's pointed at keeps its preview, in the new key.
pub fn shift_key(shift: Shift) {
  if not game.can_shift_key(shift) { return }

  let_go()
  game.shift_key(shift)
}

pub fn click(kite: Int, event: PointerEvent) {
  // A screen reader's click has no count, and no press before it.
  if @press.is_tap or event.click_count == 0 { pick_and_look_away(kite) }
}

// The preview of a refused swing stays, to show what went wrong.
fn pick_and_look_away(kite: Int) {
  pick(kite)
  @pointed_at = if game.refusal is not none { some(kite) } else { none }
}

pub fn pick(kite: Int) {
  sound.wake()
  had_spare = game.flight.has_spare()
  game.pick(kite)

  rig = game.flight.rig
  if game.refusal is not none {
    sound.thud()
  } else if had_spare and game.flight.moves.last() is some(:retie(head, parent)) {
    sound.twang(rig.heights[head], rig.heights[parent])
  }
}
