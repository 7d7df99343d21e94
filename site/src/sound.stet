// Decides what should be heard, and keeps the speaker up to date.
import storage
import ./flutes { Speaker }
import ./harmony
import ./rig { Height }
import ./scene

// Nothing can sound until the player has pressed something.
pub var is_awake = false
var is_in_view = Window.is_visible()

live muting = storage.slot("muted", false)
pub live is_muted = @muting.value
pub live is_on = @is_awake and @is_in_view and not @is_muted

// While a chord is being spelled out, these notes sound in place of the kites.
pub var spelled: List<Height>? = none

live heights = if @spelled is some(notes) { notes.map(note => F64(note)) } else { scene.heights }
live frequencies: List<F64> = if @is_on { @heights.map(frequency_of) } else { [] }

fn frequency_of(height: F64) -> F64 { harmony.frequency(height, key: scene.key) }

pub fn wake() {
  if Speaker.wake() { @is_awake = true }
}

pub fn set_muted(is_muted: Bool) {
  @muting.set(is_muted)
  wake()
}

task hum {
  restart on @frequencies

  Speaker.hum(@frequencies)
}

// Asking to hear a chord turns the sound on.
pub fn listen_to(heights: [Height]) {
  set_muted(false)
  spell_out(harmony.notes_of(heights))
}

// Builds a chord up from its lowest note, with a breath before and after it.
action spell_out(notes: List<Height>) {
  restart if running

  for count in 0..=notes.size {
    @spelled = notes[..count]
    await sleep(350ms)
  }

  await sleep(1200ms)
  @spelled = some([])
  await sleep(350ms)
  @spelled = none
}

// Whatever is being spelled out, a player should hear their own move.
task hear_moves {
  restart on scene.rig

  spell_out.stop()
  @spelled = none
}

fn pluck(heights: [Int]) {
  if @is_on {
    Speaker.pluck(heights.map(height => frequency_of(F64(height))))
  }
}

// These are for a move that's refused, and for a knot that's pulled tight.
pub fn thud() { pluck([-11, -12]) }
pub fn twang(from: Height, to: Height) { pluck([from, to]) }

// A solution rings for about a second, which mustn't go on in a key that's been left.
task hear_key {
  restart on scene.key

  Speaker.damp()
}

task celebrate {
  run while scene.is_solved

  // This gives the kites time to arrive.
  await sleep(500ms)
  pluck(scene.target.map(note => note + harmony.octave))
}

task follow_visibility {
  loop {
    await Window.wait_for(["visibilitychange"])
    @is_in_view = Window.is_visible()
  }
}
