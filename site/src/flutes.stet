// Makes the sound of flutes in the wind, from oscillators and noise.
import browser
import random

// Frequencies are in hertz. A test puts a fake in place of the real speaker.
pub port Speaker {
  // A browser only starts sound during a click or a key press, so call this from one. It
  // returns false if there's been none that counts, and keys such as Alt and Escape don't.
  wake() -> Bool

  // Holds these notes until the next call. A flute that's already sounding glides to its new note.
  hum(frequencies: [F64])

  // Plucks these notes, one after another.
  pluck(frequencies: [F64])

  // Cuts short all that's been plucked, including notes that are still waiting their turn.
  damp()
}

pub data WebSpeaker {}

var band: Band? = none

pub WebSpeaker is Speaker {
  fn wake(self) -> Bool {
    navigator = window.navigator
    if navigator.supports("userActivation") and not navigator.user_activation.has_been_active {
      return false
    }

    if flutes.band is none and window.supports("AudioContext") { flutes.band = Band() }
    if flutes.band is some(band) and band.context.state != :running { resume(band.context) }
    true
  }

  fn hum(self, frequencies: [F64]) {
    if edit flutes.band is some(band) { band.hum(frequencies) }
  }

  fn pluck(self, frequencies: [F64]) {
    if flutes.band is some(band) {
      for i, frequency in frequencies { band.pluck(frequency, delay: 0.09 * F64(i)) }
    }
  }

  fn damp(self) {
    if edit flutes.band is some(band) { band.damp() }
  }
}

action resume(context: AudioContext) {
  overlap if running

  // If the browser refuses, the next press tries again.
  await context.resume() catch _ { return }
}

// Everything is played into `air`, which adds the echo from the hills. Plucks get there by way
// of `strings`, so that they can be damped together.
type Band {
  context: AudioContext,
  air: GainNode,
  strings: GainNode,
  wind: AudioBufferSourceNode,
  flutes: List<Flute>,
}

type Flute { tone: OscillatorNode, breath: BiquadFilterNode, volume: GainNode, is_sounding: Bool }

fn Band.new() -> Band {
  context = AudioContext()
  air = GainNode(context)
  limiter = DynamicsCompressorNode(context, threshold: -10, ratio: 8)
  echo = ConvolverNode(context, buffer: noise(context, seconds: 2.2, fade: 3.0))
  air.connect(limiter).connect(context.destination)
  air.connect(GainNode(context, gain: 0.45)).connect(echo).connect(limiter)

  wind = AudioBufferSourceNode(
    context,
    buffer: noise(context, seconds: 3.0, fade: 0.0),
    loop_value: true,
  )
  wind.start()
  Band { context, air, strings: new_strings(context, air), wind, flutes: [] }
}

fn new_strings(context: AudioContext, air: GainNode) -> GainNode {
  strings = GainNode(context)
  strings.connect(air)
  strings
}

// Makes white noise, which dies away more quickly the larger `fade` is.
fn noise(context: AudioContext, seconds: F64, fade: F64) -> AudioBuffer {
  length = (context.sample_rate * seconds).to_int_clamped(1, 1_000_000)
  var rng = random.new(length)
  var samples = List<F32>()
  for i in 0..length {
    samples.push(F32((2.0 * rng.float() - 1.0) * (1.0 - F64(i) / F64(length)).pow(fade)))
  }

  buffer = context.create_buffer(1, length, context.sample_rate)
  buffer.copy_to_channel(samples, 0)
  buffer
}

// The strength of each harmonic. A bamboo flute has little above its fundamental.
const harmonics = [0.0, 1.0, 0.24, 0.11, 0.035, 0.015]

// Each flute wavers at its own pace and has its own place from left to right, which helps the ear
// to tell them apart.
fn Band.new_flute(self, number: Int) -> Flute {
  context = @context
  tone = OscillatorNode(context, periodic_wave: PeriodicWave(context, imag: harmonics))
  breath = BiquadFilterNode(context, type: :bandpass, q: 14)
  gusts = GainNode(context)
  volume = GainNode(context, gain: 0)

  tone.connect(gusts)
  @wind.connect(breath).connect(GainNode(context, gain: 2.2)).connect(gusts)
  gusts
    .connect(volume)
    .connect(StereoPannerNode(context, pan: 0.6 * (2.4 * F64(number)).sin()))
    .connect(@air)
  @waver(tone.detune, rate: 4.1 + 0.27 * F64(number), depth: 4.0)
  @waver(gusts.gain, rate: 0.19 + 0.047 * F64(number), depth: 0.25)
  tone.start()
  Flute { tone, breath, volume, is_sounding: false }
}

fn Band.waver(self, setting: AudioParam, rate: F64, depth: F64) {
  wave = OscillatorNode(@context, frequency: rate)
  wave.connect(GainNode(@context, gain: depth)).connect(setting)
  wave.start()
}

fn Band.hum(edit self, frequencies: [F64]) {
  while @flutes.size < frequencies.size { @flutes.push(@new_flute(@flutes.size)) }

  now = @context.current_time
  for i, edit flute in @flutes {
    flute.volume.gain.cancel_scheduled_values(now)
    if frequencies.get(i) is some(frequency) {
      // Two equal waves can cancel each other out, so a flute that doubles a note plays softly.
      doubles = frequencies[..i].count(other => other == frequency)
      flute.play(frequency, strength: 0.25.pow(F64(doubles)), now: now)
    } else {
      flute.rest(now)
    }
  }
}

// A new chord swells, and then sinks to a murmur that's easy to think over.
fn Flute.play(edit self, frequency: F64, strength: F64, now: F64) {
  glide = if @is_sounding { 0.09 } else { 0.001 }
  @tone.frequency.set_target_at_time(frequency, now, glide)
  @breath.frequency.set_target_at_time(frequency, now, glide)

  // High notes are turned down, since they'd be shrill.
  loudness = 0.085 * strength * min(440.0 / frequency, 1.2).sqrt()
  @volume.gain.set_target_at_time(loudness, now, 0.07)
  @volume.gain.set_target_at_time(0.35 * loudness, now + 3.0, 2.0)
  @is_sounding = true
}

fn Flute.rest(edit self, now: F64) {
  @volume.gain.set_target_at_time(0, now, 0.06)
  @is_sounding = false
}

fn Band.pluck(self, frequency: F64, delay: F64) {
  start = @context.current_time + delay
  tone = OscillatorNode(@context, frequency: frequency, type: :triangle)
  volume = GainNode(@context, gain: 0)
  volume.gain.set_target_at_time(0.14, start, 0.003)
  volume.gain.set_target_at_time(0, start + 0.015, 0.16)
  tone.connect(volume).connect(@strings)
  tone.start(start)
  tone.stop(start + 1.5)
}

fn Band.damp(edit self) {
  @strings.gain.set_target_at_time(0, @context.current_time, 0.01)
  @strings = new_strings(@context, @air)
}
