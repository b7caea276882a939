// Makes the page's sound with Web Audio: struck tones that mellow as they fade, in a small room.
import browser
import random
import ./clocks { Reading }
import ./speaker { Instrument, Speaker, Tone }

// `harmonics` begins with the wave's constant part. A tone decays toward `sustain` of its volume.
data Patch { harmonics: List<F64>, volume: F64, decay_seconds: F64, sustain: F64 }

table patch_for(instrument: Instrument) -> Patch {
  :lead  => Patch { harmonics: [0.0, 1.0, 0.5, 0.16, 0.2, 0.05, 0.07], volume: 0.34, decay_seconds: 0.4, sustain: 0.25 }
  :chord => Patch { harmonics: [0.0, 1.0, 0.25, 0.15, 0.04], volume: 0.075, decay_seconds: 0.25, sustain: 0.2 }
  :bass  => Patch { harmonics: [0.0, 1.0, 0.6, 0.25, 0.1], volume: 0.2, decay_seconds: 0.5, sustain: 0.3 }
}

const attack_seconds = 0.008
const release_seconds = 0.06

// Tones go into `bus`, which a hush replaces, and from there to `room`. Each instrument has one of
// `waves`, which are slow to make.
data Rig { context: AudioContext, room: GainNode, bus: GainNode, waves: List<PeriodicWave> }

// A browser allows sound only after a click or a key press, so this is made when it's first needed.
var rig: Rig? = none

// What's being added to the tones' times, to put them on the audio clock. It's none while there's
// no beat to keep.
var clock_offset: Int? = none

pub data Synth {}

pub Synth is Speaker {
  fn warm_up(self) { set_up_rig() }
  fn play(self, tone: Tone, at_micros: Int) { start_tone(tone, at_micros) }
  fn hush(self) { fade_out() }
}

fn set_up_rig() {
  if @rig is none and window.supports("AudioContext") { @rig = build_rig() }
}

fn start_tone(tone: Tone, at_micros: Int) {
  has_no_beat = @clock_offset is none and at_micros <= Clock.monotonic_micros()
  set_up_rig()
  ready = @rig else return
  context = ready.context
  if context.state != :running {
    wake(context)

    // Sound that has been suspended has lost the beat already.
    if context.current_time > 0.0 { @clock_offset = none }
  }

  // A note that's being tried out doesn't wait.
  schedule(
    ready,
    tone,
    if has_no_beat { context.current_time } else { audio_time(context, at_micros) },
  )
}

fn fade_out() {
  @clock_offset = none
  ready = @rig else return
  ready.bus.gain.set_target_at_time(0.0, ready.context.current_time, release_seconds / 2.0)
  @rig = Rig { ..ready, bus: bus_into(ready.context, ready.room) }
}

// A phone suspends a page's sound for a call, and doesn't always bring it back.
action wake(context: AudioContext) {
  overlap if running

  await context.resume() catch error { Log.line("the sound couldn't be started: {error}") }
}

fn audio_time(context: AudioContext, micros: Int) -> F64 {
  reading = Reading {
    page: Clock.monotonic_micros(),
    audio: in_micros(context.current_time),
    buffer: if context.supports("baseLatency") { in_micros(context.base_latency) } else { 0 },
  }

  offset = clocks.offset_at(reading, @clock_offset)
  @clock_offset = offset
  max(F64(micros + offset) / 1e6, context.current_time)
}

fn in_micros(seconds: F64) -> Int {
  (seconds * 1e6).round().to_int() else panic("that's no time")
}

fn schedule(ready: Rig, tone: Tone, start: F64) {
  patch = patch_for(tone.instrument)
  end = start + tone.length.float_seconds()
  hertz = frequency_of(tone.pitch)
  wave = ready.waves[Int(tone.instrument)]
  oscillator = OscillatorNode(ready.context, frequency: hertz, periodic_wave: wave)

  filter = BiquadFilterNode(ready.context, type: :lowpass, frequency: min(hertz * 8.0, 12_000.0))
  filter.frequency.set_target_at_time(hertz * 2.5, start, patch.decay_seconds)

  envelope = GainNode(ready.context, gain: 0.0)
  envelope.gain.set_value_at_time(0.0, start)
  envelope.gain.linear_ramp_to_value_at_time(patch.volume, start + attack_seconds)
  envelope.gain.set_target_at_time(
    patch.volume * patch.sustain,
    start + attack_seconds,
    patch.decay_seconds,
  )
  envelope.gain.set_target_at_time(0.0, end, release_seconds)

  oscillator.connect(filter)
  filter.connect(envelope)
  envelope.connect(ready.bus)
  oscillator.start(start)
  oscillator.stop(end + release_seconds * 8.0)
}

fn frequency_of(pitch: Int) -> F64 { 440.0 * 2.0.pow(F64(pitch - 69) / 12.0) }

expect [57, 60, 69].map(pitch => frequency_of(pitch).to_fixed(2)) == ["220.00", "261.63", "440.00"]

fn build_rig() -> Rig {
  context = AudioContext()
  room = GainNode(context)
  reverb = ConvolverNode(context, buffer: echoes(context))
  reverb_level = GainNode(context, gain: 0.3)
  limiter = DynamicsCompressorNode(context, threshold: -8.0, knee: 6.0, ratio: 8.0)
  room.connect(limiter)
  room.connect(reverb)
  reverb.connect(reverb_level)
  reverb_level.connect(limiter)
  limiter.connect(context.destination)
  waves = Instrument.all.map(it => PeriodicWave(context, imag: patch_for(it).harmonics))
  Rig { context, room, bus: bus_into(context, room), waves }
}

fn bus_into(context: AudioContext, room: GainNode) -> GainNode {
  bus = GainNode(context)
  bus.connect(room)
  bus
}

// What a room does to a click: noise that dies away, and is different in each ear.
fn echoes(context: AudioContext) -> AudioBuffer {
  length = (context.sample_rate * 1.4).to_int_clamped(1, 1_000_000)
  buffer = context.create_buffer(2, length, context.sample_rate)
  var noise = random.new(1)
  for ear in 0..2 {
    samples =
      List.filled_by(length, i => F32((noise.float() - 0.5) * (-6.0 * F64(i) / F64(length)).exp()))
    buffer.copy_to_channel(samples, ear)
  }

  buffer
}
