// Plays cues through Web Audio. Nothing here is a recording.
import browser
import random
import ./cues { Cue, Tone, tones }

// This is a port so that a test can hear what the page plays.
pub port Speaker {
  play(cue: Cue)
}

pub data Synthesizer {}

pub Synthesizer is Speaker {
  fn play(self, cue: Cue) { perform(cue) }
}

type Studio { context: AudioContext, input: AudioNode, noise: AudioBuffer }

// A browser allows sound only after a click or a key press, so this is made for the first cue.
var studio: Studio? = none

fn perform(cue: Cue) {
  if @studio is none and window.supports("AudioContext") { @studio = build_studio() }
  ready = @studio else return
  if ready.context.state != :running {
    // After a reload, a rival can play before you've touched the page. Their notes would pile up,
    // and all sound together at your first click.
    if is_untouched() { return }
    wake(ready.context)
  }

  for tone in tones(cue) { sound(ready, tone) }
}

fn is_untouched() -> Bool {
  window.supports("UserActivation") and not window.navigator.user_activation.has_been_active
}

// The sound is heard both dry and through a small room, and a compressor keeps chords from
// clipping.
fn build_studio() -> Studio {
  context = AudioContext()
  input = GainNode(context, gain: 0.6)
  limiter = DynamicsCompressorNode(context, threshold: -10)
  room = ConvolverNode(context, buffer: noise(context, fade: 7.0))
  input.connect(limiter)
  input.connect(room).connect(GainNode(context, gain: 0.3)).connect(limiter)
  limiter.connect(context.destination)
  Studio { context, input, noise: noise(context, fade: 0.0) }
}

// A phone suspends the sound when it's locked. If it won't resume, the next cue tries again.
action wake(context: AudioContext) {
  overlap if running

  await context.resume() catch _ { return }
}

// A second of white noise. When it fades, it's a fair likeness of a room's echo.
fn noise(context: AudioContext, fade: F64) -> AudioBuffer {
  length = context.sample_rate.to_int_clamped(1, 384_000)
  buffer = context.create_buffer(2, length, context.sample_rate)
  for channel in 0..2 {
    var rng = random.new(channel)
    samples = List.filled_by(length, i => {
      F32((2.0 * rng.float() - 1.0) * (-fade * F64(i) / F64(length)).exp())
    })

    buffer.copy_to_channel(samples, channel)
  }

  buffer
}

fn sound(ready: Studio, tone: Tone) {
  start = ready.context.current_time + 0.01 + tone.delay
  envelope = GainNode(ready.context, gain: 0)
  envelope.gain.set_value_at_time(0, start)
  envelope.gain.linear_ramp_to_value_at_time(tone.loudness, start + tone.attack)
  envelope.gain.exponential_ramp_to_value_at_time(0.0005, start + tone.length)
  source = match tone.wave {
    :noise => hiss(ready, tone, start)
    :sine => oscillate(ready.context, :sine, tone, start)
    :triangle => oscillate(ready.context, :triangle, tone, start)
    :sawtooth => oscillate(ready.context, :sawtooth, tone, start)
  }

  source.connect(envelope).connect(ready.input)
}

fn hiss(ready: Studio, tone: Tone, start: F64) -> AudioNode {
  source = AudioBufferSourceNode(ready.context, buffer: ready.noise)
  band = BiquadFilterNode(ready.context, type: :bandpass)
  glide(band.frequency, tone, start)
  run_for(source, tone, start)
  source.connect(band)
}

fn oscillate(context: AudioContext, shape: OscillatorType, tone: Tone, start: F64) -> AudioNode {
  oscillator = OscillatorNode(context, type: shape)
  glide(oscillator.frequency, tone, start)
  run_for(oscillator, tone, start)
  if tone.wobble > 0.0 {
    vibrato = OscillatorNode(context, frequency: 11)
    vibrato.connect(GainNode(context, gain: tone.wobble)).connect(oscillator.detune)
    run_for(vibrato, tone, start)
  }

  oscillator
}

fn glide(frequency: AudioParam, tone: Tone, start: F64) {
  frequency.set_value_at_time(tone.hertz, start)
  frequency.exponential_ramp_to_value_at_time(tone.hertz * tone.glide, start + tone.length)
}

fn run_for(source: AudioScheduledSourceNode, tone: Tone, start: F64) {
  source.start(start)
  source.stop(start + tone.length)
}
