// Plays tones through Web Audio, with a cathedral's reverberation.
import browser
import random
import ./voices { Tone }

pub port Speaker {
  // A browser only allows sound after a click or a key press, so this has to be called from one.
  // A finger doesn't count until it lifts.
  wake()
  play(tones: [Tone])
}

pub data WebAudio {}

pub WebAudio is Speaker {
  fn wake(self) { switch_on() }

  fn play(self, tones: [Tone]) {
    for tone in tones { sound(tone) }
  }
}

const hiss_seconds = 2.0

data Rig { context: AudioContext, input: GainNode, hiss: AudioBuffer }

var rig: Rig? = none

fn switch_on() {
  if @rig is some(built) { return resume(built.context) }
  if not window.supports("AudioContext") { return }

  context = AudioContext()
  input = GainNode(context, gain: 0.7)
  limiter = DynamicsCompressorNode(context)
  vault = ConvolverNode(context, buffer: white_noise(context, t => (1.0 - t).powi(3)))
  input.connect(limiter).connect(context.destination)
  input.connect(vault).connect(GainNode(context, gain: 0.5)).connect(limiter)
  @rig = Rig { context, input, hiss: white_noise(context, _ => 1.0) }
}

action resume(context: AudioContext) {
  overlap if running

  // If the browser refuses, the game goes on in silence.
  await context.resume() catch _ { return }
}

fn white_noise(context: AudioContext, envelope: fn(F64) -> F64) -> AudioBuffer {
  length = (context.sample_rate * hiss_seconds).to_int_clamped()
  buffer = AudioBuffer(length: length, sample_rate: context.sample_rate)
  var dice = random.new(1)
  samples =
    List.filled_by(length, i => F32((dice.float() * 2.0 - 1.0) * envelope(F64(i) / F64(length))))
  buffer.copy_to_channel(samples, 0)
  buffer
}

fn sound(tone: Tone) {
  Rig { context, input, hiss } = @rig else return
  if context.state != :running { return }
  start = context.current_time + tone.delay
  volume = GainNode(context, gain: 0)
  volume.gain.set_value_curve_at_time(tone.loudness, start, tone.length)
  volume.connect(input)

  source = source_of(tone, context, hiss, start)
  if tone.throat is some(hz) {
    source
      .connect(BiquadFilterNode(context, type: :bandpass, frequency: hz, q: 1.6))
      .connect(volume)
  } else {
    source.connect(volume)
  }

  source.start(start)
  source.stop(start + tone.length)
}

fn source_of(
  tone: Tone,
  context: AudioContext,
  hiss: AudioBuffer,
  start: F64,
) -> AudioScheduledSourceNode {
  if tone.timbre == :breath { return AudioBufferSourceNode(context, buffer: hiss) }
  oscillator = OscillatorNode(context, type: if tone.timbre == :pure { :sine } else { :sawtooth })
  oscillator.frequency.set_value_curve_at_time(tone.pitch, start, tone.length)
  oscillator
}
