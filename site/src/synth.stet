// The instrument: glassy tones made of sine waves, in a room that sounds like a stone tank.
import browser
import math { tau }

import ./music { Tone, Voice }

// Each of a voice's partials is a multiple of its pitch, and a share of its volume.
table timbre(voice: Voice) -> [(F64, F64)] {
  :strike => [(1.0, 0.2), (2.0, 0.08), (3.0, 0.035), (4.01, 0.02), (6.03, 0.006)]
  :answer => [(1.0, 0.1), (2.0, 0.035), (3.0, 0.012)]
  :hum    => [(1.0, 0.035), (2.003, 0.012)]
  :glint  => [(1.0, 0.035), (2.0, 0.004)]
}

const reverb_seconds = 4.0
const silence = 0.0001

// Builds the last stage, which keeps a full chord from clipping. It returns the node to play into.
pub fn build_limiter(context: BaseAudioContext, output: AudioNode) -> AudioNode {
  limiter = DynamicsCompressorNode(context, threshold: -12, ratio: 8)
  limiter.connect(output)
  limiter
}

// Builds the room, and returns the node to play into.
pub fn build_room(context: BaseAudioContext, impulse: AudioBuffer, output: AudioNode) -> AudioNode {
  input = GainNode(context, gain: 1.4)
  input.connect(output)

  // The echo is worked out once, and reaches the right ear a moment after the left.
  ears = context.create_channel_merger(2)
  echo = input
    .connect(
      ConvolverNode(context, buffer: impulse, channel_count: 1, channel_count_mode: :explicit)
    )
    .connect(BiquadFilterNode(context, type: :lowpass, frequency: 2600))
  echo.connect(ears, 0, 0)
  echo.connect(DelayNode(context, delay_time: 0.023)).connect(ears, 0, 1)
  ears.connect(output)
  input
}

// The room's answer to one clap, which is noise that dies away.
pub fn impulse_for(context: BaseAudioContext) -> AudioBuffer {
  length = (context.sample_rate * reverb_seconds).to_int_clamped(1, 2_000_000)
  var samples = List<F32>(), noise = 1
  for i in 0..length {
    noise = noise * 48_271 % 2_147_483_647
    samples.push(F32((F64(noise) / 1_073_741_824.0 - 1.0) * (-5.5 * F64(i) / F64(length)).exp()))
  }

  buffer = context.create_buffer(1, length, context.sample_rate)
  buffer.copy_to_channel(samples, 0)
  buffer
}

// Schedules a tone, counting its start from `origin` on the context's clock.
pub fn schedule(context: BaseAudioContext, output: AudioNode, tone: Tone, origin: F64) {
  start = origin + F64(tone.start_ms) / 1000.0

  // A note comes from its own side of the dial.
  panner = StereoPannerNode(context, pan: 0.55 * (F64(tone.height) * tau / 12.0).sin())
  panner.connect(output)
  for (multiple, share) in timbre(tone.voice) {
    // The higher partials of something that's struck die first.
    end = start
      + F64(tone.length_ms) / 1000.0 / if tone.voice == :hum { 1.0 } else { multiple.sqrt() }
    volume = GainNode(context, gain: 0)
    shape_volume(volume.gain, tone.voice, share * F64(tone.loudness) / 100.0, start, end)
    wave = OscillatorNode(context, frequency: tone.hertz() * multiple)
    wave.connect(volume).connect(panner)
    wave.start(start)
    wave.stop(end)
  }
}

fn shape_volume(gain: AudioParam, voice: Voice, peak: F64, start: F64, end: F64) {
  gain.set_value_at_time(0, start)
  if voice == :hum {
    gain.linear_ramp_to_value_at_time(peak, start + 0.6)
    gain.linear_ramp_to_value_at_time(peak * 0.8, end - 0.6)
    gain.linear_ramp_to_value_at_time(0, end)
  } else {
    gain.linear_ramp_to_value_at_time(peak, start + if voice == :answer { 0.03 } else { 0.006 })
    gain.exponential_ramp_to_value_at_time(silence, end)
  }
}
