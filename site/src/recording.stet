// Renders a whole piece without playing it, and offers it as a file.
import browser
import icons { Icon }
import widgets/toasts

import ./cards { Card, Shift }
import ./music { Tone }
import ./synth
import ./wav

// This long after a bar begins, even its lowest note has died away.
const bar_and_echo_ms = 8000

var percent_done = 0

pub view SaveButton(played: List<Card>, shift: Shift) {
  <button aria-busy={save.running} on.click={save(played, shift)}>
    <Icon name={icons.download}/>
    if save.running { "Recording, {@percent_done}%" } else { "Save as audio" }
  </button>
}

action save(played: List<Card>, shift: Shift) {
  skip if running

  sound = await render(played, shift) catch _ {
    toasts.show("This browser couldn’t record the piece.", kind: :error)
    return
  }

  bytes = wav.encode(sound.get_channel_data(0).list(), sound.get_channel_data(1).list())
  Files.download(Files.from_bytes("cards-in-the-cistern.wav", "audio/wav", bytes))
}

// A browser works on every tone of a recording from its very start, so a whole piece at once is
// slow. This records each bar by itself, and then lays them over each other.
pub fn render(played: List<Card>, shift: Shift) -> AudioBuffer {
  // Each bar of the piece is recorded, once, in order and in the one key.
  claim before render_bar(tones, _) {
    tones == music.shifted_bar(played, render_bar.calls.size, shift)
  }

  claim if succeeds { render_bar.calls.size == music.bar_count(played) }

  bar_count = music.bar_count(played)
  mix = studio((bar_count - 1) * music.bar_ms + bar_and_echo_ms)
  limiter = synth.build_limiter(mix, mix.destination)
  impulse = synth.impulse_for(mix)
  for turn in 0..bar_count {
    @percent_done = 100 * turn / bar_count
    source = mix.create_buffer_source()
    source.buffer = await render_bar(music.shifted_bar(played, turn, shift), impulse)
    source.connect(limiter)
    source.start(F64(turn * music.bar_ms) / 1000.0)
  }

  await mix.start_rendering()
}

fn render_bar(tones: List<Tone>, impulse: AudioBuffer) -> AudioBuffer {
  context = studio(bar_and_echo_ms)
  room = synth.build_room(context, impulse, context.destination)
  for tone in tones { synth.schedule(context, room, tone, 0.0) }

  await context.start_rendering()
}

fn studio(length_ms: Int) -> OfflineAudioContext {
  OfflineAudioContext(2, length_ms * wav.sample_rate / 1000, wav.sample_rate)
}
