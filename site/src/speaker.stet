// Where the page's sound goes. It's a port so that a test can hear what's played.
import browser

import ./music { Tone }
import ./preferences
import ./synth

// A tone is scheduled this far ahead, so that its start isn't already past.
const lead_seconds = 0.03

// A fade takes the volume down to about a third in each of these times.
const hush_fade_seconds = 0.06
const silence_fade_seconds = 0.025

// What has faded is unplugged after this long, when even a hush is down to about a thousandth. It
// has to be under half a second. By then a silence must be complete, and a bar that was cut short
// must cost the browser no more work.
const time_to_unplug = 400ms

pub port Speaker {
  // A browser allows sound only after a press, so the page calls this on each one. Until then
  // tones are dropped, since otherwise they'd wait and all sound at once.
  wake()

  // Starts these tones now.
  play(tones: [Tone])

  // Fades out every tone that has been started, and leaves only the room's own echo.
  hush()

  // Fades out everything that has been started, and its echo too.
  silence()
}

pub fn sound(tones: [Tone]) {
  claim before Speaker.play(sent) { sent == tones and not preferences.is_muted }
  claim if not old preferences.is_muted { Speaker.play.calls.size == 1 }

  if not preferences.is_muted { Speaker.play(tones) }
}

// The switch is shared, so it may have been turned off in another tab.
task silence_when_muted {
  run while preferences.is_muted

  Speaker.silence()
}

pub data WebAudio {}

pub WebAudio is Speaker {
  fn wake(self) { wake_rig() }

  fn play(self, tones: [Tone]) {
    claim before play_on_rig(sent) { sent == tones }
    claim play_on_rig.calls.size == 1

    play_on_rig(tones)
  }

  fn hush(self) { hush_rig() }
  fn silence(self) { silence_rig() }
}

// Tones go through the fader, the room, the outlet and then the output. `hush` fades the fader out
// and replaces it. `silence` does that to the outlet and all that feeds it, since a room can't be
// emptied of its echo.
data Rig {
  context: AudioContext,
  impulse: AudioBuffer,
  fader: GainNode,
  room: AudioNode,
  outlet: GainNode,
  output: AudioNode,
}

var rig: Rig? = none

fn wake_rig() {
  if @rig is none and window.supports("AudioContext") {
    context = AudioContext()
    @rig = build_rig(context, synth.impulse_for(context), fader_into(context, context.destination))
  }

  if @rig is some(rig) and rig.context.state != :running { resume(rig.context) }
}

fn build_rig(context: AudioContext, impulse: AudioBuffer, output: AudioNode) -> Rig {
  outlet = fader_into(context, output)
  room = synth.build_room(context, impulse, synth.build_limiter(context, outlet))
  Rig { context, impulse, fader: fader_into(context, room), room, outlet, output }
}

action resume(context: AudioContext) {
  overlap if running

  // If the browser refuses, the next press asks again.
  await context.resume() catch _ {}
}

fn fader_into(context: AudioContext, next: AudioNode) -> GainNode {
  fader = GainNode(context)
  fader.connect(next)
  fader
}

fn play_on_rig(tones: [Tone]) {
  // Once a press has woken the rig, each tone is scheduled, once.
  claim before synth.schedule(_, _, tone, _) { tones.get(synth.schedule.calls.size) == tone }
  claim if old @rig is not none { synth.schedule.calls.size == tones.size }

  drop_waiting_tones()
  current = @rig else return
  origin = current.context.current_time + lead_seconds
  for tone in tones { synth.schedule(current.context, current.fader, tone, origin) }
}

// While the browser holds the sound back, the rig's clock stands still, and every tone would wait
// for the same instant. So only the newest are kept, which may be those of the press that wakes it.
fn drop_waiting_tones() {
  if edit @rig is some(rig) and rig.context.state != :running {
    rig.fader.disconnect()
    rig.fader = fader_into(rig.context, rig.room)
  }
}

fn hush_rig() {
  if edit @rig is some(rig) {
    fade_and_unplug(rig.context, rig.fader, hush_fade_seconds)
    rig.fader = fader_into(rig.context, rig.room)
  }
}

fn silence_rig() {
  current = @rig else return
  fade_and_unplug(current.context, current.outlet, silence_fade_seconds)
  @rig = build_rig(current.context, current.impulse, current.output)
}

// The browser works on every tone that leads to the output, however far it's been turned down.
action fade_and_unplug(context: AudioContext, fader: GainNode, fade_seconds: F64) {
  overlap if running

  // While the clock stands still, a fade would wait, and be heard when the sound resumes.
  if context.state == :running {
    fader.gain.set_target_at_time(0, context.current_time, fade_seconds)
    await sleep(time_to_unplug)
  }

  fader.disconnect()
}
