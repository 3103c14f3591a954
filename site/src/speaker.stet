// Where the page's sound goes. It's a port so that a test can hear what's played.
import browser

import ./music { Tone }
import ./preferences
import ./synth

pub port Speaker {
  // A browser allows sound only after a press, so the page calls this on each one. Until then
  // tones are dropped, since otherwise they'd wait and all sound at once.
  wake()

  // Starts these tones now.
  play(tones: [Tone])

  // Fades out every tone that has been started, and leaves only the room's own echo.
  hush()
}

pub fn sound(tones: [Tone]) {
  claim before Speaker.play(sent) { sent == tones and not preferences.is_muted }
  claim if not old preferences.is_muted { Speaker.play.calls.size == 1 }

  if not preferences.is_muted { Speaker.play(tones) }
}

// The switch is shared, so it may have been turned off in another tab.
task hush_when_muted {
  run while preferences.is_muted

  Speaker.hush()
}

pub data WebAudio {}

pub WebAudio is Speaker {
  fn wake(self) { wake_rig() }

  fn play(self, tones: [Tone]) {
    claim before play_on_rig(sent) { sent == tones }
    claim play_on_rig.calls.size == 1

    play_on_rig(tones)
  }

  fn hush(self) { hush_rig() }
}

// Tones go through the fader, which `hush` turns down and replaces.
data Rig { context: AudioContext, room: AudioNode, fader: GainNode }

var rig: Rig? = none

fn wake_rig() {
  if @rig is none and window.supports("AudioContext") {
    context = AudioContext()
    room = synth.build_room(context, synth.impulse_for(context), synth.build_limiter(context))
    @rig = Rig { context, room, fader: fader_into(context, room) }
  }

  if @rig is some(rig) and rig.context.state != :running { resume(rig.context) }
}

action resume(context: AudioContext) {
  overlap if running

  // If the browser refuses, the next press asks again.
  await context.resume() catch _ {}
}

fn fader_into(context: AudioContext, room: AudioNode) -> GainNode {
  fader = GainNode(context)
  fader.connect(room)
  fader
}

fn play_on_rig(tones: [Tone]) {
  // Once a press has woken the rig, each tone is scheduled, once.
  claim before synth.schedule(_, _, tone, _) { tones.get(synth.schedule.calls.size) == tone }
  claim if old @rig is not none { synth.schedule.calls.size == tones.size }

  drop_waiting_tones()
  current = @rig else return
  origin = current.context.current_time + 0.03
  for tone in tones { synth.schedule(current.context, current.fader, tone, origin) }
}

// While the browser holds the sound back, the rig's clock stands still, and every tone would wait
// for the same instant. So only the newest are kept, which may be those of the press that wakes it.
fn drop_waiting_tones() {
  if edit @rig is some(rig) and rig.context.state != :running {
    rig.fader.disconnect()
    rig.fader = fader_into(rig.context, rig.room)
  }
}

fn hush_rig() {
  if edit @rig is some(rig) {
    rig.fader.gain.set_target_at_time(0, rig.context.current_time, 0.06)
    rig.fader = fader_into(rig.context, rig.room)
  }
}
