import json { Json }
import storage

import ./waking

data Preferences { shows_hints: Bool = true, is_muted: Bool = false }
Preferences is Json

live saved = storage.slot("preferences", Preferences {})

pub live shows_hints = @saved.value.shows_hints
pub live is_muted = @saved.value.is_muted

pub action toggle_hints() {
  queue if running

  await waking.catch_up()
  @saved.change(it => it.shows_hints = not it.shows_hints)
}

pub action toggle_mute() {
  queue if running

  await waking.catch_up()
  @saved.change(it => it.is_muted = not it.is_muted)
}
