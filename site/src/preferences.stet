import json { Json }
import storage

data Preferences { shows_hints: Bool = true }
Preferences is Json

live saved = storage.slot("preferences", Preferences {})

pub live shows_hints = @saved.value.shows_hints

pub fn toggle_hints() { @saved.change(it => it.shows_hints = not it.shows_hints) }
