// The one match that the browser keeps, as this tab knows it.
import json
import storage

import ./contest { Contest }
import ./notation

pub const slot_key = "match"

// The slot writes the match, and tells the player if that fails. But it then stops following other
// tabs, so the reading is done here.
live slot = storage.slot(slot_key, "")

// The stored text that this tab last took up or wrote.
var last_known = Storage.get(:local, slot_key)

pub var match_at_opening: Contest? = read(@last_known)

// Whether this tab has played on since, with moves that the browser refused.
pub var has_refused_moves = false

pub fn has_changed_outside() -> Bool { Storage.get(:local, slot_key) != @last_known }

// Gives the match that's saved now, if it can be read. That takes the place of any refused moves.
pub fn take_up() -> Contest? {
  @last_known = Storage.get(:local, slot_key)
  saved = try read(@last_known)
  @has_refused_moves = false
  saved
}

// Returns false if another tab has saved a match that this one hasn't taken up. A save that the
// browser refuses doesn't stop the match, which goes on in this tab.
pub fn write(next: Contest) -> Bool {
  spec known = old @last_known
  claim before Storage.set(_, _, _) {
    any Storage.get(_, key) returned stored { key == slot_key and stored == known }
  }

  if has_changed_outside() { return false }
  @slot.set(notation.write(next))
  @last_known = Storage.get(:local, slot_key)
  @has_refused_moves = @slot.has_failed
  true
}

fn read(stored: Text?) -> Contest? { notation.read(try json.try_decode<Text>(try stored)) }
