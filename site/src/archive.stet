// The shelf as the browser keeps it, the same in every tab. Each change reads it afresh, since a
// tab that's been asleep may have missed something, and then writes just the entry that it's about.
import storage

import ./contest { Contest }
import ./counting
import ./shelf { Entry, Piece, Receipt, Title }
import ./shelf_text
import ./waking

// A tab that has changed the shelf may be storing more, which reaches the others within this time.
const other_tabs_head_start = 200ms

// Reading stores nothing, so these needn't wait for a waking tab to catch up.
live other_tabs = storage.watch(shelf_text.prefix, on.outside_change: read_outside_change())
live wakes = waking.watch(on.wake: read_again())

pub var entries = read_entries()
pub live pieces = shelf.pieces_in(@entries)
pub live scores = counting.scores_in(@entries)

// Whether the latest change was another tab's.
var was_changed_outside = false

pub fn read_again() { @entries = read_entries() }

fn read_outside_change() {
  @was_changed_outside = true
  read_again()
}

// Waits until this tab may store something in answer to a change. The tab that made it goes first.
pub fn wait_for_turn() {
  if @was_changed_outside {
    await waking.pause(other_tabs_head_start)
  } else {
    await waking.catch_up()
  }
}

fn read_entries() -> List<Entry> {
  Storage.keys(:local).filter_map(key => shelf_text.read(key, try Storage.get(:local, key)))
}

// Returns false if the browser couldn't store it.
fn store(entry: Entry) -> Bool {
  // It writes that entry's key alone, and never deletes it.
  claim before Storage.set(_, key, value) {
    key == shelf_text.key_of(entry.receipt) and value == shelf_text.value_of(entry.piece)
  }

  claim if result { Storage.set returned true }

  is_stored =
    Storage.set(:local, shelf_text.key_of(entry.receipt), shelf_text.value_of(entry.piece))
  @was_changed_outside = false
  read_again()
  is_stored
}

// Shelves a finished match, unless that's been done before. Returns false if it couldn't be stored.
pub fn keep_match(contest: Contest) -> Bool {
  claim before store(entry) {
    read_again called and entry == shelf.entry_for_match(@entries, contest)
  }

  claim if result { store returned true or shelf.has_receipt(@entries, contest) }

  read_again()
  store(shelf.entry_for_match(@entries, contest) else return true)
}

// Returns false if it couldn't be stored.
pub fn keep_link(contest: Contest) -> Bool {
  claim before store(entry) {
    read_again called and entry == shelf.entry_for_link(@entries, contest)
  }

  read_again()
  store(shelf.entry_for_link(@entries, contest) else return true)
}

// Returns false if it couldn't be stored.
pub fn rename(receipt: Receipt, title: Title) -> Bool {
  claim before store(entry) {
    read_again called and entry == shelf.entry_for_title(@entries, receipt, title)
  }

  read_again()
  store(shelf.entry_for_title(@entries, receipt, title) else return true)
}

// Returns false if the browser refused.
pub fn remove(piece: Piece) -> Bool {
  claim before store(entry) { read_again called and entry.piece is none }

  read_again()
  for entry in shelf.entries_for_removal(@entries, piece) {
    if not store(entry) { return false }
  }

  true
}
