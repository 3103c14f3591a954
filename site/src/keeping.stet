// Keeps the session's match in step with the browser. It shelves the match when it ends, stores it
// later if there's no room, and follows what other tabs save. session.stet saves each move itself.
import storage

import ./archive
import ./contest { Contest }
import ./save_slot { slot_key }
import ./session
import ./shelf
import ./waking

// How much of the session's match the browser has stored.
pub table Safety | lacks_piece: Bool {
  stored         | false  // It has all that there is.
  unsaved        | false  // It refused the latest moves.
  unshelved      | true   // It has every move, but refused the finished piece.
  only_here      | true   // It refused both, so no other tab knows how the match ended.
}

// This is the latest finished match that the shelf had no room for.
var refused_piece: Contest? = none

pub live safety = safety_after(
  refused_moves: save_slot.has_refused_moves,
  refused_piece: @refused_piece is some(ended)
    and session.contest == ended
    and not shelf.has_receipt(archive.entries, ended),
)

table safety_after(refused_moves: Bool, refused_piece: Bool) -> Safety {
  false | false => :stored
  true  | false => :unsaved
  false | true  => :unshelved
  true  | true  => :only_here
}

// Returns false if the browser can't store it.
pub fn shelve(ended: Contest) -> Bool {
  is_shelved = archive.keep_match(ended)
  if not is_shelved { @refused_piece = ended }
  is_shelved
}

// Someone has agreed to lose the piece that couldn't be shelved.
pub fn give_up_piece() { @refused_piece = none }

// A finished match has no next move to save it, so that's done here. It's shelved first, since
// another tab's save may take its place.
fn store_ending() {
  if finished_match() is some(ended) { _ = shelve(ended) }
  if @safety == :unsaved and finished_match() is some(ended) { _ = save_slot.write(ended) }
}

fn finished_match() -> Contest? {
  current = try session.contest
  if current.game.phase() == :over { current } else { none }
}

// This covers a match that was already saved, or that ends in another tab, as well as this tab's.
task store_when_over {
  restart on session.contest

  await waking.catch_up()
  store_ending()
}

// Removing a piece may have made room. Another tab's save may have been waiting for that, too.
task retry_when_the_shelf_changes {
  run while @safety != :stored
  restart on archive.entries

  await archive.wait_for_turn()
  store_ending()
  follow_other_tab()
}

live other_tabs = storage.watch(slot_key, on.outside_change: follow_once_caught_up())
live wakes = waking.watch(on.wake: follow_once_caught_up())

action follow_once_caught_up() {
  skip if running

  await waking.catch_up()
  follow_other_tab()
}

// Takes up whatever another tab has saved, in place of any moves that this one couldn't save.
pub fn follow_other_tab() {
  if not save_slot.has_changed_outside() { return }

  // This is the last chance for a piece that couldn't be kept. If no other tab has seen it, so that
  // nobody has been asked, it stays until it's shelved or given up.
  if @safety.lacks_piece { store_ending() }
  if @safety != :only_here { session.give_way_to(save_slot.take_up()) }
}
