// Which screen someone has gone to. A link covers any of them, and app.stet draws the one on top.
import ./archive
import ./save_slot
import ./sharing

// The first screen can be opened in the middle of a match, which then waits.
pub var is_at_table = save_slot.match_at_opening is not none

// The shelf covers the first screen or the table, and the match waits behind it too.
pub var is_at_shelf = false

pub live is_table_showing = @is_at_table and not @is_at_shelf and not sharing.is_link

pub fn go_to_table() {
  @is_at_table = true
  close_shelf()
}

pub fn leave_table() {
  @is_at_table = false
  close_shelf()
}

pub fn open_shelf() {
  archive.read_again()
  @is_at_shelf = true
}

pub fn close_shelf() { @is_at_shelf = false }
