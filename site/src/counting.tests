import test_tabs { BrowserTab, open_blank_tab, open_tab }

import ./helpers { entries_after, plain_match }
import ./notation
import ./page_helpers {
  Listener, end_with, finished, first_piece, on_turn_24, one_loss, one_win, open_match, read_record,
  read_shelf, remove_piece, rename_piece, store_match,
}
import ./shelf_text
import ./speaker { Speaker }

with test_tabs, Speaker = Listener {}

test "a match that two tabs stored at once counts once" {
  twice = plain_match("echo-first", 7)
  entries = entries_after([twice]) + entries_after([plain_match("echo-first", 8), twice])
  expect one_for_each_ending(entries) == [entries[0].receipt, entries[1].receipt]
}

test "a match that's ended again is shelved, but only its first ending counts" {
  first = open_match(on_turn_24)
  end_with(first, "middle B♭")
  first.close()
  tab = open_match(on_turn_24)
  end_with(tab, "high F♯")
  expect read_shelf(tab) == ["Piece 2: You 36, Drip 36", "Piece 1: You 40, Drip 36"]
  expect read_record(tab) == [one_win]
}

// Stores an ending of the match on turn 24, as a tab does that knows of no other.
fn store_ending(tab: BrowserTab, ending: Str, has_older_key: Bool) {
  contest = notation.read("{on_turn_24}{ending}") else panic("it wasn't read")
  entry = shelf.entry_for_match([], contest) else panic("it had no entry")
  key = shelf_text.key_of(entry.receipt)
  stored_key = if has_older_key { key.replace("/second/23", "") } else { key }
  tab.store(:local, stored_key, shelf_text.value_of(entry.piece))
}

test "two endings that two tabs stored at once count once, but an older record stays as it was" {
  tab = open_tab("/")
  has_older_key = each(false, true)
  for ending in ["1z", "3z"] { store_ending(tab, ending, has_older_key) }

  // Nothing says which came first, so the one whose key sorts first counts, which is the draw.
  (wins, best) = if has_older_key { ("1 win", 40) } else { ("0 wins", 36) }
  expect read_shelf(tab).size == 2
  expect read_record(tab) == ["Drip: {wins}, 0 losses, 1 draw, best {best}"]
}

test "a first ending still counts alone if its key is an older one, or its piece is damaged" {
  tab = open_match(on_turn_24)
  is_damaged = each(false, true)
  store_ending(tab, "1z", not is_damaged)
  for key in tab.stored_keys(:local) {
    if is_damaged and key.starts_with("piece/") { tab.store(:local, key, "?") }
  }

  end_with(tab, "high F♯")
  expect read_shelf(tab)[0] == "Piece 2: You 36, Drip 36" and read_record(tab) == [one_win]
}

// Stores the finished match against Echo, untitled, under a key that names no seat or deal.
fn store_older_entry(tab: BrowserTab, number: Int) -> Text {
  key = "piece/{number}/b13e33cf96d434c2d033/echo/35/49"
  tab.store(:local, key, `{"played":"echo-first-` + finished + `","is_link":false,"title":""}`)
  key
}

fn shelf_keys(tab: BrowserTab) -> List<Text> {
  tab.stored_keys(:local).filter(key => key.starts_with("piece/"))
}

test "a saved match with an older entry counts once, and keeps that key through every change" {
  tab = open_blank_tab()
  keys: List<Text> = [store_older_entry(tab, 1)]
  store_match(tab, "echo-first-{finished}")
  tab.visit("/")
  expect read_record(tab) == [one_loss] and read_shelf(tab) == [first_piece]
  expect shelf_keys(tab) == keys
  rename_piece(tab, "Piece 1", "Rain")
  tab.reload()
  expect read_shelf(tab) == ["Rain: You 35, Echo 49"] and shelf_keys(tab) == keys
  remove_piece(tab, "Rain")
  tab.reload()
  expect read_shelf(tab).is_empty() and read_record(tab) == [one_loss] and shelf_keys(tab) == keys
}

test "an older entry that was stored twice is one piece and one score, and uses up both numbers" {
  tab = open_blank_tab()
  for number in [1, 2] { _ = store_older_entry(tab, number) }

  tab.visit("/")
  expect read_record(tab) == [one_loss] and read_shelf(tab) == [first_piece]
  remove_piece(tab, "Piece 1")
  expect read_shelf(tab).is_empty()
  tab.visit("/#piece-echo-first-{finished}")
  tab.click("Keep this piece")
  expect tab.is_visible("It’s in My pieces, as “Piece 3”.") and read_record(tab) == [one_loss]
}
