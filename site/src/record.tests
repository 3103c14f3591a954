import test_tabs { css, open_tab }

import ./helpers { plain_save }
import ./page_helpers {
  Listener, end_with, finished, on_turn_24, one_loss, one_win, open_match, open_with_first_piece,
  read_record, read_shelf, remove_piece, try_from,
}
import ./speaker { Speaker }

with test_tabs, Speaker = Listener {}

test "a saved match counts once, through reloads and tabs, and against its own opponent alone" {
  expect read_record(open_tab("/")).is_empty()
  tab = open_with_first_piece()
  tab.reload()
  expect read_record(tab) == [one_loss] and read_record(open_tab("/")) == [one_loss]
}

test "a win or a draw counts once in both of the tabs that saw it" {
  _ = open_with_first_piece()
  tab = open_match(on_turn_24)
  other = open_tab("/")
  (card, line) =
    each(("middle B♭", one_win), ("high F♯", "Drip: 0 wins, 0 losses, 1 draw, best 36"))
  end_with(tab, card)
  expect read_record(tab) == [line, one_loss] and read_record(other) == [line, one_loss]
}

test "the best score is the highest of one's own, even below zero" {
  tab = open_match(plain_save("drip-second", 1))
  expect read_record(tab) == ["Drip: 0 wins, 1 loss, 0 draws, best −10"]
  for saved in ["drip-second-{finished}", "drip-first-{finished}", "{on_turn_24}1z"] {
    open_match(saved).close()
  }

  expect read_record(tab) == ["Drip: 2 wins, 2 losses, 0 draws, best 49"]
}

test "a friend, a link and a second try never count, and removing a piece changes nothing" {
  open_match(plain_save("friend-first", 1)).close()
  tab = open_with_first_piece()
  tab.click("Turn by turn")
  try_from(tab, 23)
  end_with(tab, "high E")
  open_tab("/#piece-{on_turn_24}1z").click("Keep this piece")
  expect read_shelf(tab).size == 4
  remove_piece(tab, "Piece 2")
  open_tab("/#piece-echo-first-{finished}").click("Keep this piece")
  tab.reload()
  expect read_record(tab) == [one_loss]
}

test "a match counts though its piece was kept from a link first" {
  tab = open_match(on_turn_24)
  open_tab("/#piece-{on_turn_24}1z").click("Keep this piece")
  end_with(tab, "middle B♭")
  expect read_record(tab) == [one_win]
  expect read_shelf(tab) == ["Piece 1: Amber 40, Azure 36"]
  remove_piece(tab, "Piece 1")
  tab.reload()
  expect read_shelf(tab).is_empty()
}

test "a match that's shelved once there's room is saved as finished, and a second try doesn't count" {
  set_time_limit(120s)
  for seed in 1..=8 { open_match(plain_save("friend-first", seed)).close() }

  tab = open_match(on_turn_24)
  tab.set_storage_full(true)
  end_with(tab, "middle B♭")
  expect read_shelf(tab).size == 8
  tab.set_storage_full(false)
  for number in 1..=6 { remove_piece(tab, "Piece {number}") }

  tab.reload()
  expect tab.texts(css(".result .score")) == ["40", "36"]
  expect read_shelf(tab).size == 3
  expect tab.texts(css(".shelf h2")) == ["Piece 9", "Piece 8", "Piece 7"]
  expect read_record(tab) == [one_win]
  for label in ["Back to my match", "Turn by turn"] { tab.click(label) }

  try_from(tab, 24)
  end_with(tab, "high F♯")
  expect read_shelf(tab)[0] == "Piece 10: You 36, Drip 36, Second try"
  expect read_record(tab) == [one_win]
}
