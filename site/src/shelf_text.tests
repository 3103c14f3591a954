import ./contest { Contest, Setup }
import ./helpers { plain_match }

// An earlier version of the page left the seat and the deal out of a key.
const older_key = "piece/1/99d6a7fe8ec4d05a2bed/echo/16/34"
const key = "{older_key}/first/7"

const value = `{"played":"echo-first-7-0a0a0a0a0a0a0a0a0a0a0a0a0a0a0a0a0a0a0a0a0a0a0z0z","is_link":false,"title":""}`

test "an entry's text stays as it is, since people's shelves depend on it" {
  entry = shelf.entry_for_match([], plain_match("echo-first", 7)) else panic("it had no entry")
  expect key_of(entry.receipt) == key and value_of(entry.piece) == value
  expect read(key, value) == entry
}

test "an entry with an older key has its piece and its score, and keeps that key" {
  entry = read(older_key, value) else panic("it wasn't read")
  expect entry.receipt.score == FinalScore { opponent: :echo, own: 16, rival: 34, setup: none }
  expect key_of(entry.receipt) == older_key and value_of(entry.piece) == value
}

test "a damaged piece is left out, even if its moves are still legal, and its receipt stays" {
  (whole, damaged) = each(
    ("0z0z", "0z1z"),
    ("0z0z", "0z"),
    ("0a0z", "0x0z"),
    ("-7-", "-8-"),
    ("false", "true"),
    ("}", ""),
  )
  entry = read(key, value.replace(whole, damaged)) else panic("the receipt was lost")
  expect entry.piece is none and key_of(entry.receipt) == key
}

test "another key is no entry" {
  expect read(each("match", "piece/", "piece/x/00", "piece/01/00", "piece/1/00/0"), value) is none
}

test "an entry reads back, whoever played and whatever its title" (
  setup: Setup,
  title: Title,
  is_link: Bool,
) {
  contest = Contest.replay(setup, plain_match("echo-first", 7).moves) else panic("it was refused")
  added = if is_link {
    shelf.entry_for_link([], contest)
  } else {
    shelf.entry_for_match([], contest)
  }

  first = added else panic("it had no entry")
  entry = shelf.entry_for_title([first], first.receipt, title) else panic("it wasn't renamed")
  expect read(key_of(entry.receipt), value_of(entry.piece)) == entry
  expect read(key_of(entry.receipt), value_of(none)) == Entry { ..entry, piece: none }
}
