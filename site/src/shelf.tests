import ./helpers { entries_after, plain_match }

fn listing(entries: [Entry]) -> List<Text> {
  pieces_in(entries).map(piece => "{piece.title()}: {piece.transcript.setup.seed}")
}

test "pieces are numbered as they end, and listed newest first however they're stored" {
  entries = entries_after([7, 3, 5].map(seed => plain_match("echo-first", seed)))
  expect listing(each(entries, entries.reversed())) == ["Piece 3: 5", "Piece 2: 3", "Piece 1: 7"]
  expect listing([]).is_empty()
}

test "the same deal and moves keep their first entry, and use up no number" {
  first = plain_match("echo-first", 7)
  entries =
    entries_after([first, first, plain_match("friend-second", 7), plain_match("echo-first", 8)])
  expect entries.size == 3 and listing(entries) == ["Piece 2: 8", "Piece 1: 7"]
  expect pieces_in(entries)[1].transcript.replay() == first
}

test "a piece that two tabs stored at once shows once, under the lower number" {
  one = entries_after([plain_match("echo-first", 7)])
  other = entries_after([plain_match("echo-first", 8), plain_match("friend-first", 7)])
  expect listing([other[1], one[0]]) == ["Piece 1: 7"]
}

test "a title has up to 40 characters, as a reader counts them, after its ends are trimmed" {
  character = each("m", "é", "e\u{301}", "🌧️", "👩‍👩‍👧")
  expect read_title("\u{a0} {character.repeat(40)}\t ") == character.repeat(40)
  expect read_title(character.repeat(41)) is none
}

test "removing a piece that two tabs stored at once removes both, and no other" {
  one = entries_after([plain_match("echo-first", 7)])
  entries = one + entries_after([plain_match("echo-first", 8), plain_match("friend-first", 7)])
  removed = one[0].piece else panic("it wasn't shelved")
  expect entries_for_removal(entries, removed)
    == [0, 2].map(at => Entry { receipt: entries[at].receipt, piece: none })
}
