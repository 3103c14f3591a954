// The shelf's rules. Each match that ends, and each link that's kept, gets one entry. An entry is
// only ever added or changed by itself, so one tab's change can't undo another's.
import codec
import sha256 { sha256 }
import unicode

import ./contest { Contest }
import ./counting
import ./game { Move }
import ./notation { Transcript }
import ./record { FinalScore }

pub const longest_title = 40

// An empty title stands for the numbered one.
pub type Title = Text where unicode.grapheme_count(it) <= longest_title

// The part of an entry that never changes. It outlasts the piece, so that a number is never used
// again, a match is never shelved again, and the record stays. `score` is for the record.
pub data Receipt { number: Int, fingerprint: Text, score: FinalScore? }

pub data Piece {
  key receipt: Receipt,
  transcript: Transcript,
  is_link: Bool,
  own_title: Title = "",
}

// An entry has no piece if that was removed, is damaged, or was on the shelf already.
pub data Entry { receipt: Receipt, piece: Piece? }

// This tells one ending from another, and shows whether a stored one has been damaged.
pub fn fingerprint(transcript: Transcript, is_link: Bool) -> Text {
  codec.hex(sha256("{transcript.text()} {is_link}")[..10])
}

pub fn Piece.numbered_title(self) -> Text { "Piece {@receipt.number}" }

pub fn Piece.title(self) -> Text {
  if @own_title.is_empty() { @numbered_title() } else { @own_title }
}

// This is none if what's been typed is too long.
pub fn read_title(typed: Str) -> Title? { Title.of(unicode.trim(typed)) }

// Pieces with the same deal and moves are one piece, whoever played them.
pub fn are_one_piece(one: Transcript, other: Transcript) -> Bool {
  one.setup.seed == other.setup.seed and one.moves == other.moves
}

// What the shelf shows. Two tabs may each have stored one piece at the same instant, and then the
// lower number is its first entry.
pub fn pieces_in(entries: [Entry]) -> List<Piece> {
  claim every piece in result {
    any entry in entries { entry.piece == piece }
  }

  claim every entry in entries {
    if entry.piece is some(stored) {
      any piece in result { are_one_piece(piece.transcript, stored.transcript) }
    }
  }

  claim every later in 0..result.size {
    every earlier in 0..later {
      result[earlier].receipt.number >= result[later].receipt.number
        and not are_one_piece(result[earlier].transcript, result[later].transcript)
    }
  }

  oldest_first = entries.filter_map(entry => entry.piece).sorted_by(piece => piece.receipt.number)
  first_of_each(oldest_first).reversed()
}

fn first_of_each(stored: [Piece]) -> List<Piece> {
  proved require is_oldest_first(stored)
  claim is_oldest_first(result) and are_all_different(result)
  claim every piece in result { stored.has(piece) }
  claim every other in stored {
    any piece in result { identity(piece) == identity(other) }
  }

  var pieces = List<Piece>(), seen = Set<(u32, List<Move>)>()
  for at, next in stored {
    invariant every piece in pieces { stored[..at].has(piece) }
    invariant every id: (u32, List<Move>) {
      seen.has(id) == any piece in pieces { identity(piece) == id }
    }

    invariant every other in stored[..at] { seen.has(identity(other)) }

    if not seen.has(identity(next)) { pieces.push(next) }
    seen.add(identity(next))
  }

  pieces
}

fn identity(piece: Piece) -> (u32, List<Move>) {
  (piece.transcript.setup.seed, piece.transcript.moves)
}

spec fn is_oldest_first(pieces: [Piece]) -> Bool {
  every later in 0..pieces.size {
    every earlier in 0..later {
      pieces[earlier].receipt.number <= pieces[later].receipt.number
    }
  }
}

spec fn are_all_different(pieces: [Piece]) -> Bool {
  every later in 0..pieces.size {
    every earlier in 0..later { identity(pieces[earlier]) != identity(pieces[later]) }
  }
}

fn Entry.holds(self, transcript: Transcript) -> Bool {
  @piece is some(piece) and are_one_piece(piece.transcript, transcript)
}

pub fn find_piece(entries: [Entry], transcript: Transcript) -> Piece? {
  claim (result is none) == every entry in entries { not entry.holds(transcript) }

  entries.first_where(entry => entry.holds(transcript))?.piece
}

pub fn has_receipt(entries: [Entry], contest: Contest) -> Bool {
  wanted = fingerprint(Transcript.of(contest), false)
  entries.any(entry => entry.receipt.fingerprint == wanted)
}

// The entry to add for a match that has ended. It's none if the match has had one.
pub fn entry_for_match(entries: [Entry], contest: Contest) -> Entry? {
  require contest.game.phase() == :over
  claim (result is none) == has_receipt(entries, contest)
  claim if result is some(entry) {
    has_receipt([entry], contest)
      and (entry.piece is none) == (find_piece(entries, Transcript.of(contest)) is not none)
  }

  claim if result?.piece is some(piece) {
    result?.receipt == piece.receipt and not piece.is_link and is_new_piece(piece, contest, entries)
  }

  // A match's first ending adds its score to the record, and no later one adds anything.
  spec has_ended_before = any earlier in entries {
    earlier.receipt.score is some(score)
      and (score.setup == contest.setup or earlier.piece?.transcript.setup == contest.setup)
  }

  claim if result is some(entry) {
    entry.receipt.score == if has_ended_before { none } else { record.final_score(contest) }
  }

  if has_receipt(entries, contest) { return none }
  transcript = Transcript.of(contest)
  first = find_piece(entries, transcript)
  receipt = Receipt {
    number: first?.receipt.number else next_number(entries),
    fingerprint: fingerprint(transcript, false),
    score: if counting.is_counted(entries, contest.setup) {
      none
    } else {
      record.final_score(contest)
    },
  }

  if first is not none { return Entry { receipt, piece: none } }
  Entry { receipt, piece: Piece { receipt, transcript, is_link: false } }
}

// The entry to add for a link that someone keeps. It's none if the piece is on the shelf.
pub fn entry_for_link(entries: [Entry], contest: Contest) -> Entry? {
  require contest.game.phase() == :over
  claim (result is none) == (find_piece(entries, Transcript.of(contest)) is not none)
  claim if result is some(entry) {
    entry.receipt.score is none
      and entry.piece is some(piece)
      and piece.receipt == entry.receipt
      and piece.is_link
      and is_new_piece(piece, contest, entries)
  }

  transcript = Transcript.of(contest)
  if find_piece(entries, transcript) is not none { return none }
  receipt = Receipt {
    number: next_number(entries),
    fingerprint: fingerprint(transcript, true),
    score: none,
  }

  Entry { receipt, piece: Piece { receipt, transcript, is_link: true } }
}

// A new piece replays as the match that it was made from, under a number that's never been used.
spec fn is_new_piece(piece: Piece, contest: Contest, entries: [Entry]) -> Bool {
  piece.transcript.replay() == contest
    and piece.own_title.is_empty()
    and every entry in entries { entry.receipt.number < piece.receipt.number }
}

fn next_number(entries: [Entry]) -> Int {
  (entries.map(entry => entry.receipt.number).max() else 0) + 1
}

// The entry to store for a new title. It's none if the piece has gone, so that it stays gone.
pub fn entry_for_title(entries: [Entry], receipt: Receipt, own_title: Title) -> Entry? {
  claim (result is none)
    == every entry in entries { entry.receipt != receipt or entry.piece is none }
  claim if result is some(renamed) {
    renamed.receipt == receipt and any entry in entries {
      entry.receipt == receipt
        and entry.piece is some(was)
        and renamed.piece == Piece { ..was, own_title }
    }
  }

  for entry in entries {
    if entry.receipt == receipt and entry.piece is some(piece) {
      return Entry { receipt, piece: Piece { ..piece, own_title } }
    }
  }

  none
}

// The entries to store to remove a piece. There are two only if two tabs stored it at once.
pub fn entries_for_removal(entries: [Entry], removed: Piece) -> List<Entry> {
  // A tab that's slept can't remove a later entry, for a piece that someone has kept again.
  claim if not entries.any(entry => entry.piece?.receipt == removed.receipt) { result.is_empty() }

  // No other piece is touched.
  claim every emptied in result {
    emptied.piece is none and any entry in entries {
      entry.receipt == emptied.receipt and entry.holds(removed.transcript)
    }
  }

  claim if entries.any(entry => entry.piece?.receipt == removed.receipt) {
    every entry in entries {
      if entry.holds(removed.transcript) {
        result.has(Entry { receipt: entry.receipt, piece: none })
      }
    }
  }

  if not entries.any(entry => entry.piece?.receipt == removed.receipt) { return [] }
  entries
    .filter(entry => entry.holds(removed.transcript))
    .map(entry => Entry { receipt: entry.receipt, piece: none })
}
