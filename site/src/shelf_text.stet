// An entry as the browser keeps it: its receipt is the key, and its piece is the value. So removing
// a piece needs no room, and damage to one leaves its receipt whole.
//
// A key has one of three forms:
//
//     plain    piece/NUMBER/FINGERPRINT
//     scored   piece/NUMBER/FINGERPRINT/OPPONENT/OWN/RIVAL/HOST/SEED
//     older    piece/NUMBER/FINGERPRINT/OPPONENT/OWN/RIVAL
//
// A plain key adds nothing to the record. A scored one has the two final scores, and then the
// host's seat and the deal, which name the match. No new entry gets an older key, but people's
// shelves have them, and one is written again when its piece is renamed or removed.
import json { Json }

import ./contest { Setup }
import ./game { Seat }
import ./notation { Transcript }
import ./opponent { Opponent }
import ./record { FinalScore }
import ./shelf { Entry, Piece, Receipt, Title, fingerprint }

pub const prefix = "piece/"

data Stored { played: Text, is_link: Bool, title: Title }
Stored is Json { is_saved = true }

pub fn key_of(receipt: Receipt) -> Text {
  plain = "{prefix}{receipt.number}/{receipt.fingerprint}"
  score = receipt.score else return plain
  older = "{plain}/{score.opponent.name}/{score.own}/{score.rival}"
  setup = score.setup else return older
  "{older}/{setup.host.name}/{setup.seed}"
}

pub fn value_of(piece: Piece?) -> Text {
  kept = piece else return "null"
  json.encode(Stored {
    played: kept.transcript.text(),
    is_link: kept.is_link,
    title: kept.own_title,
  })
}

pub fn read(key: Str, value: Str) -> Entry? {
  receipt = try read_receipt(key)
  Entry { receipt, piece: read_piece(receipt, value) }
}

fn read_receipt(key: Str) -> Receipt? {
  claim if result is some(receipt) { key_of(receipt) == key }

  parts = (try key.strip_prefix(prefix)).split('/').list()
  [number, mark, ..] = parts else return none
  receipt = Receipt {
    number: try number.to_int(),
    fingerprint: mark,
    score: read_score(parts[2..]),
  }

  if key_of(receipt) == key { receipt } else { none }
}

fn read_score(parts: [Str]) -> FinalScore? {
  [name, own, rival, ..] = parts else return none
  opponent = try Opponent.from_name(name)
  FinalScore {
    opponent,
    own: try own.to_int(),
    rival: try rival.to_int(),
    setup: read_setup(opponent, parts[3..]),
  }
}

fn read_setup(opponent: Opponent, parts: [Str]) -> Setup? {
  [host, seed] = parts else return none
  Setup { seed: try u32.of(try seed.to_int()), opponent, host: try Seat.from_name(host) }
}

fn read_piece(receipt: Receipt, value: Str) -> Piece? {
  claim if result is some(piece) {
    piece.receipt == receipt and fingerprint(piece.transcript, piece.is_link) == receipt.fingerprint
  }

  stored = try json.try_decode<Stored>(value)
  transcript = try Transcript.parse(stored.played)
  if fingerprint(transcript, stored.is_link) != receipt.fingerprint { return none }
  Piece { receipt, transcript, is_link: stored.is_link, own_title: stored.title }
}
