// A match as one short line of text, to keep in the browser or put in a link. It has only the deal
// and the moves, as in "echo-second-4711-2a0c". Reading it plays those moves by the rules, so no
// text can make a position or a score that a real match couldn't reach. A second try has its id
// as a fifth part.
import ./contest { Contest, Setup }
import ./game { Move, Seat }
import ./opponent { Opponent }

const friend = "friend"

// What the text holds, before the rules have judged it. Replaying takes far longer than parsing.
pub data Transcript { setup: Setup, moves: List<Move> }

pub fn Transcript.of(contest: Contest) -> Transcript {
  Transcript { setup: contest.setup, moves: contest.moves }
}

pub fn Transcript.replay(self) -> Contest? { Contest.replay(@setup, @moves) }

pub fn write(contest: Contest) -> Text { Transcript.of(contest).text() }
pub fn read(text: Str) -> Contest? { (try Transcript.parse(text)).replay() }

pub fn Transcript.text(self) -> Text {
  text =
    "{@setup.opponent?.name else friend}-{@setup.host.name}-{@setup.seed}-{write_moves(@moves)}"
  if @setup.try_id is some(id) { "{text}-{id}" } else { text }
}

pub fn Transcript.parse(text: Str) -> Transcript? {
  parts = text.split('-').list()
  [rival, host, seed, symbols, ..] = parts else return none
  if parts.size > 5 { return none }
  opponent = Opponent.from_name(rival)
  if opponent is none and rival != friend { return none }

  try_id = if parts.size == 5 { some(try read_number(parts[4])) } else { none }
  setup = Setup { seed: try read_number(seed), opponent, host: try Seat.from_name(host), try_id }
  Transcript { setup, moves: try read_moves(symbols) }
}

// A save or a link gives back the match that was written.
pub proof fn every_match_reads_back(contest: Contest) {
  claim read(write(contest)) == contest

  symbols = write_moves(contest.moves)
  prove read_moves(symbols) == contest.moves
  prove not symbols.has('-')
}

fn read_number(digits: Str) -> u32? { u32.of(try digits.to_int()) }

fn write_moves(moves: [Move]) -> Text {
  claim result.bytes == moves.map(move => symbol_of(move))

  var symbols = ""
  for move in moves { symbols.push(symbol_of(move)) }

  symbols
}

fn read_moves(symbols: Str) -> List<Move>? {
  claim (result is none) == any symbol in symbols.bytes { move_of(symbol) is none }
  claim if result is some(moves) {
    moves.size == symbols.size and every at in 0..moves.size { move_of(symbols[at]) == moves[at] }
  }

  var moves = List<Move>()
  for symbol in symbols.bytes { moves.push(try move_of(symbol)) }

  moves
}

fn symbol_of(move: Move) -> u8 {
  match move {
    :play(slot) => "0123"[slot]
    :draft(slot) => "abc"[slot]
    :close => 'z'
  }
}

fn move_of(symbol: u8) -> Move? {
  match symbol {
    '0'..='3' => :play(Int(symbol - '0'))
    'a'..='c' => :draft(Int(symbol - 'a'))
    'z' => :close
    else => none
  }
}
