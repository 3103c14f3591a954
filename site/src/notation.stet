// A match as one short line of text, to keep in the browser or put in a link. It has only the deal
// and the moves, as in "echo-second-4711-2a0c". Reading it plays those moves by the rules, so no
// text can make a position or a score that a real match couldn't reach.
import ./contest { Contest, Setup }
import ./game { Move, Seat }
import ./opponent { Opponent }

const friend = "friend"

pub fn write(contest: Contest) -> Text {
  setup = contest.setup
  moves = contest.moves.map(move => symbol_of(move)).join("")
  "{setup.opponent?.name else friend}-{setup.host.name}-{setup.seed}-{moves}"
}

pub fn read(text: Str) -> Contest? {
  [rival, host, seed, symbols] = text.split('-').list() else return none
  opponent = Opponent.from_name(rival)
  if opponent is none and rival != friend { return none }

  var moves = List<Move>()
  for symbol in symbols.bytes { moves.push(try move_of(symbol)) }

  setup = Setup { seed: try u32.of(try seed.to_int()), opponent, host: try Seat.from_name(host) }
  Contest.replay(setup, moves)
}

fn symbol_of(move: Move) -> Text {
  match move {
    :play(slot) => "{slot}"
    :draft(slot) => ["a", "b", "c"][slot]
    :close => "z"
  }
}

fn move_of(symbol: u8) -> Move? {
  match symbol {
    '0'..='3' => :play(Int(symbol - '0'))
    'a'..='c' => :draft(Int(symbol - 'a'))
    'z' => :close
    else => none
  }
}
