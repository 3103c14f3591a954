// A game together with who is playing it, and the moves that have led to it.
import ./game { Game, Move, Seat }
import ./opponent { Opponent }

// The host is whoever started the match. With no opponent, a friend has the other seat.
pub data Setup { seed: u32, opponent: Opponent?, host: Seat }

pub type Contest {
  pub readonly setup: Setup,
  pub readonly moves: List<Move> = [],
  pub readonly game: Game,
}

pub fn Contest.new(setup: Setup) -> Contest { Contest { setup, game: Game.deal(setup.seed) } }

// Replays a match from its deal. This is none if the rules refuse any of the moves.
pub fn Contest.replay(setup: Setup, moves: [Move]) -> Contest? {
  var contest = Contest(setup)
  for move in moves {
    if not contest.make(move) { return none }
  }

  contest
}

pub fn Setup.is_person(self, seat: Seat) -> Bool { seat == @host or @opponent is none }

pub fn Setup.name(self, seat: Seat) -> Str {
  opponent = @opponent else return if seat == @host { "Amber" } else { "Azure" }
  if seat == @host { "You" } else { opponent.title }
}

// Whether nothing will happen until a person picks a card.
pub fn Contest.awaits_person(self) -> Bool {
  @setup.is_person(@game.mover()) and @game.phase() is :playing | :drafting
}

// Makes a person's move. Returns false if it isn't theirs to make.
pub fn Contest.choose(edit self, move: Move) -> Bool {
  claim result == (old @awaits_person() and old @game.allows(move))
  claim if not result { identical(self, old self) }

  // Nobody can move for the computer.
  claim if result and old @setup.opponent is not none { old @game.mover() == old @setup.host }

  @awaits_person() and @make(move)
}

// Makes the move that needs no person, if there is one: the computer's, or the end of a last turn.
pub fn Contest.carry_on(edit self) {
  // The computer never picks a card for a person, and never gets stuck.
  claim if old @awaits_person() { identical(self, old self) }
  claim if not old @awaits_person() and old @game.phase() != :over {
    @moves.size == old @moves.size + 1
  }

  if @awaits_person() or @game.phase() == :over { return }
  _ = @make(@setup.opponent.map(opponent => opponent.choose_move(@game)) else :close)
}

fn Contest.make(edit self, move: Move) -> Bool {
  is_made = @game.make(move)
  if is_made { @moves.push(move) }
  is_made
}
