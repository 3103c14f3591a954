// A game together with who is playing it, and the moves that have led to it.
import ./game { Game, Move, Seat, seat_on }
import ./opponent { Opponent }

// The host is whoever started the match. With no opponent, a friend has the other seat. Only a
// second try has a `try_id`, which tells it from other tries at the same piece.
pub data Setup { seed: u32, opponent: Opponent?, host: Seat, try_id: u32? = none }

pub type Contest {
  pub readonly setup: Setup,
  pub readonly moves: List<Move> = [],
  pub readonly game: Game,
}
  // Only the deal and the moves are saved or sent, so the game has to be just what they lead to.
  claim @game == game_after(@setup.seed, @moves)
  claim are_allowed(@setup.seed, @moves)
  // Every turn is two moves: its play, and its draft or close.
  claim @moves.size == @game.played.size + @game.turn

spec fn game_after(seed: u32, moves: [Move]) -> Game {
  move = moves.last() else return Game.deal(seed)
  var game = game_after(seed, moves[..moves.size - 1])
  _ = game.make(move)
  game
}

spec fn are_allowed(seed: u32, moves: [Move]) -> Bool {
  every at in 0..moves.size { game_after(seed, moves[..at]).allows(moves[at]) }
}

pub fn Contest.new(setup: Setup) -> Contest {
  claim result.setup == setup and result.moves.is_empty()

  Contest { setup, game: Game.deal(setup.seed) }
}

// Replays a match from its deal. This is none if the rules refuse any of the moves.
pub fn Contest.replay(setup: Setup, moves: [Move]) -> Contest? {
  claim (result is not none) == are_allowed(setup.seed, moves)
  claim if result is some(contest) { contest.setup == setup and contest.moves == moves }

  var contest = Contest(setup)
  for move in moves {
    if not contest.make(move) { return none }
  }

  contest
}

// A match that's rebuilt from its deal and its moves is the same match.
pub proof fn every_match_replays(contest: Contest) {
  claim Contest.replay(contest.setup, contest.moves) == contest
}

// A new match that stands just where this one did before a turn's play.
pub fn Contest.second_try(self, turn: Size, try_id: u32) -> Contest {
  require turn < @game.played.size and @setup.is_person(seat_on(turn))
  claim result.setup == Setup { ..@setup, try_id } and result.moves == @moves[..2 * turn]
  claim result.game == game_after(@setup.seed, @moves[..2 * turn])
  claim result.game.turn == turn and result.game.phase() == :playing and result.awaits_person()

  Contest.replay(Setup { ..@setup, try_id }, @moves[..2 * turn]) else panic("a match replays")
}

pub fn Setup.is_second_try(self) -> Bool { @try_id is not none }

pub fn Setup.is_person(self, seat: Seat) -> Bool { seat == @host or @opponent is none }

pub fn Setup.name(self, seat: Seat) -> Str {
  opponent = @opponent else return if seat == @host { "Amber" } else { "Azure" }
  if seat == @host { "You" } else { opponent.title }
}

spec fn Contest.is_computers_turn(self) -> Bool {
  @setup.opponent is not none and @game.mover() != @setup.host
}

// Whether nothing will happen until a person picks a card.
pub fn Contest.awaits_person(self) -> Bool {
  claim result == (@game.phase() is :playing | :drafting and not @is_computers_turn())

  @setup.is_person(@game.mover()) and @game.phase() is :playing | :drafting
}

// Whether someone would lose a match that they've played in, if a new one took its place.
pub fn Contest.is_at_stake(self) -> Bool {
  claim result
    == (@game.turn < 24 and any turn in 0..@game.played.size {
      @setup.opponent is none or (turn % 2 == 0) == (@setup.host == :first)
    })

  if @game.phase() == :over { return false }
  for turn in 0..@game.played.size {
    if @setup.is_person(seat_on(turn)) { return true }
  }

  false
}

// Makes a person's move. Returns false if it isn't theirs to make.
pub fn Contest.choose(edit self, move: Move) -> Bool {
  claim result == (old @awaits_person() and old @game.allows(move))
  claim if result { @moves == old @moves + [move] } else { identical(self, old self) }
  claim @setup == old @setup

  // Nobody can move for the computer.
  claim if result and old @setup.opponent is not none { old @game.mover() == old @setup.host }

  @awaits_person() and @make(move)
}

// Makes the move that needs no person, if there is one: the computer's, or the end of a last turn.
pub fn Contest.carry_on(edit self) {
  spec is_due = not old @awaits_person() and old @game.phase() != :over

  // The computer never picks a card for a person, and never gets stuck.
  claim if old @awaits_person() { identical(self, old self) }
  claim if is_due { @moves.size == old @moves.size + 1 }

  // The move is the choice of the opponent that was picked, and of no other.
  claim if is_due and old @setup.opponent is some(picked) {
    @moves == old @moves + [picked.choose_move(old @game)]
  }

  claim @setup == old @setup

  if @awaits_person() or @game.phase() == :over { return }
  _ = @make(@setup.opponent.map(opponent => opponent.choose_move(@game)) else :close)
}

fn Contest.make(edit self, move: Move) -> Bool {
  is_made = @game.make(move)
  if is_made { @moves.push(move) }
  is_made
}
