import random

import ./game { Phase, Seat }
import ./helpers { cards_named }
import ./model { Cistern }

fn sight(played: Str, hand: Str, rival_hand: Str, market: Str = "") -> Sight {
  Sight {
    played: cards_named(played),
    hand: cards_named(hand),
    rival_hand: cards_named(rival_hand),
    market: cards_named(market),
  }
}

test "every opponent gives up a fifth that would leave a triad open" {
  risky = sight("low C", "high G, high C", "middle E")
  expect risky.earns(risky.hand[0]) == 1 and risky.leaves(risky.hand[0]) == 4
  expect each(Opponent.drip, Opponent.echo, Opponent.undertow).choose_play(risky) == 1
}

test "every opponent takes that fifth when the rival can't finish the triad" {
  safe = sight("low C", "high C, high G", "middle F♯")
  expect each(Opponent.drip, Opponent.echo, Opponent.undertow).choose_play(safe) == 1
}

test "what a card leaves is the rival's best reply, among the notes that will still count" {
  expect sight("low C", "high G", "high B, middle E, middle D").leaves(cards_named("high G")[0])
    == 4
  expect sight("high G", "low C", "middle E").leaves(cards_named("low C")[0]) == 0
}

test "the last note of a match leaves nothing open" {
  var last = sight("low C", "high C, high G", "middle E")
  last.played = List.filled(23, last.played[0])
  expect each(Opponent.drip, Opponent.echo, Opponent.undertow).choose_play(last) == 1
}

test "Echo drafts the card that will finish a chord" {
  expect Opponent.echo.choose_draft(sight("low C, low G", "", "high C", "high B, high E, high F♯"))
    == 1
}

// A plain search, which has a draft in every turn that has one, and takes no short cut.
data Position {
  cistern: Cistern,
  turn: Int,
  own: List<Card>,
  other: List<Card>,
  face_up: List<Card>,
}

fn position_in(game: Game) -> Position {
  Position {
    cistern: Cistern.after_all(game.played),
    turn: game.turn,
    own: game.hand(game.mover()),
    other: game.hand(game.mover().other()),
    face_up: game.market,
  }
}

fn worth_of_play(position: Position, card: Card, turns: Int) -> Int {
  points = position.cistern.points(card)
  if turns == 1 or position.turn == 23 { return points }
  after = Position {
    ..position,
    cistern: position.cistern.after(card),
    own: position.own.filter(it => it != card),
  }

  if position.turn >= 22 or after.face_up.is_empty() {
    return points + worth_of_draft(after, none, turns - 1)
  }

  points + highest(after.face_up.map(it => worth_of_draft(after, it, turns - 1)))
}

fn worth_of_draft(position: Position, card: Card?, turns: Int) -> Int {
  next = Position {
    cistern: position.cistern,
    turn: position.turn + 1,
    own: position.other,
    other: position.own + position.face_up.filter(it => it == card),
    face_up: position.face_up.filter(it => it != card),
  }

  return -highest(next.own.map(reply => worth_of_play(next, reply, turns)))
}

fn highest(worths: [Int]) -> Int { worths.max() else panic("there's nothing to choose from") }

// What each card that can be picked now is worth, looking this many turns ahead.
fn worths_in(game: Game, turns: Int) -> List<Int> {
  position = position_in(game)
  if game.phase() == :playing {
    position.own.map(card => worth_of_play(position, card, turns))
  } else {
    position.face_up.map(card => worth_of_draft(position, card, turns))
  }
}

fn best_move(game: Game, turns: Int) -> Move {
  worths = worths_in(game, turns)
  slot = worths.find(highest(worths)) else panic("the highest is one of them")
  if game.phase() == :playing { :play(slot) } else { :draft(slot) }
}

test "Undertow plays and drafts as a plain search of four turns does, and Echo as one of two" {
  set_time_limit(120s)
  seed = each(1, 2, 3)
  var game = Game.deal(seed), rng = random.new(seed)
  var shallower = Set<(Phase, Int)>()
  while game.phase() != :over {
    if game.phase() == :closing {
      expect game.make(:close)
      continue
    }

    wanted = best_move(game, 4)
    expect Opponent.undertow.choose_move(game) == wanted
    expect Opponent.echo.choose_move(game) == best_move(game, 2)
    for turns in [2, 3] {
      if best_move(game, turns) != wanted { shallower.add((game.phase(), turns)) }
    }

    expect game.make(
      if game.phase() == :playing { :play(rng.below(4)) } else { :draft(rng.below(3)) }
    )
  }

  // In each of these matches, a shallower search would have got a play and a draft wrong.
  expect shallower.size == 4
}

type TurnWithDraft = Int where 0 <= it < 22

test "the search finds what a plain one does, for every card" (seed: u32, turn: TurnWithDraft) {
  set_time_limit(120s)
  var game = Game.deal(seed), rng = random.new(seed)
  for _ in 0..turn {
    expect game.make(:play(rng.below(4))) and game.make(:draft(rng.below(3)))
  }

  depth = 1 + rng.below(4)
  expect List.filled_by(4, slot => sight_of(game).lead_by_play(slot, depth))
    == worths_in(game, depth)
  expect game.make(:play(rng.below(4)))
  expect List.filled_by(3, slot => sight_of(game).lead_by_draft(slot, depth))
    == worths_in(game, depth)
}

fn play_out(seed: Int, first: Opponent, second: Opponent) -> Game {
  var game = Game.deal(seed)
  while game.phase() != :over {
    opponent = if game.mover() == :first { first } else { second }
    if not game.make(opponent.choose_move(game)) { panic("the move was refused") }
  }

  game
}

// Each deal is played from both seats.
fn wins(one: Opponent, other: Opponent, deals: Int) -> Int {
  var won = 0
  for seed in 0..deals {
    if play_out(seed, one, other).leader() == Seat.first { won += 1 }
    if play_out(seed, other, one).leader() == Seat.second { won += 1 }
  }

  won
}

test "Echo beats Drip more often than not" { expect wins(:echo, :drip, 20) > 20 }

test "Undertow beats Echo more often than not" {
  set_time_limit(120s)
  expect wins(:undertow, :echo, 5) > 5
}
