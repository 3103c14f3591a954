import ./game { Seat }
import ./helpers { cards_named }

fn sight(played: Str, hand: Str, rival_hand: Str, market: Str = "") -> Sight {
  Sight {
    played: cards_named(played),
    hand: cards_named(hand),
    rival_hand: cards_named(rival_hand),
    market: cards_named(market),
  }
}

test "every opponent gives up a fifth that would leave a triad open" {
  risky = sight("low C", "high G, high C", "middle E")
  expect risky.earns(risky.hand[0]) == 1 and risky.leaves(risky.hand[0]) == 4
  expect each(Opponent.drip, Opponent.echo, Opponent.undertow).choose_play(risky) == 1
}

test "every opponent takes that fifth when the rival can't finish the triad" {
  safe = sight("low C", "high C, high G", "middle F♯")
  expect each(Opponent.drip, Opponent.echo, Opponent.undertow).choose_play(safe) == 1
}

test "what a card leaves is the rival's best reply, among the notes that will still count" {
  expect sight("low C", "high G", "high B, middle E, middle D").leaves(cards_named("high G")[0])
    == 4
  expect sight("high G", "low C", "middle E").leaves(cards_named("low C")[0]) == 0
}

test "the last note of a match leaves nothing open" {
  var last = sight("low C", "high C, high G", "middle E")
  last.played = List.filled(23, last.played[0])
  expect each(Opponent.drip, Opponent.echo, Opponent.undertow).choose_play(last) == 1
}

test "Echo drafts the card that will finish a chord" {
  expect Opponent.echo.choose_draft(sight("low C, low G", "", "high C", "high B, high E, high F♯"))
    == 1
}

fn play_out(seed: Int, first: Opponent, second: Opponent) -> Game {
  var game = Game.deal(seed)
  while game.phase() != :over {
    opponent = if game.mover() == :first { first } else { second }
    if not game.make(opponent.choose_move(game)) { panic("the move was refused") }
  }

  game
}

// Each deal is played from both seats.
fn wins(one: Opponent, other: Opponent, deals: Int) -> Int {
  var won = 0
  for seed in 0..deals {
    if play_out(seed, one, other).leader() == Seat.first { won += 1 }
    if play_out(seed, other, one).leader() == Seat.second { won += 1 }
  }

  won
}

test "Echo beats Drip more often than not" { expect wins(:echo, :drip, 20) > 20 }

test "Undertow beats Echo more often than not" {
  set_time_limit(120s)
  expect wins(:undertow, :echo, 5) > 5
}
