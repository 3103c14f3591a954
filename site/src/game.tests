import ./helpers { card, cards_named }
import ./model { Cistern }

test "a deal gives each player four cards and turns three face up" (seed: Int) {
  game = Game.deal(seed)
  expect (game.hand(:first).size, game.hand(:second).size, game.market.size) == (4, 4, 3)
  expect game.phase() == :playing and game.mover() == :first
}

test "deals differ, and any card can turn up in either hand or face up" {
  games = List.filled_by(200, seed => Game.deal(seed))
  expect Set.of(games.map(game => game.deck)).size == 200
  expect Set.of(games.flat_map(game => game.first_hand)).size == 36
  expect Set.of(games.flat_map(game => game.second_hand)).size == 36
  expect Set.of(games.flat_map(game => game.market)).size == 36
}

test "a turn is one play and then one draft" {
  var game = Game.deal(1)
  wanted = game.market[2]
  expect not game.make(:draft(0)) and not game.make(:close) and not game.make(:play(4))
  expect game.make(:play(0))
  expect not game.make(:play(0)) and not game.make(:close) and not game.make(:draft(3))
  expect game.make(:draft(2))
  expect game.hand(:first).has(wanted) and not game.market.has(wanted)
  expect game.mover() == :second
}

test "a note makes a chord on its last turn, and not on the one after" {
  expect outcome_after(cards_named("low C, high G"), card("low E")).points() == 4
  expect outcome_after(cards_named("high G, low C"), card("low E")).points() == 0
}

test "a note clashes on its last turn, and not on the one after" {
  expect outcome_after(cards_named("low D, high B"), card("low C")).points() == -2
  expect outcome_after(cards_named("high B, low D"), card("low C")).points() == 0
}

test "whole matches agree with a plain model" (seed: Int) {
  var game = Game.deal(seed), rng = random.new(seed)
  var cistern = Cistern {}, scores = [0, 0]
  for turn in 0..24 {
    slot = rng.below(4)
    chosen = game.hand(game.mover())[slot]
    scores[turn % 2] += cistern.points(chosen)
    cistern = cistern.after(chosen)

    expect game.make(:play(slot))
    expect game.make(if turn < 22 { :draft(rng.below(3)) } else { :close })
    expect [game.score(:first), game.score(:second)] == scores
  }

  expect game.phase() == :over and not game.make(:play(0))
}
