import ./helpers { card, cards_named }

test "a deal gives each player four cards and turns three face up" (seed: Int) {
  game = Game.deal(seed)
  expect (game.hand(:first).size, game.hand(:second).size, game.market.size) == (4, 4, 3)
  expect game.phase() == :playing and game.mover() == :first
}

test "a turn is one play and then one draft" {
  var game = Game.deal(1)
  wanted = game.market[2]
  expect not game.make(:draft(0)) and not game.make(:close) and not game.make(:play(4))
  expect game.make(:play(0))
  expect not game.make(:play(0)) and not game.make(:close) and not game.make(:draft(3))
  expect game.make(:draft(2))
  expect game.hand(:first).has(wanted) and not game.market.has(wanted)
  expect game.mover() == :second
}

test "a note makes a chord on its last turn, and not on the one after" {
  expect outcome_after(cards_named("low C, high G"), card("low E")).points() == 4
  expect outcome_after(cards_named("high G, low C"), card("low E")).points() == 0
}

test "a note clashes on its last turn, and not on the one after" {
  expect outcome_after(cards_named("low D, high B"), card("low C")).points() == -2
  expect outcome_after(cards_named("high B, low D"), card("low C")).points() == 0
}

// The model keeps a countdown for each pitch, and knows chords by the gaps between their notes.
const model_chords: List<(List<Int>, Int)> = [
  ([7, 5], 1),
  ([5, 2, 5], 3),
  ([3, 3, 6], 3),
  ([4, 4, 4], 3),
  ([4, 3, 5], 4),
  ([3, 4, 5], 4),
  ([4, 3, 3, 2], 7),
  ([3, 4, 3, 2], 7),
  ([2, 2, 3, 2, 3], 10),
]

fn model_points(new: Int, countdowns: [Int]) -> Int {
  var best = 0
  for (gaps, points) in model_chords {
    for start in 0..gaps.size {
      var at = new, is_whole = true
      for i in 0..gaps.size - 1 {
        at = (at + gaps[(start + i) % gaps.size]) % 12
        if countdowns[at] <= 0 { is_whole = false }
      }

      if is_whole { best = max(best, points) }
    }
  }

  best - 2 * [1, 11].count(step => countdowns[(new + step) % 12] > 0)
}

test "whole matches agree with a plain model" (seed: Int) {
  var game = Game.deal(seed), rng = random.new(seed)
  var countdowns = [0; 12], scores = [0, 0]
  for turn in 0..24 {
    slot = rng.below(4)
    chosen = game.hand(game.mover())[slot]
    scores[turn % 2] += model_points(chosen.pitch, countdowns)
    countdowns[chosen.pitch] = max(countdowns[chosen.pitch], chosen.turns())
    for edit left in countdowns { left -= 1 }

    expect game.make(:play(slot))
    expect game.make(if turn < 22 { :draft(rng.below(3)) } else { :close })
    expect [game.score(:first), game.score(:second)] == scores
  }

  expect game.phase() == :over and not game.make(:play(0))
}
