import random

import ./contest { Setup }
import ./model { Cistern }
import ./opponent { Opponent }

// By the model, what a card earns and the most that it leaves the other hand.
fn weigh(game: Game, card: Card) -> (Int, Int) {
  cistern = Cistern.after_all(game.played)
  replies = game.hand(game.mover().other()).map(reply => cistern.after(card).points(reply))
  (cistern.points(card), if game.turn == 23 { 0 } else { replies.max() else 0 })
}

// The computer's best-scoring card was held back if it beat both the chosen one and zero, in what
// it earned and in what it left.
fn expected_aside(before: Game, chosen: Card) -> Text? {
  best = try before.hand(before.mover()).max_by(card => weigh(before, card).0)
  (earned, left) = weigh(before, chosen)
  (best_earns, best_leaves) = weigh(before, best)
  if best_earns <= max(earned, 0) or best_leaves <= max(left, 0) { return none }
  "It held back {best.name()} (+{best_earns}), which would have left you +{best_leaves}."
}

test "what the computer says it held back is true, and it's never said of a person" {
  set_time_limit(120s)
  opponent = each(Opponent.echo, Opponent.undertow)
  var said = 0
  for seed in 0..5 {
    var contest = Contest(Setup { seed: u32(seed), opponent, host: :first }), rng = random.new(seed)
    for turn in 0..24 {
      before = copy contest.game
      if turn % 2 == 0 {
        expect contest.choose(:play(rng.below(4))) and aside(contest, turn) is none
      } else {
        contest.carry_on()
        expect aside(contest, turn) == expected_aside(before, contest.game.played[turn])
        if aside(contest, turn) is not none { said += 1 }
      }

      if not contest.choose(:draft(0)) { contest.carry_on() }
    }
  }

  expect said > 0
}
