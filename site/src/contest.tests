test "a person and the computer each move only on their own turn" {
  var contest = Contest(Setup { seed: 1, opponent: Opponent.echo, host: :second })
  expect not contest.choose(:play(0))
  contest.carry_on()
  expect not contest.choose(:draft(0))
  contest.carry_on()
  contest.carry_on()
  expect contest.moves.size == 2 and contest.choose(:play(0))
}

test "two friends move for both seats" {
  var contest = Contest(Setup { seed: 1, opponent: none, host: :first })
  for move in [Move.play(0), Move.draft(0), Move.play(3), Move.draft(2)] {
    expect contest.choose(move)
  }

  expect (contest.setup.name(:first), contest.setup.name(:second)) == ("Amber", "Azure")
}

// The host takes the first card each time. These are the first four turns of the computer's.
fn opening_of(opponent: Opponent) -> List<Move> {
  var contest = Contest(Setup { seed: 3, opponent, host: :second })
  var moves = List<Move>()
  for _ in 0..4 {
    for _ in 0..2 {
      chosen = opponent.choose_move(contest.game)
      contest.carry_on()
      expect contest.moves.last() == chosen
      moves.push(chosen)
    }

    expect contest.choose(:play(0)) and contest.choose(:draft(0))
  }

  moves
}

test "the opponent that was picked makes the computer's moves, and no two play alike" {
  expect Set.of(Opponent.all.map(opponent => opening_of(opponent))).size == 3
}
