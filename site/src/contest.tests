test "a person and the computer each move only on their own turn" {
  var contest = Contest(Setup { seed: 1, opponent: Opponent.echo, host: :second })
  expect not contest.choose(:play(0))
  contest.carry_on()
  expect not contest.choose(:draft(0))
  contest.carry_on()
  contest.carry_on()
  expect contest.moves.size == 2 and contest.choose(:play(0))
}

test "two friends move for both seats" {
  var contest = Contest(Setup { seed: 1, opponent: none, host: :first })
  for move in [Move.play(0), Move.draft(0), Move.play(3), Move.draft(2)] {
    expect contest.choose(move)
  }

  expect (contest.setup.name(:first), contest.setup.name(:second)) == ("Amber", "Azure")
}
