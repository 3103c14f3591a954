import random

test "a match reads back, wherever it was left" (setup: Setup) {
  var rng = random.new(setup.seed), moves = List<Move>()
  for turn in 0..24 {
    moves.push(:play(rng.below(4)))
    moves.push(if turn < 22 { :draft(rng.below(3)) } else { :close })
  }

  contest = Contest.replay(setup, moves[..rng.below(49)]) else panic("a move was refused")
  expect read(write(contest)) == contest
}

test "the notation stays as it is, since saved matches and links depend on it" {
  contest = read("echo-second-4711-2a0c") else panic("it wasn't read")
  expect contest.setup == Setup { seed: 4711, opponent: Opponent.echo, host: :second }
  expect contest.moves == [:play(2), :draft(0), :play(0), :draft(2)]
}

test "text that's damaged, or that breaks the rules, is refused" {
  expect read(each("", "echo-first-1", "siren-first-1-", "echo-third-1-", "echo-first-x-")) is none
  expect read(each("echo-first-4294967296-", "echo-first-1-4", "echo-first-1-♯")) is none
  expect read(each("echo-first-1-a", "echo-first-1-00", "echo-first-1-0z")) is none
}

test "a second try's id is a fifth part, and nothing else may be" {
  expect read("echo-second-4711-2a0c-52")?.setup.try_id == 52
  expect read("echo-second-4711-2a0c-{each("", "x", "52-1", "4294967296")}") is none
}
