// The host's wins, losses and draws against each computer opponent.
import ./contest { Contest, Setup }
import ./opponent { Opponent }

// `setup` says which match it was. Scores that an earlier version of the page stored have none.
pub data FinalScore { opponent: Opponent, own: Int, rival: Int, setup: Setup? }
pub data Record { wins: Int, losses: Int, draws: Int, best: Int }

// What a finished match adds to the record. One with a friend adds nothing, nor does a second try.
pub fn final_score(contest: Contest) -> FinalScore? {
  claim (result is none) == (contest.setup.opponent is none or contest.setup.try_id is not none)
  claim if result is some(score) {
    score.opponent == contest.setup.opponent
      and score.setup == contest.setup
      and score.own == contest.game.score(contest.setup.host)
      and score.rival == contest.game.score(contest.setup.host.other())
  }

  if contest.setup.is_second_try() { return none }
  FinalScore {
    opponent: try contest.setup.opponent,
    own: contest.game.score(contest.setup.host),
    rival: contest.game.score(contest.setup.host.other()),
    setup: contest.setup,
  }
}

// Two tabs may each have stored an ending of one match at the same instant.
pub fn one_for_each_match(scores: [FinalScore]) -> List<FinalScore> {
  claim every score in result { scores.has(score) }
  claim every score in scores {
    score.setup is none or result.count(it => it.setup == score.setup) == 1
  }

  claim result.filter(it => it.setup is none) == scores.filter(it => it.setup is none)

  var counted = List<FinalScore>(), seen = Set<Setup?>()
  for score in scores {
    if score.setup is none or not seen.has(score.setup) { counted.push(score) }
    seen.add(score.setup)
  }

  counted
}

pub fn against(opponent: Opponent, scores: [FinalScore]) -> Record? {
  claim (result is none) == every score in scores { score.opponent != opponent }
  claim if result is some(record) {
    record.wins == scores.count(it => it.opponent == opponent and it.own > it.rival)
      and record.losses == scores.count(it => it.opponent == opponent and it.own < it.rival)
      and record.draws == scores.count(it => it.opponent == opponent and it.own == it.rival)
      and (every score in scores { score.opponent != opponent or score.own <= record.best })
      and (any score in scores { score.opponent == opponent and score.own == record.best })
  }

  played = scores.filter(score => score.opponent == opponent)
  Record {
    wins: played.count(score => score.own > score.rival),
    losses: played.count(score => score.own < score.rival),
    draws: played.count(score => score.own == score.rival),
    best: try played.map(score => score.own).max(),
  }
}
