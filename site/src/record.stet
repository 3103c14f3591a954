// The host's wins, losses and draws against each computer opponent. counting.stet says which scores
// go into them.
import ./contest { Contest, Setup }
import ./opponent { Opponent }

// `setup` says which match it was. A score that's read from an older key has none.
pub data FinalScore { opponent: Opponent, own: Int, rival: Int, setup: Setup? }
pub data Record { wins: Int, losses: Int, draws: Int, best: Int }

// What a finished match adds to the record. One with a friend adds nothing, nor does a second try.
pub fn final_score(contest: Contest) -> FinalScore? {
  claim (result is none) == (contest.setup.opponent is none or contest.setup.try_id is not none)
  claim if result is some(score) {
    score.opponent == contest.setup.opponent
      and score.setup == contest.setup
      and score.own == contest.game.score(contest.setup.host)
      and score.rival == contest.game.score(contest.setup.host.other())
  }

  if contest.setup.is_second_try() { return none }
  FinalScore {
    opponent: try contest.setup.opponent,
    own: contest.game.score(contest.setup.host),
    rival: contest.game.score(contest.setup.host.other()),
    setup: contest.setup,
  }
}

pub fn against(opponent: Opponent, scores: [FinalScore]) -> Record? {
  claim (result is none) == every score in scores { score.opponent != opponent }
  claim if result is some(record) {
    record.wins == scores.count(it => it.opponent == opponent and it.own > it.rival)
      and record.losses == scores.count(it => it.opponent == opponent and it.own < it.rival)
      and record.draws == scores.count(it => it.opponent == opponent and it.own == it.rival)
      and (every score in scores { score.opponent != opponent or score.own <= record.best })
      and (any score in scores { score.opponent == opponent and score.own == record.best })
  }

  played = scores.filter(score => score.opponent == opponent)
  Record {
    wins: played.count(score => score.own > score.rival),
    losses: played.count(score => score.own < score.rival),
    draws: played.count(score => score.own == score.rival),
    best: try played.map(score => score.own).max(),
  }
}
