// The question that's asked before a match is given up.
import widgets/dialog

import ./contest { Contest }

pub fn agrees_to_give_up(contest: Contest) -> Bool {
  claim if result { dialog.confirm(title: wording(contest)) returned true }

  await dialog.confirm(
    wording(contest),
    detail: "The new match would take its place, and it can’t be brought back.",
    accept: "Give it up",
    decline: "Keep my match",
    is_destructive: true,
  )
}

fn wording(contest: Contest) -> Text {
  rival = contest.setup.opponent?.title else "a friend"
  "Give up your match against {rival}, on turn {contest.game.turn + 1}?"
}
