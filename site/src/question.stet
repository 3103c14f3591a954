// The questions that are asked before a match is given up, or a piece is removed.
import widgets/dialog

import ./contest { Contest }
import ./shelf { Piece }

pub fn agrees_to_give_up(contest: Contest) -> Bool {
  claim if result { dialog.confirm(title: wording(contest)) returned true }

  await dialog.confirm(
    wording(contest),
    detail: if contest.game.phase() == :over {
      "It isn’t on the shelf, so only its link could bring it back once the new match begins."
    } else {
      "The new match would take its place, and it can’t be brought back."
    },
    accept: "Give it up",
    decline: "Keep my match",
    is_destructive: true,
  )
}

fn wording(contest: Contest) -> Text {
  rival = contest.setup.opponent?.title else "a friend"
  if contest.game.phase() == :over {
    return "Give up your piece with {rival}, which couldn’t be kept?"
  }

  "Give up your match against {rival}, on turn {contest.game.turn + 1}?"
}

pub fn agrees_to_remove(piece: Piece) -> Bool {
  claim if result {
    dialog.confirm(title: "Remove “{piece.title()}” from the shelf?") returned true
  }

  await dialog.confirm(
    "Remove “{piece.title()}” from the shelf?",
    detail: "Only its link could bring it back. Your record stays as it is.",
    accept: "Remove it",
    decline: "Keep it",
    is_destructive: true,
  )
}
