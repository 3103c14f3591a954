// The sentences that tell people what just happened, and what to do next.
import ./cards { Card, pitch_name }
import ./chords { Outcome }
import ./contest { Contest }
import ./game { outcome_after, seat_on }
import ./opponent { sight_of }
import ./words { signed }

// As in "Tender +4, clash with F −2".
pub fn describe(outcome: Outcome) -> Text {
  var parts = List<Text>()
  if outcome.chord is some(chord) { parts.push("{chord.shape.title} {signed(outcome.gain())}") }
  if not outcome.clashes.is_empty() {
    neighbors = outcome.clashes.map(pitch => pitch_name(pitch)).join(" and ")
    parts.push("clash with {neighbors} {signed(-outcome.cost())}")
  }

  if parts.is_empty() { "no chord" } else { parts.join(", ") }
}

pub fn news_of(contest: Contest, turn: Size) -> Text {
  name = contest.setup.name(seat_on(turn))
  "{name} played {contest.game.played[turn].name()}: {describe(contest.game.outcomes[turn])}."
}

pub fn latest_news(contest: Contest) -> Text {
  if contest.game.played.is_empty() { return "The water is still." }
  turn = contest.game.played.size - 1
  [news_of(contest, turn), aside(contest, turn) else ""].join(" ").trim()
}

// If the computer turned down more points because of what they'd leave open, this says so.
fn aside(contest: Contest, turn: Size) -> Text? {
  if contest.setup.is_person(seat_on(turn)) { return none }

  // Every turn is two moves.
  sight = sight_of((try Contest.replay(contest.setup, contest.moves[..2 * turn])).game)
  chosen = contest.game.played[turn]
  tempting = try sight.hand.max_by(card => sight.earns(card))
  if sight.earns(tempting) <= max(sight.earns(chosen), 0) { return none }
  if sight.leaves(tempting) <= max(sight.leaves(chosen), 0) { return none }

  "It held back {tempting.name()} ({signed(sight.earns(tempting))}), which would have left you "
    + "{signed(sight.leaves(tempting))}."
}

pub fn instruction(contest: Contest, lifted: Card?) -> Text {
  game = contest.game
  name = contest.setup.name(game.mover())
  if game.phase() is :closing | :over { return "The note rings out…" }
  if not contest.awaits_person() {
    return "{name} is {if game.phase() == :playing { "listening" } else { "drafting" }}…"
  }

  whose = if contest.setup.opponent is none { "{name}’s" } else { "Your" }
  if game.phase() == :drafting { return "{whose} draft: take one of the three cards." }
  card = lifted else return "{whose} turn: pick a card to try it."
  "{whose} {card.name()}: {describe(outcome_after(game.played, card))}."
}
