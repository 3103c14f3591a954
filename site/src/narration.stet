// The sentences that tell people what just happened, and what to do next.
import ./cards { Card, Shift, pitch_name }
import ./chords { Outcome }
import ./contest { Contest }
import ./game { Game, Seat, outcome_after, seat_on }
import ./opponent { sight_of }
import ./words { signed }

// As in "Tender +4, clash with F −2".
pub fn describe(outcome: Outcome) -> Text {
  var parts = List<Text>()
  if outcome.chord is some(chord) { parts.push("{chord.shape.title} {signed(outcome.gain())}") }
  if not outcome.clashes.is_empty() {
    neighbors = outcome.clashes.map(pitch => pitch_name(pitch)).join(" and ")
    parts.push("clash with {neighbors} {signed(-outcome.cost())}")
  }

  if parts.is_empty() { "no chord" } else { parts.join(", ") }
}

pub fn news_of(contest: Contest, turn: Size, shift: Shift = 0) -> Text {
  name = contest.setup.name(seat_on(turn))
  note = contest.game.played[turn].shifted_name(shift)
  "{name} played {note}: {describe(contest.game.outcomes[turn].shifted_by(shift))}."
}

pub fn latest_news(contest: Contest) -> Text {
  if contest.game.played.is_empty() { return "The water is still." }
  turn = contest.game.played.size - 1
  [news_of(contest, turn), aside(contest, turn) else ""].join(" ").trim()
}

// If the computer turned down more points because of what they'd leave open, this says so.
fn aside(contest: Contest, turn: Size) -> Text? {
  if contest.setup.is_person(seat_on(turn)) { return none }

  // Every turn is two moves.
  earlier = Contest.replay(contest.setup, contest.moves[..2 * turn]) else panic("a match replays")
  sight = sight_of(earlier.game)
  chosen = contest.game.played[turn]
  tempting = sight.hand.max_by(card => sight.earns(card)) else panic("it had a card to play")
  if sight.earns(tempting) <= max(sight.earns(chosen), 0) { return none }
  if sight.leaves(tempting) <= max(sight.leaves(chosen), 0) { return none }

  "It held back {tempting.name()} ({signed(sight.earns(tempting))}), which would have left you "
    + "{signed(sight.leaves(tempting))}."
}

pub fn instruction(contest: Contest, lifted: Card?) -> Text {
  game = contest.game
  name = contest.setup.name(game.mover())
  if game.phase() is :closing | :over { return "The note rings out…" }
  if not contest.awaits_person() {
    return "{name} is {if game.phase() == :playing { "listening" } else { "drafting" }}…"
  }

  whose = if contest.setup.opponent is none { "{name}’s" } else { "Your" }
  if game.phase() == :drafting { return "{whose} draft: take one of the three cards." }
  card = lifted else return "{whose} turn: pick a card to try it."
  "{whose} {card.name()}: {describe(outcome_after(game.played, card))}."
}

pub fn verdict(contest: Contest) -> Text {
  game = contest.game
  winner = game.leader() else return "A draw, in harmony"
  is_you = winner == contest.setup.host and contest.setup.opponent is not none
  margin = game.score(winner) - game.score(winner.other())
  "{contest.setup.name(winner)} {if is_you { "win" } else { "wins" }} by {margin}"
}

// As in "9 chords, 1 clash".
pub fn tally(game: Game, seat: Seat) -> Text {
  var chords = 0, clashes = 0
  for turn, outcome in game.outcomes {
    if seat_on(turn) != seat { continue }
    if outcome.chord is not none { chords += 1 }
    clashes += outcome.clashes.size
  }

  "{chords.with_noun("chord", "chords")}, {clashes.with_noun("clash", "clashes")}"
}

// The first of the turns that scored the most.
pub fn best_turn(game: Game) -> Size {
  most = game.outcomes.map(outcome => outcome.points()).max()
  game.outcomes.find_where(outcome => outcome.points() == most) else panic("a turn has been played")
}

// What the dial shows at this position in the playback.
pub fn caption(contest: Contest, position: Size?, shift: Shift) -> Text {
  best = best_turn(contest.game)
  turn = position
    else return "The best turn was number {best + 1}. {news_of(contest, best, shift: shift)}"
  if turn >= contest.game.played.size { return "The last notes fade." }
  "Turn {turn + 1}. {news_of(contest, turn, shift: shift)}"
}
