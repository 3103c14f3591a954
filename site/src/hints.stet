// The help that's offered to a person who is picking a card.
import ./cards { Card }
import ./chords { Chord, outcome_of }
import ./echoes { pitches_on }
import ./game { Game, outcome_after, turn_count }

// The different chords that the player to move could finish.
pub fn chords_in_reach(game: Game) -> List<Chord> {
  claim every chord: Chord {
    result.has(chord)
      == any card in game.hand(game.mover()) { outcome_after(game.played, card).chord == chord }
  }

  var chords = List<Chord>()
  for card in game.hand(game.mover()) {
    chord = outcome_after(game.played, card).chord else continue
    if not chords.has(chord) { chords.push(chord) }
  }

  chords
}

// What `reply` would score straight after `card`. It's none if the match would be over.
pub fn points_in_reply(played: [Card], card: Card, reply: Card) -> Int? {
  if played.size + 1 >= turn_count { return none }
  outcome_after(played + [card], reply).points()
}

// What a drafted card would score on its player's next turn, from the notes that will last until
// then. It can't allow for the note that comes between.
pub fn forecast(played: [Card], card: Card) -> Int {
  outcome_of(card.pitch, pitches_on(played, played.size + 1)).points()
}
