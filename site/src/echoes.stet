// Which notes count on a turn. Turns are numbered from 0, and one card is played on each, so a
// card's position among those played is the turn that it was played on. Nothing is aged or removed:
// what counts is always worked out afresh from that list.
import ./cards { Card, Pitch }

// A note that counts. `turns_left` includes the turn that was asked about.
pub data Echo { card: Card, key played_on: Size, turns_left: Int }

// The notes that count on this turn, oldest first. A note's first turn is the one it's played on.
pub fn echoes_on(played: [Card], turn: Size) -> List<Echo> {
  claim every echo in result {
    echo.played_on < played.size
      and echo.card == played[echo.played_on]
      and echo.played_on <= turn
      and echo.turns_left == echo.card.turns() - (turn - echo.played_on)
      and echo.turns_left >= 1
  }

  claim every start in 0..played.size {
    result.count(echo => echo.played_on == start)
      == if start <= turn < start + played[start].turns() { 1 } else { 0 }
  }

  var echoes = List<Echo>()
  for played_on, card in played {
    // Without this, the proof needs a long search.
    invariant every start in 0..played.size {
      echoes.count(echo => echo.played_on == start)
        == if start < played_on and start <= turn < start + played[start].turns() { 1 } else { 0 }
    }

    turns_left = played_on + card.turns() - turn
    if played_on <= turn and turns_left > 0 { echoes.push(Echo { card, played_on, turns_left }) }
  }

  echoes
}

// The places on the dial that are lit on this turn. A pitch may be listed more than once.
pub fn pitches_on(played: [Card], turn: Size) -> List<Pitch> {
  claim every pitch: Pitch {
    result.has(pitch) == any start in 0..played.size {
      played[start].pitch == pitch and start <= turn < start + played[start].turns()
    }
  }

  echoes_on(played, turn).map(echo => echo.card.pitch)
}
