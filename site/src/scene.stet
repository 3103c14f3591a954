// What the dial shows at one moment.
import ./cards { Card, Pitch }
import ./chords { Outcome }
import ./echoes { Echo, echoes_on }
import ./game { outcome_after }

// A note that has just been played, or that a player is thinking of, and what it earns.
pub data Splash { pitch: Pitch, outcome: Outcome, is_preview: Bool }

// Only this file can put notes in a scene, and it takes them all from `echoes_on`.
pub type Scene {
  pub readonly turn: Size,
  pub readonly echoes: List<Echo>,
  pub readonly splash: Splash?,
}
  claim every echo in @echoes { echo.played_on <= @turn < echo.played_on + echo.card.turns() }

// The dial on a turn, with that turn's chord if its card has been played.
pub fn scene_on(played: [Card], turn: Size) -> Scene {
  claim result.turn == turn and result.echoes == echoes_on(played, turn)

  splash = played.get(turn).map(card => Splash {
    pitch: card.pitch,
    outcome: outcome_after(played[..turn], card),
    is_preview: false,
  })

  Scene { turn, echoes: echoes_on(played, turn), splash }
}

// The dial before the next card is played, with the outline of what this one would make.
pub fn preview_of(played: [Card], card: Card) -> Scene {
  claim result.turn == played.size and result.echoes == echoes_on(played, played.size)

  splash = Splash { pitch: card.pitch, outcome: outcome_after(played, card), is_preview: true }
  Scene { turn: played.size, echoes: echoes_on(played, played.size), splash }
}

pub fn Scene.echoes_at(self, pitch: Pitch) -> List<Echo> {
  @echoes.filter(echo => echo.card.pitch == pitch)
}
