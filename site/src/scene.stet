// What the dial shows at one moment.
import ./cards { Card, Pitch }
import ./chords { Outcome }
import ./echoes { Echo, echoes_on }
import ./game { Game, outcome_after }

// A note that has just been played, or that a player is thinking of, and what it earns.
pub data Splash { pitch: Pitch, outcome: Outcome, is_preview: Bool }

// Only this file can put notes in a scene, and it takes them all from `echoes_on`.
pub type Scene {
  pub readonly turn: Size,
  pub readonly echoes: List<Echo>,
  pub readonly splash: Splash?,
}
  claim every echo in @echoes { echo.played_on <= @turn < echo.played_on + echo.card.turns() }

// The dial on a turn, with that turn's chord if its card has been played.
pub fn scene_on(played: [Card], turn: Size) -> Scene {
  claim result.turn == turn and result.echoes == echoes_on(played, turn)
  claim (result.splash is not none) == (turn < played.size)
  claim if result.splash is some(splash) {
    splash.pitch == played[turn].pitch
      and splash.outcome == outcome_after(played[..turn], played[turn])
      and not splash.is_preview
  }

  splash = played.get(turn).map(card => Splash {
    pitch: card.pitch,
    outcome: outcome_after(played[..turn], card),
    is_preview: false,
  })

  Scene { turn, echoes: echoes_on(played, turn), splash }
}

// The dial before the next card is played, with the outline of what this one would make.
pub fn preview_of(played: [Card], card: Card) -> Scene {
  claim result.turn == played.size and result.echoes == echoes_on(played, played.size)
  claim result.splash is some(splash)
    and splash.pitch == card.pitch
    and splash.outcome == outcome_after(played, card)
    and splash.is_preview

  splash = Splash { pitch: card.pitch, outcome: outcome_after(played, card), is_preview: true }
  Scene { turn: played.size, echoes: echoes_on(played, played.size), splash }
}

// The notes to draw at one place on the dial. Each of a pitch's three cards may be among them.
pub fn Scene.echoes_at(self, pitch: Pitch) -> List<Echo> {
  claim every echo: Echo {
    result.count(it => it == echo)
      == if echo.card.pitch == pitch { @echoes.count(it => it == echo) } else { 0 }
  }

  @echoes.filter(echo => echo.card.pitch == pitch)
}

// The dial has a note at a place just when it counts and that's its pitch, and never has it twice.
pub proof fn each_place_has_its_counting_notes(played: [Card], turn: Size, pitch: Pitch) {
  claim every start in 0..played.size {
    scene_on(played, turn).echoes_at(pitch).count(echo => echo.played_on == start)
      == if played[start].pitch == pitch and start <= turn < start + played[start].turns() {
        1
      } else {
        0
      }
  }
}

// The chord on the dial, in a match or in its playback, is the one that was scored.
pub proof fn the_dial_shows_what_was_scored(game: Game, turn: Size) {
  claim if turn < game.played.size {
    scene_on(game.played, turn).splash?.outcome == game.outcomes[turn]
  }
}
