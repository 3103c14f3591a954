// What the dial shows at one moment.
import ./cards { Card, Pitch, Shift, shifted }
import ./chords { Outcome }
import ./echoes { Echo, echoes_on }
import ./game { Game, outcome_after }

// A note that has just been played, or that a player is thinking of, and what it earns.
pub data Splash { pitch: Pitch, outcome: Outcome, is_preview: Bool }

// Only this file can put notes in a scene, and it takes them all from `echoes_on`. They keep their
// cards when a piece is moved, and are drawn `shift` places on. The splash has been moved already.
pub type Scene {
  pub readonly turn: Size,
  pub readonly shift: Shift,
  pub readonly echoes: List<Echo>,
  pub readonly splash: Splash?,
}
  claim every echo in @echoes { echo.played_on <= @turn < echo.played_on + echo.card.turns() }

// The dial on a turn, with that turn's chord if its card has been played.
pub fn scene_on(played: [Card], turn: Size, shift: Shift = 0) -> Scene {
  claim result.turn == turn and result.shift == shift and result.echoes == echoes_on(played, turn)
  claim (result.splash is not none) == (turn < played.size)
  claim if result.splash is some(splash) {
    splash.pitch == shifted(played[turn].pitch, shift)
      and splash.outcome == outcome_after(played[..turn], played[turn]).shifted_by(shift)
      and not splash.is_preview
  }

  splash = played.get(turn).map(card => Splash {
    pitch: shifted(card.pitch, shift),
    outcome: outcome_after(played[..turn], card).shifted_by(shift),
    is_preview: false,
  })

  Scene { turn, shift, echoes: echoes_on(played, turn), splash }
}

// The dial before the next card is played, with the outline of what this one would make.
pub fn preview_of(played: [Card], card: Card) -> Scene {
  claim result.turn == played.size and result.echoes == echoes_on(played, played.size)
  claim result.shift == 0
  claim result.splash is some(splash)
    and splash.pitch == card.pitch
    and splash.outcome == outcome_after(played, card)
    and splash.is_preview

  splash = Splash { pitch: card.pitch, outcome: outcome_after(played, card), is_preview: true }
  Scene { turn: played.size, shift: 0, echoes: echoes_on(played, played.size), splash }
}

pub fn Scene.place_of(self, echo: Echo) -> Pitch { shifted(echo.card.pitch, @shift) }

// The notes to draw at one place on the dial. Each of a pitch's three cards may be among them.
pub fn Scene.echoes_at(self, pitch: Pitch) -> List<Echo> {
  claim every echo: Echo {
    result.count(it => it == echo)
      == if @place_of(echo) == pitch { @echoes.count(it => it == echo) } else { 0 }
  }

  @echoes.filter(echo => @place_of(echo) == pitch)
}

// The dial has a note at a place just when it counts and that's its pitch, moved by the shift.
// It never has a note twice.
pub proof fn each_place_has_its_counting_notes(
  played: [Card],
  turn: Size,
  shift: Shift,
  pitch: Pitch,
) {
  claim every start in 0..played.size {
    scene_on(played, turn, shift: shift).echoes_at(pitch).count(echo => echo.played_on == start)
      == if (played[start].pitch + shift + 12) % 12 == pitch
          and start <= turn < start + played[start].turns() {
            1
          } else {
            0
          }
  }
}

// The chord on the dial, in a match or in its playback, is the one that was scored.
pub proof fn the_dial_shows_what_was_scored(game: Game, turn: Size, shift: Shift) {
  claim if turn < game.played.size {
    scene_on(game.played, turn).splash?.outcome == game.outcomes[turn]
      and scene_on(game.played, turn, shift: shift).splash?.outcome
        == game.outcomes[turn].shifted_by(shift)
  }
}
