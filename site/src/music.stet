// Turns a match into music. Each turn is one slow bar: the new note is struck, its chord glints
// above it, and the older notes that still count answer from the lowest up. A bar sounds the same
// during the match as it does in the playback.
import ./cards { Card, Shift }
import ./chords { Chord }
import ./echoes { Echo }
import ./game { outcome_after }
import ./scene { scene_on }

pub const bar_ms = 2400
const beat_ms = bar_ms / 8

pub type Voice = strike | answer | hum | glint

// `height` is in semitones above the lowest card, and `loudness` is a percentage.
pub data Tone { voice: Voice, height: Int, start_ms: Int, length_ms: Int, loudness: Int }

// The lowest card is the C below middle C, which is 21 semitones under the A at 440 Hz.
pub fn Tone.hertz(self) -> F64 { 440.0 * 2.0.pow(F64(@height - 21) / 12.0) }

// The piece goes on after the last card, until every note has had all of its turns.
pub fn bar_count(played: [Card]) -> Size {
  claim every turn in 0..played.size { turn + played[turn].turns() <= result }
  claim result == 0 or any turn in 0..played.size { turn + played[turn].turns() == result }

  var count: Size = 0
  for turn, card in played { count = max(count, turn + card.turns()) }

  count
}

spec fn counts_on(played: [Card], turn: Size, pitch: Int) -> Bool {
  any start in 0..played.size {
    played[start].pitch == pitch and start <= turn < start + played[start].turns()
  }
}

pub fn bar(played: [Card], turn: Size) -> List<Tone> {
  // The turn's own card is struck, once, and every note that counts hums.
  claim result.count(tone => tone.voice == :strike) == if turn < played.size { 1 } else { 0 }
  claim every tone in result {
    if tone.voice == :strike {
      tone.height == played.get(turn)?.height() and tone.start_ms == 0
    }
  }

  claim every start in 0..played.size {
    if start <= turn < start + played[start].turns() {
      any tone in result { tone.voice == :hum and tone.height == played[start].height() }
    }
  }

  // No pitch is heard that doesn't count.
  claim every tone in result { counts_on(played, turn, tone.height % 12) }

  // Every note of the chord that was scored glints.
  claim if turn < played.size and outcome_after(played[..turn], played[turn]).chord is some(chord) {
    every pitch in chord.pitches() {
      any tone in result { tone.voice == :glint and tone.height % 12 == pitch }
    }
  }

  // No tone is empty. A strike is no longer than its note's turns, and a hum fills its bar and
  // at most a quarter of the next.
  claim every tone in result {
    tone.loudness > 0 and match tone.voice {
      :strike => 0 < tone.length_ms <= played[turn].turns() * bar_ms
      :hum => tone.start_ms == 0 and bar_ms <= tone.length_ms <= bar_ms + bar_ms / 4
      :answer | :glint => 0 < tone.length_ms < bar_ms
    }
  }

  scene = scene_on(played, turn)
  var tones = scene.echoes.map(echo => hum(echo))
  if played.get(turn) is some(card) { tones.push(strike(card)) }
  if scene.splash?.outcome.chord is some(chord) { tones.append(glints(chord)) }

  older = scene.echoes.filter(echo => echo.played_on < turn).sorted_by(echo => echo.card.height())
  tones + List.filled_by(older.size, i => answer(older[i], beat: 2 + i))
}

// The tones are moved, and not the cards, since a card's height also sets how long it rings.
pub fn shifted_bar(played: [Card], turn: Size, shift: Shift) -> List<Tone> {
  spec as_played = bar(played, turn)
  claim result.size == as_played.size
  claim every i in 0..result.size {
    result[i].height - as_played[i].height == shift
      and Tone { ..result[i], height: as_played[i].height } == as_played[i]
  }

  bar(played, turn).map(tone => Tone { ..tone, height: tone.height + shift })
}

// In any key, someone who sings what the dial shows is in tune with all that they hear.
pub proof fn what_is_heard_is_on_the_dial(played: [Card], turn: Size, shift: Shift) {
  spec scene = scene_on(played, turn, shift: shift)
  claim every tone in shifted_bar(played, turn, shift) {
    any echo in scene.echoes { scene.place_of(echo) == tone.height.floor_mod(12) }
  }
}

// A card that's only being tried is heard softly, over the notes that it would join.
pub fn audition(played: [Card], card: Card) -> List<Tone> {
  tried = Tone {
    voice: :answer,
    height: card.height(),
    start_ms: 0,
    length_ms: 1500,
    loudness: 100,
  }

  scene_on(played, played.size).echoes.map(echo => Tone { ..hum(echo), length_ms: 1500 }) + [tried]
}

fn strike(card: Card) -> Tone {
  Tone {
    voice: :strike,
    height: card.height(),
    start_ms: 0,
    length_ms: 1000 * card.turns() + 1000,
    loudness: 100,
  }
}

// A hum runs a little into the next bar, so that a long note has no gaps.
fn hum(echo: Echo) -> Tone {
  Tone {
    voice: :hum,
    height: echo.card.height(),
    start_ms: 0,
    length_ms: bar_ms + 2 * beat_ms,
    loudness: strength(echo),
  }
}

fn answer(echo: Echo, beat: Int = 0) -> Tone {
  Tone {
    voice: :answer,
    height: echo.card.height(),
    start_ms: beat * beat_ms,
    length_ms: 1800,
    loudness: strength(echo),
  }
}

fn glints(chord: Chord) -> List<Tone> {
  claim every tone in result {
    tone.voice == :glint and any pitch in chord.pitches() { pitch == tone.height % 12 }
  }

  claim every pitch in chord.pitches() {
    any tone in result { tone.height % 12 == pitch }
  }

  claim every tone in result { tone.loudness > 0 and 0 < tone.length_ms < bar_ms }

  steps = chord.shape.steps
  List.filled_by(steps.size, i => Tone {
    voice: :glint,
    height: 24 + chord.root + steps[i],
    start_ms: 90 * (i + 1),
    length_ms: 1600,
    loudness: 100,
  })
}

// A note gets quieter as its turns run out.
fn strength(echo: Echo) -> Int {
  claim if echo.turns_left >= 0 { result > 0 }

  30 + 70 * echo.turns_left / echo.card.turns()
}
