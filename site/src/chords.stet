// The chord shapes, and what a new note earns among the pitches that are still ringing.
import ./cards { Pitch, Shift, shifted, step_from }

// A shape's steps are its corners, counted clockwise from its root. It may be turned to any root.
pub table Shape | title: Str | theory: Str     | points: Int | steps: [Size] {
  open          | "Open"     | "fifth"         | 1           | [0, 7]
  floating      | "Floating" | "suspended"     | 3           | [0, 5, 7]
  uneasy        | "Uneasy"   | "diminished"    | 3           | [0, 3, 6]
  dreaming      | "Dreaming" | "augmented"     | 3           | [0, 4, 8]
  bright        | "Bright"   | "major"         | 4           | [0, 4, 7]
  tender        | "Tender"   | "minor"         | 4           | [0, 3, 7]
  restless      | "Restless" | "seventh"       | 7           | [0, 4, 7, 10]
  velvet        | "Velvet"   | "minor seventh" | 7           | [0, 3, 7, 10]
  radiant       | "Radiant"  | "six-nine"      | 10          | [0, 2, 4, 7, 9]
}

pub const clash_cost = 2

pub data Chord { shape: Shape, root: Pitch }

// What one note did. `clashes` has the ringing pitches that are next to it on the dial.
pub data Outcome { chord: Chord?, clashes: List<Pitch> }

pub fn Chord.pitches(self) -> List<Pitch> {
  claim result.size == @shape.steps.size
  claim every i in 0..result.size { result[i] == (@root + @shape.steps[i]) % 12 }

  @shape.steps.map(steps => step_from(@root, steps))
}

// Whether the new note is one corner of this chord, and all the others are ringing.
fn Chord.is_completed_by(self, new: Pitch, ringing: [Pitch]) -> Bool {
  pitches = @pitches()
  pitches.has(new) and pitches.all(pitch => pitch == new or ringing.has(pitch))
}

// Of chords that are worth the same, this picks the first in the table, and then the lowest root.
pub fn best_chord(new: Pitch, ringing: [Pitch]) -> Chord? {
  claim if result is some(chord) {
    chord.pitches().has(new)
      and every pitch in chord.pitches() { pitch == new or ringing.has(pitch) }
  }

  claim every other: Chord {
    if other.is_completed_by(new, ringing) {
      result is some(chord) and chord.shape.points >= other.shape.points
    }
  }

  var best: Chord? = none
  for shape in Shape.all {
    if best is some(chord) and chord.shape.points >= shape.points { continue }
    if completed_chord(shape, new, ringing) is some(chord) { best = chord }
  }

  best
}

// Turns one shape round the dial until the new note completes it.
fn completed_chord(shape: Shape, new: Pitch, ringing: [Pitch]) -> Chord? {
  claim if result is some(chord) { chord.shape == shape and chord.is_completed_by(new, ringing) }
  claim if result is none {
    every root: Pitch { not Chord { shape, root }.is_completed_by(new, ringing) }
  }

  for root in 0..12 {
    chord = Chord { shape, root }
    if chord.is_completed_by(new, ringing) { return chord }
  }

  none
}

// A neighbor clashes once, whatever its octave and however many of its cards are ringing.
pub fn clashes_with(new: Pitch, ringing: [Pitch]) -> List<Pitch> {
  claim every pitch: Pitch {
    result.count(it => it == pitch)
      == if ringing.has(pitch) and (pitch - new).abs() is 1 | 11 { 1 } else { 0 }
  }

  [step_from(new, 11), step_from(new, 1)].filter(neighbor => ringing.has(neighbor))
}

pub fn outcome_of(new: Pitch, ringing: [Pitch]) -> Outcome {
  claim result.chord == best_chord(new, ringing) and result.clashes == clashes_with(new, ringing)

  Outcome { chord: best_chord(new, ringing), clashes: clashes_with(new, ringing) }
}

pub fn Outcome.gain(self) -> Int { @chord?.shape.points else 0 }
pub fn Outcome.cost(self) -> Int { @clashes.size * clash_cost }

pub fn Outcome.points(self) -> Int {
  claim result == (@chord?.shape.points else 0) - 2 * @clashes.size

  @gain() - @cost()
}

// The chord is turned round the dial, and not looked for again, which might break a tie another
// way.
pub fn Outcome.shifted_by(self, shift: Shift) -> Outcome {
  claim result.chord?.shape == @chord?.shape and result.points() == @points()
  claim result.chord?.root == @chord.map(chord => shifted(chord.root, shift))
  claim result.clashes == @clashes.map(pitch => shifted(pitch, shift))
  claim if shift == 0 { result == self }

  Outcome {
    chord: @chord.map(chord => Chord { ..chord, root: shifted(chord.root, shift) }),
    clashes: @clashes.map(pitch => shifted(pitch, shift)),
  }
}

// Nobody is charged for building a shape that the page shows, since no chord clashes with itself.
pub proof fn no_chord_has_neighbors(chord: Chord, pitch: Pitch) {
  claim not (chord.pitches().has(pitch) and chord.pitches().has(step_from(pitch, 1)))
}

// A chord of more notes is always worth more, so nobody loses by completing the larger shape.
pub proof fn larger_chords_are_worth_more(smaller: Shape, larger: Shape) {
  claim if smaller.steps.size < larger.steps.size { 0 < smaller.points < larger.points }
}

// However many cards are ringing, a note scores one chord at most, and clashes twice at most.
pub proof fn a_note_scores_within_limits(new: Pitch, ringing: [Pitch]) {
  claim -4 <= outcome_of(new, ringing).points() <= 10
}

// A note can't win or lose anything by itself.
pub proof fn silence_scores_nothing(new: Pitch) { claim outcome_of(new, []).points() == 0 }
