import ./cards { pitch_name }

fn pitch(name: Str) -> Pitch {
  for candidate in 0..12 {
    if pitch_name(candidate) == name { return candidate }
  }

  panic("there's no such pitch")
}

fn score(new: Str, ringing: Str) -> (Text, Int) {
  outcome = outcome_of(pitch(new), ringing.words().list().map(name => pitch(name)))
  name = outcome.chord.map(chord => "{pitch_name(chord.root)} {chord.shape.theory}") else "nothing"
  (name, outcome.points())
}

test "each shape is the chord that its name says" {
  expect score("C", "G") == ("C fifth", 1)
  expect score("D", "G A") == ("D suspended", 3)
  expect score("F", "B D") == ("B diminished", 3)
  expect score("E", "C A♭") == ("C augmented", 3)
  expect score("A", "F C") == ("F major", 4)
  expect score("E", "A C") == ("A minor", 4)
  expect score("F", "G B D") == ("G seventh", 7)
  expect score("D", "F A C") == ("D minor seventh", 7)
  expect score("A", "C D E G") == ("C six-nine", 10)
}

test "only the best chord scores, and not the smaller ones inside it" {
  expect score("E", "C G A") == ("A minor seventh", 7)
}

test "a chord that the new note isn't part of scores nothing" {
  expect score("D", "C E G") == ("G suspended", 3)
  expect score("B♭", "C E A♭") == ("nothing", 0)
}

test "a pitch that's already ringing can be played again to make its chord" {
  expect score("C", "C E G") == ("C major", 4)
  expect score("C", "C C") == ("nothing", 0)
}

test "each neighboring pitch costs two points, with or without a chord" {
  expect score("C", "B") == ("nothing", -2)
  expect score("B", "C C") == ("nothing", -2)
  expect score("D", "C♯ E♭") == ("nothing", -4)
  expect score("E", "C F G") == ("C major", 2)
}

test "turning the whole dial doesn't change a note's points" (
  new: Pitch,
  ringing: List<Pitch>,
  steps: Pitch,
) {
  turned = outcome_of(step_from(new, steps), ringing.map(it => step_from(it, steps)))
  expect turned.points() == outcome_of(new, ringing).points()
}

test "a chord that's moved keeps its root, even if another corner is now the lowest" {
  moved = outcome_of(pitch("C"), [pitch("E"), pitch("A♭"), pitch("B"), pitch("C♯")]).shifted_by(-1)
  expect moved.clashes == [pitch("B♭"), pitch("C")]
  expect outcome_of(pitch("C"), [pitch("E"), pitch("A♭")]).shifted_by(-1).chord
    == Chord { shape: :dreaming, root: pitch("B") }
}
