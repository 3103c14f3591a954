// How the page puts figures and chords into words.
import ./cards { Shift, pitch_name }
import ./chords { Chord }
import ./echoes { Echo }

pub fn signed(points: Int) -> Text {
  if points > 0 { "+{points}" } else { with_minus(points) }
}

// A real minus sign is as wide as a plus, where a hyphen is easy to miss.
pub fn with_minus(points: Int) -> Text {
  if points < 0 { "−{points.abs()}" } else { "{points}" }
}

expect [signed(4), signed(0), signed(-2)] == ["+4", "0", "−2"]

pub fn chord_name(chord: Chord) -> Text { "{pitch_name(chord.root)} {chord.shape.theory}" }

// The dial, for someone who can't see it.
pub fn describe_dial(echoes: [Echo], shift: Shift) -> Text {
  if echoes.is_empty() { return "The dial. Nothing is ringing." }
  notes = echoes.map(
    echo => "{echo.card.shifted_name(shift)} for {echo.turns_left.with_noun("turn", "turns")}"
  )
  "The dial. Ringing: {notes.join(", ")}."
}
