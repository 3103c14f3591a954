// The 36 cards: each of the twelve pitches, in each of three octaves.

// A place on the dial, counted clockwise from C at the top.
pub type Pitch = Int where 0 <= it < 12

// How many half steps a piece has been moved up, or down if it's negative. 0 is as played.
pub type Shift = Int where -6 <= it <= 6

pub table Register | octave: Int {
  low              | 0
  middle           | 1
  high             | 2
}

pub data Card { pitch: Pitch, register: Register }

pub const shortest_ring = 2
pub const longest_ring = 7

const pitch_names: List<Text> = ["C", "C♯", "D", "E♭", "E", "F", "F♯", "G", "A♭", "A", "B♭", "B"]

pub fn pitch_name(pitch: Pitch) -> Str { pitch_names[pitch] }

// The pitch that's this many places clockwise round the dial.
pub fn step_from(pitch: Pitch, steps: Size) -> Pitch { (pitch + steps) % 12 }

// Where a pitch is on the dial once its piece has been moved.
pub fn shifted(pitch: Pitch, shift: Shift) -> Pitch {
  claim result - pitch - shift is -12 | 0 | 12

  (pitch + shift).floor_mod(12)
}

// How many semitones the card is above the lowest one.
pub fn Card.height(self) -> Int { @register.octave * 12 + @pitch }

// The number that's printed on the card. It drops by one with each half octave.
pub fn Card.turns(self) -> Int {
  claim shortest_ring <= result <= longest_ring
  claim result == match @register {
    :low => if @pitch < 6 { 7 } else { 6 }
    :middle => if @pitch < 6 { 5 } else { 4 }
    :high => if @pitch < 6 { 3 } else { 2 }
  }

  longest_ring - @height() / 6
}

pub proof fn lower_notes_ring_at_least_as_long(lower: Card, higher: Card) {
  claim if lower.height() <= higher.height() { lower.turns() >= higher.turns() }
  claim if lower.register.octave < higher.register.octave { lower.turns() > higher.turns() }
}

pub fn Card.name(self) -> Text { "{@register.name} {pitch_name(@pitch)}" }

// A note that's been moved may be in no register, so it's named by its pitch alone.
pub fn Card.shifted_name(self, shift: Shift) -> Text {
  if shift == 0 { @name() } else { pitch_name(shifted(@pitch, shift)) }
}

pub fn full_deck() -> List<Card> {
  claim result.size == 36 and every card: Card { result.count(it => it == card) == 1 }

  List.filled_by(36, height => Card { pitch: height % 12, register: Register.all[height / 12] })
}
