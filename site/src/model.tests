// A plain model of the rules, for tests to compare with. It calls none of the real ones: it keeps a
// countdown for each pitch, and knows chords by the gaps between their notes.
import ./cards { Card }

const chords: List<(List<Int>, Int)> = [
  ([7, 5], 1),
  ([5, 2, 5], 3),
  ([3, 3, 6], 3),
  ([4, 4, 4], 3),
  ([4, 3, 5], 4),
  ([3, 4, 5], 4),
  ([4, 3, 3, 2], 7),
  ([3, 4, 3, 2], 7),
  ([2, 2, 3, 2, 3], 10),
]

pub fn printed_turns(card: Card) -> Int {
  (below_f_sharp, from_f_sharp) = match card.register {
    :low => (7, 6)
    :middle => (5, 4)
    :high => (3, 2)
  }

  if card.pitch < 6 { below_f_sharp } else { from_f_sharp }
}

// The cistern as the next card will find it.
pub data Cistern { countdowns: List<Int> = List.filled(12, 0) }

pub fn Cistern.after_all(played: [Card]) -> Cistern {
  var cistern = Cistern {}
  for card in played { cistern = cistern.after(card) }

  cistern
}

pub fn Cistern.after(self, card: Card) -> Cistern {
  var countdowns = copy @countdowns
  countdowns[card.pitch] = max(countdowns[card.pitch], printed_turns(card))
  Cistern { countdowns }.faded()
}

pub fn Cistern.faded(self) -> Cistern { Cistern { countdowns: @countdowns.map(left => left - 1) } }

pub fn Cistern.points(self, card: Card) -> Int {
  var best = 0
  for (gaps, points) in chords {
    for start in 0..gaps.size {
      var at: Int = card.pitch, is_whole = true
      for i in 0..gaps.size - 1 {
        at = (at + gaps[(start + i) % gaps.size]) % 12
        if @countdowns[at] <= 0 { is_whole = false }
      }

      if is_whole { best = max(best, points) }
    }
  }

  best - 2 * [1, 11].count(step => @countdowns[(card.pitch + step) % 12] > 0)
}
