import ./helpers { card, cards_named }

fn heights(tones: [Tone], voice: Voice) -> List<Int> {
  tones.filter(tone => tone.voice == voice).map(tone => tone.height)
}

test "cards are in tune, from the C below middle C" {
  notes = cards_named("low C, middle C, middle A, high B")
  expect notes.map(it => strike(it).hertz().to_fixed(1)) == ["130.8", "261.6", "440.0", "987.8"]
}

test "a bar strikes the new note, rolls its chord, and answers from the lowest note up" {
  tones = bar(cards_named("middle G, low C, high E"), 2)
  expect heights(tones, :strike) == [28]
  expect heights(tones, :glint) == [24, 28, 31]
  expect heights(tones, :answer) == [0, 19]
  expect tones.filter(tone => tone.voice == :answer).map(tone => tone.start_ms) == [600, 900]
}

test "a note hums in one bar for each of its turns, more softly each time" {
  bars = List.filled_by(4, turn => bar([card("high C")], turn).filter(tone => tone.voice == :hum))
  expect bars.map(hums => hums.map(tone => tone.loudness)) == [[100], [76], [53], []]
}

test "a lower note's strike rings for longer" {
  notes = cards_named("low C, middle C, high B")
  expect notes.map(it => strike(it).length_ms) == [8000, 6000, 3000]
}

test "a card that's tried is heard over the notes that it would join, and no others" {
  tones = audition(cards_named("high G, low C, middle E"), card("middle A"))
  expect heights(tones, :hum) == [0, 16] and heights(tones, :answer) == [21] and tones.size == 3
}

test "the piece lasts until the longest note has faded" {
  expect bar_count(cards_named("low C, high B")) == 7 and bar_count([]) == 0
}

test "a bar has just the pitches that count on its turn" (played: List<Card>) {
  for turn in 0..played.size + 8 {
    var counting = Set<Int>()
    for start, it in played {
      if start <= turn < start + it.turns() { counting.add(it.pitch) }
    }

    tones = bar(played, turn)
    expect Set.of(tones.map(tone => tone.height % 12)) == counting
    expect tones.all(tone => tone.start_ms < bar_ms)
  }
}

test "a bar that's moved keeps its shape and its timing, even past the lowest card or the highest" {
  played = cards_named("middle G, low C, high E")
  lower = shifted_bar(played, 2, -6)
  expect heights(lower, :strike) == [22] and heights(lower, :glint) == [18, 22, 25]
  expect heights(lower, :answer) == [-6, 13] and heights(lower, :hum) == [13, -6, 22]
  expect lower.map(tone => (tone.start_ms, tone.length_ms, tone.loudness))
    == bar(played, 2).map(tone => (tone.start_ms, tone.length_ms, tone.loudness))

  expect shifted_bar([card("low C")], 0, -6).all(tone => tone.hertz().to_fixed(1) == "92.5")
  expect shifted_bar([card("high B")], 0, 6).all(tone => tone.hertz().to_fixed(1) == "1396.9")
}
