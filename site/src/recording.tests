import math { tau }
import test_tabs { becomes_true }

import ./cards { pitch_name }
import ./page_helpers { finished, move_piece, open_match }

type Ear = left | right

// One channel's samples in a stretch of the file.
fn samples_at(file: [u8], ear: Ear, from_ms: Int, length_ms: Int) -> List<F64> {
  List.filled_by(length_ms * 32, i => {
    bits = file.le16(44 + 4 * (from_ms * 32 + i) + 2 * Int(ear)) else panic("the file is too short")
    F64(i16.wrap(bits)) / 32767.0
  })
}

// How much of one frequency there is in these samples.
fn strength_of(hertz: F64, samples: [F64]) -> F64 {
  var across = 0.0, along = 0.0
  for i, sample in samples {
    across += sample * (tau * hertz * F64(i) / 32_000.0).sin()
    along += sample * (tau * hertz * F64(i) / 32_000.0).cos()
  }

  across * across + along * along
}

fn hertz_of(height: Int) -> F64 { 130.81 * 2.0.pow(F64(height) / 12.0) }

// How strong each card's pitch is just after this moment, from the lowest card up.
fn strengths_at(file: [u8], at_ms: Int) -> List<Int> {
  (left, right) = (samples_at(file, :left, at_ms, 150), samples_at(file, :right, at_ms, 150))
  List.filled_by(36, height => {
    both = strength_of(hertz_of(height), left) + strength_of(hertz_of(height), right)
    both.to_int_clamped(0, 1_000_000_000)
  })
}

fn strongest(strengths: [Int]) -> Int {
  strengths.find_where(it => it == strengths.max()) else panic("there are no strengths")
}

fn loudest_card(file: [u8], at_ms: Int) -> Int { strongest(strengths_at(file, at_ms)) }

// An answer is soft, so it's found by which pitch grows the most on its beat. That may be an octave
// up, since an answer that's out of phase with its own hum leaves only its overtone to grow.
fn answers_in(file: [u8], bar: Int, count: Int) -> List<Text> {
  List.filled_by(count, i => {
    beat_ms = bar * 2400 + 600 + 300 * i
    (before, after) = (strengths_at(file, beat_ms - 150), strengths_at(file, beat_ms))
    "{pitch_name(strongest(List.filled_by(36, height => after[height] - before[height])) % 12)}"
  })
}

// The ear in which the card that begins this bar is louder.
fn nearer_ear(file: [u8], bar: Int, height: Int) -> Ear {
  left = strength_of(hertz_of(height), samples_at(file, :left, bar * 2400, 150))
  right = strength_of(hertz_of(height), samples_at(file, :right, bar * 2400, 150))
  if left > right { :left } else { :right }
}

fn peak_percent(samples: [F64]) -> Int {
  samples.map(sample => (100.0 * sample.abs()).to_int_clamped(0, 100)).max() else 0
}

test "the saved audio has the match's notes at their times, and doesn't clip" with test_tabs {
  set_time_limit(300s)
  tab = open_match("echo-first-{finished}")

  // The sound switch makes no difference to a recording.
  if each(false, true) { tab.click("Sound") }
  tab.double_click("Save as audio")
  expect becomes_true(10m, () => not tab.downloads().is_empty())
  expect tab.downloads().size == 1 and tab.is_visible("Save as audio")

  // The last of the 26 bars begins at 60 seconds, and has 8 more to die away.
  file = tab.downloads()[0].body
  expect file.size == 44 + 4 * 32 * 68_000
  expect List.filled_by(24, bar => loudest_card(file, bar * 2400))
    == [0, 24, 5, 21, 9, 16, 27, 1, 20, 30, 32, 29, 10, 8, 15, 12, 3, 31, 6, 22, 11, 18, 23, 26]

  // The last two bars have no new note, so those that still count answer, from the lowest up.
  expect answers_in(file, bar: 24, count: 4) == ["B", "F♯", "B", "D"]
  expect answers_in(file, bar: 25, count: 3) == ["B", "B", "D"]

  // A is on the left of the dial, and E flat is on the right.
  expect nearer_ear(file, 3, 21) == :left and nearer_ear(file, 6, 27) == :right
  for ear in Ear.all {
    expect 25 < peak_percent(samples_at(file, ear, 0, 68_000)) < 98

    // The last tone stops at 63 seconds, and the room's echo goes on for a while.
    expect samples_at(file, ear, 63_100, 400).any(sample => sample.abs() > 0.001)
    expect peak_percent(samples_at(file, ear, 67_000, 1000)) == 0
  }
}

// A step here waits for the recording, so site/test/moved_piece.py presses "Lower" during one.
test "the saved audio is in the key that's shown" with test_tabs {
  set_time_limit(300s)
  tab = open_match("echo-first-{finished}")
  move_piece(tab, 2)
  tab.click("Save as audio")
  expect becomes_true(10m, () => not tab.downloads().is_empty())

  file = tab.downloads()[0].body
  expect file.size == 44 + 4 * 32 * 68_000
  expect List.filled_by(24, bar => loudest_card(file, bar * 2400))
    == [2, 26, 7, 23, 11, 18, 29, 3, 22, 32, 34, 31, 12, 10, 17, 14, 5, 33, 8, 24, 13, 20, 25, 28]
  expect answers_in(file, bar: 25, count: 3) == ["C♯", "C♯", "E"]
}
