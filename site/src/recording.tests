import math { tau }
import test_tabs { becomes_true }

import ./page_helpers { finished, open_match }

// The left channel's samples in a stretch of the file.
fn samples_at(file: [u8], from_ms: Int, length_ms: Int) -> List<F64> {
  List.filled_by(length_ms * 32, i => {
    bits = file.le16(44 + 4 * (from_ms * 32 + i)) else panic("the file is too short")
    F64(i16.wrap(bits)) / 32767.0
  })
}

// How much of one frequency there is in these samples.
fn strength_of(hertz: F64, samples: [F64]) -> F64 {
  var across = 0.0, along = 0.0
  for i, sample in samples {
    across += sample * (tau * hertz * F64(i) / 32_000.0).sin()
    along += sample * (tau * hertz * F64(i) / 32_000.0).cos()
  }

  across * across + along * along
}

// The card, from 0 to 35, whose pitch is loudest at the start of this bar.
fn loudest_card(file: [u8], bar: Int) -> Int? {
  samples = samples_at(file, bar * 2400, 150)
  List
    .filled_by(36, i => i)
    .max_by(
      i => strength_of(130.81 * 2.0.pow(F64(i) / 12.0), samples).to_int_clamped(0, 1_000_000_000)
    )
}

test "the saved audio has the match's notes at their times, and doesn't clip" with test_tabs {
  set_time_limit(300s)
  tab = open_match("echo-first-{finished}")
  tab.double_click("Save as audio")
  expect becomes_true(10m, () => not tab.downloads().is_empty())
  expect tab.downloads().size == 1 and tab.is_visible("Save as audio")

  // The last of the 26 bars begins at 60 seconds, and has 8 more to die away.
  file = tab.downloads()[0].body
  expect file.size == 44 + 4 * 32 * 68_000
  expect List.filled_by(6, bar => loudest_card(file, bar) else -1) == [0, 24, 5, 21, 9, 16]
  peak = samples_at(file, 0, 68_000)
      .map(sample => (100.0 * sample.abs()).to_int_clamped(0, 100))
      .max()
    else 0
  expect 25 < peak < 98
}
