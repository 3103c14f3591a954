import test_tabs { css, open_tab, wait }

import ./page_helpers { open_match }

with test_tabs

// The first screen's phrase is low C, low G, high E, middle A, middle D, high F and middle B flat.
test "the dial draws a chord through its notes, and counts each note down" {
  tab = open_tab("/")
  expect tab.texts(css(".place.lit")) == ["C", "E", "G"]
  expect tab.texts(css(".counter")) == ["5", "3", "5"]
  expect tab.texts(css(".counter.seat-first")) == ["5", "3"]
  expect tab.texts(css(".caption text")) == ["Bright +4", "C major"]
  expect tab.attribute(css(".chord"), "points") == "0,-178 154,89 -89,154"
  expect tab.count(css(".crack")) == 0

  // The chord's corners are on its notes, and the new one is marked.
  expect ["C", "E", "G"].map(name => tab.attribute(css(".place", text: name), "transform") else "")
    == ["translate(0,-178)", "translate(154,89)", "translate(-89,154)"]
  expect tab.texts(css(".place.newest")) == ["E"]
}

test "a note leaves the dial after its last turn, and a clash is marked" {
  tab = open_tab("/")
  wait(2 * 2600ms + 100ms)
  expect tab.texts(css(".place.lit")) == ["C", "D", "E", "G", "A"]
  expect tab.texts(css(".counter")) == ["3", "5", "1", "3", "3"]
  expect tab.texts(css(".counter.last")) == ["1"]

  // The E has just stopped counting, so the F doesn't clash with it.
  wait(2600ms)
  expect tab.texts(css(".place.lit")) == ["C", "D", "F", "G", "A"]
  expect tab.count(css(".crack")) == 0

  wait(2600ms)
  expect tab.texts(css(".cost")) == ["−2"] and tab.count(css(".crack")) == 1

  // It's marked midway between A, at nine o'clock, and B flat, at ten.
  expect tab.attribute(css(".cost"), "transform") == "translate(-201,-54)"
}

// Low E, middle E and high E have been played, in that order.
test "each card of one pitch has its own counter and ripples, side by side" {
  tab = open_match("friend-first-23-2a3a2")
  expect tab.texts(css(".place.lit, .counter")) == ["E", "5", "4", "3"]
  expect tab.texts(css(".counter.seat-second")) == ["4"] and tab.count(css(".ripples")) == 3

  // E is at four o'clock. A counter is 30 across, and these are 32 apart.
  expect ["5", "4", "3"].map(
    left => tab.attribute(css(".counter", text: left), "transform") else ""
  ) == ["translate(206,82)", "translate(192,111)", "translate(174,138)"]
  expect tab.attribute(css(".dial"), "aria-label")
    == "The dial. Ringing: low E for 5 turns, middle E for 4 turns, high E for 3 turns."
}
