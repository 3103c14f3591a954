import ./helpers { cards_named }

test "the deck has every note of three octaves once, from the lowest up" {
  expect full_deck().map(card => card.height()) == List.filled_by(36, i => i)
}

test "the printed number drops by one at every C and F sharp" {
  edges = cards_named("low C, low F, low F♯, low B, middle C, middle F♯, high C, high F♯, high B")
  expect edges.map(card => card.turns()) == [7, 7, 6, 6, 5, 4, 3, 2, 2]
}

expect step_from(9, 7) == 4
expect shifted(11, 1) == 0 and shifted(0, -1) == 11 and shifted(3, -6) == shifted(3, 6)
