import ./helpers { cards_named }

fn describe(played: [Card], turn: Size) -> List<Text> {
  echoes_on(played, turn).map(echo => "{echo.card.name()} {echo.turns_left}")
}

test "a high note fades while an earlier low one rings on" {
  played = cards_named("low C, high G, middle A")
  expect describe(played, 0) == ["low C 7"]
  expect describe(played, 2) == ["low C 5", "high G 1", "middle A 4"]
  expect describe(played, 3) == ["low C 4", "middle A 3"]
  expect describe(played, 6) == ["low C 1"]
  expect describe(played, 7).is_empty()
}

test "every note counts on exactly as many turns as it has printed on it" (played: List<Card>) {
  for start, card in played {
    var counted = 0
    for turn in 0..played.size + 10 {
      counted += echoes_on(played, turn).count(echo => echo.played_on == start)
    }

    expect counted == card.turns()
  }
}
