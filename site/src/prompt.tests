import test_tabs { css, wait }

import ./page_helpers { Listener, between_friends, face, open_match, scores }
import ./speaker { Speaker }

with test_tabs, Speaker = Listener {}

test "the prompt follows a turn, and its button plays the lifted card" {
  tab = open_match(between_friends + "0c3b0a")
  expect tab.texts(css(".prompt p"))
    == ["Azure’s turn: pick a card to try it.", "Amber played low C: Bright +4."]
  expect not tab.is_visible("Play it")
  tab.click(css(face("middle E")))
  expect tab.is_visible("Azure’s middle E: Tender +4, clash with F −2.")
  expect tab.texts(css(".shapes .current b")) == ["Tender"]
  tab.click("Play it")
  expect scores(tab) == ["4", "2"] and tab.is_visible("Azure’s draft: take one of the three cards.")
  expect tab.is_visible("Azure played middle E: Tender +4, clash with F −2.")
}

// With F sharp ringing, Echo's B would make a fifth, and your D would then finish B minor.
test "the computer says when it has held a card back" {
  tab = open_match("echo-first-9-0a")
  wait(1m)
  expect tab.texts(css(".news"))
    == ["Echo played low F♯: no chord. It held back high B (+1), which would have left you +4."]
}

test "the key lists what each shape is worth" {
  tab = open_match(between_friends)
  expect tab.texts(css(".worth")) == ["+1", "+3", "+3", "+3", "+4", "+4", "+7", "+7", "+10", "−2"]
}

// On a dial of radius 40, with the root at the top.
test "the key draws each shape through its own corners" {
  tab = open_match(between_friends)
  hours = [
    "0,-40", "20,-35", "35,-20", "40,0", "35,20", "20,35", "0,40", "-20,35", "-35,20", "-40,0",
    "-35,-20",
  ]
  shapes: List<List<Int>> = [
    [0, 7],
    [0, 5, 7],
    [0, 3, 6],
    [0, 4, 8],
    [0, 4, 7],
    [0, 3, 7],
    [0, 4, 7, 10],
    [0, 3, 7, 10],
    [0, 2, 4, 7, 9],
  ]
  for i, shape in shapes {
    expect tab.attribute(css(".shapes li:nth-child({i + 1}) polygon"), "points")
      == shape.map(hour => hours[hour]).join(" ")
  }
}
