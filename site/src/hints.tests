import test_tabs { css }

import ./helpers { card, cards_named }
import ./page_helpers { Listener, between_friends, face, open_match, play }
import ./speaker { Speaker }

with test_tabs, Speaker = Listener {}

expect points_in_reply(List.filled(22, card("low C")), card("low G"), card("low E")) == 4
expect points_in_reply(List.filled(23, card("low C")), card("low G"), card("low E")) is none

test "a forecast leaves out a note that will have faded by then" {
  expect forecast(cards_named("low C, high E"), card("low G")) == 4
  expect forecast(cards_named("high E, low C"), card("low G")) == 1
}

// F and A are ringing. The hand is low C, low B, middle A flat and high G.
test "the hand shows what each card scores, and the dial sketches the chords in reach" {
  tab = open_match(between_friends + "0c3b")
  expect tab.texts(css(".hint")) == ["+4", "−2"]
  expect tab.is_visible("low C, 7 turns, scores +4")
    and tab.is_visible("middle A♭, 4 turns, scores −2")
  expect tab.attribute(css(".in-reach"), "points") == "89,154 -178,0 0,-178"
}

// The other hand is high C, middle E, low C sharp and low A.
test "the other hand shows its answers to the card that's lifted" {
  tab = open_match(between_friends + "0c3b")
  tab.click(css(face("low C")))
  expect tab.texts(css("#hand-second .hint")) == ["+4", "+2", "+1", "+4"]
}

test "the cards to draft show a forecast" {
  tab = open_match(between_friends + "0c3b")
  play(tab, "low C")
  expect tab.is_visible("high A♭, 2 turns, may score +2")
  expect tab.count(css("#hand-first .hint, #hand-second .hint")) == 0
}

test "hints can be turned off, and stay off" {
  tab = open_match(between_friends + "0c3b")
  tab.click("Hints")
  tab.reload()
  expect tab.count(css(".hint, .in-reach")) == 0
  tab.click("Hints")
  expect tab.count(css(".hint, .in-reach")) == 3
}

test "with hints off, there are none for the answers or for the draft" {
  tab = open_match(between_friends + "0c3b")
  tab.click("Hints")
  tab.click(css(face("low C")))
  expect tab.count(css(".hint")) == 0
  tab.click("Play it")
  expect tab.count(css(".hint")) == 0 and tab.count(css("#market .face:enabled")) == 3
}

test "there are no hints on the computer's turn" {
  tab = open_match("echo-second-10-0c3b")
  expect tab.is_visible("Echo is listening…") and tab.count(css(".hint, .in-reach")) == 0
}
