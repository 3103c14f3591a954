import test_tabs { css, open_tab, wait }

import ./page_helpers {
  Listener, all_but_the_last_turn, between_friends, finished, heard, open_match, saved_match,
}
import ./speaker { Speaker }

with test_tabs, Speaker = Listener {}

test "a copied link plays the same piece in someone else's browser" {
  tab = open_match("echo-first-{finished}")
  tab.click("Copy a link")
  expect tab.is_visible("Copied. Anyone with the link can hear this piece.")
  (_, some(fragment)) = (tab.copied() else "").cut('#') else panic("the link has no fragment")

  visitor = open_tab("/#{fragment}", browser: "phone")
  expect visitor.is_visible("Azure wins by 14") and visitor.texts(css(".score")) == ["35", "49"]
  visitor.click("Hear the piece")
  wait(8s)
  expect heard(:strike) == [0, 24, 5, 21]
  visitor.click("Make your own")
  expect visitor.is_visible("Begin")
}

test "the visitor's own match waits behind a link" {
  tab = open_match("echo-second-10-")
  tab.visit("/#piece-echo-first-{finished}")
  wait(1m)
  tab.click("Make your own")
  tab.click("Back to my match")
  expect tab.is_visible("Turn 1 of 24") and heard(:strike).is_empty()
}

test "nothing that's done on a link's screen changes the visitor's own match" {
  tab = open_match(between_friends + each("0c3b", "0c3b0"))
  own = saved_match(tab)
  tab.visit("/#piece-echo-second-{finished}")
  expect tab.texts(css(".result dt")) == ["Amber", "Azure"]
  for key in ["1", "1", "a"] { tab.press(key) }

  tab.click("Hear the piece")
  wait(10s)
  tab.click("Make your own")
  expect saved_match(tab) == own
  tab.click("Back to my match")
  expect tab.count(css(".note")) == own.game.played.size and tab.is_visible("Turn 3 of 24")
}

test "a link that's been cut short or added to says so" {
  one_short = "echo-first-10-{all_but_the_last_turn}1"
  too_long = "echo-first-{finished}-52"
  tab = open_tab("/#piece-{each("echo-first-10-1a0a0b", "echo-fi", one_short, too_long)}")
  expect tab.is_visible("This link has no piece in it")
  tab.click("Make your own")
  expect tab.is_visible("Begin")
}

test "the README's example shows and plays what it says" {
  tab = open_tab("/#piece-echo-first-10-1a0a0b2c3c0a3a0a1b0b1b2a3c1a3a3b3c0c3a3a0a2a0z1z")
  expect tab.texts(css(".result h2, .result dt, .score"))
    == ["Azure wins by 14", "Amber", "35", "Azure", "49"]
  expect tab.texts(css(".dial .caption text")) == ["Velvet +7", "F♯ minor seventh"]
  tab.click("Hear the piece")
  wait(3 * 2400ms + 100ms)
  expect heard(:strike) == [0, 24, 5, 21] and tab.texts(css(".place.lit")) == ["C", "F", "A"]
  expect tab.texts(css(".dial .caption text")) == ["Bright +4", "F major"]
}
