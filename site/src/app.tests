import test_tabs { css, open_blank_tab }

import ./page_helpers {
  Listener, between_friends, face, finished, open_match, play, scores, take_turn,
}
import ./speaker { Speaker }

with test_tabs, Speaker = Listener {}

test "every screen fits a narrow phone" {
  set_time_limit(120s)
  tab = open_match(each("", between_friends + "0c3b", "undertow-second-{finished}"))
  tab.resize(340, 640)
  expect not tab.overflows_horizontally(css("html"))
}

test "a finger lifts a card with one tap, and plays it with another" {
  set_time_limit(120s)
  _ = open_match(between_friends + "0c3b")
  tab = open_blank_tab()
  tab.add_touch_screen()
  tab.visit("/")
  tab.tap(css(face("low C")))
  expect scores(tab) == ["0", "0"] and tab.count(css(".preview .chord")) == 1
  tab.tap(css(face("low C")))
  expect scores(tab) == ["4", "0"] and tab.count(css(".preview")) == 0
}

test "the match goes on when nothing can be saved" {
  tab = open_match(between_friends + "0c3b")
  tab.set_storage_full(true)
  take_turn(tab, "low C", "high A♭")
  expect scores(tab) == ["4", "0"]
  play(tab, "middle E")
  expect scores(tab) == ["4", "2"]
}

test "pressing things at random never breaks a match" {
  set_time_limit(120s)
  open_match(each(between_friends, "echo-second-10-")).run_random_steps(80)
}

test "your own hand is on the screen of a phone that's held sideways" {
  set_time_limit(120s)
  tab = open_match("echo-first-10-1a0a0b2c3c0a3a0a1b0b")
  tab.resize(667, 375)
  hand = tab.bounding_box(css("#hand-first"))
  expect hand.y + hand.height <= 375.0
}
