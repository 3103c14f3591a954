import test_tabs { css, open_tab, wait }

import ./page_helpers {
  Listener, between_friends, open_match, open_with_first_piece, saved_text, scores,
}
import ./speaker { Speaker }

with test_tabs, Speaker = Listener {}

test "a turn can be taken with the keys" {
  tab = open_match(between_friends + "0c3b")
  for key in ["s", "2", "1", "1", "1"] { tab.press(key) }

  expect scores(tab) == ["4", "0"] and tab.is_focused(css("#market"))
  tab.press("s")
  expect tab.texts(css("#hand-first .face svg")) == ["B", "A♭", "G", "A♭"]
  expect tab.texts(css("#hand-first .register")) == ["low", "middle", "high", "low"]
}

test "each key picks the card in its own place" {
  (play, draft, moves) =
    each(("1", "d", "0c"), ("2", "s", "1b"), ("3", "a", "2a"), ("4", "d", "3c"))
  tab = open_match(between_friends)
  for key in [play, play, draft] { tab.press(key) }

  expect saved_text(tab) == between_friends + moves
}

test "Escape puts a card down, so that its key only lifts it again" {
  tab = open_match(between_friends)
  for key in ["1", "escape", "1"] { tab.press(key) }

  expect tab.count(css(".note")) == 0 and tab.is_visible("Play it")
}

test "keys pick no card for the computer, behind the rules, or on the first screen" {
  tab = open_match("echo-second-10-")
  for key in ["1", "1", "a"] { tab.press(key) }

  expect tab.count(css(".note")) == 0
  wait(1m)
  for key in ["?", "1", "1"] { tab.press(key) }

  tab.click("Close")
  tab.click("New match")
  for key in ["1", "1"] { tab.press(key) }

  tab.click("Back to my match")
  expect tab.count(css(".note")) == 1 and not tab.is_visible("Play it")
}

test "the rules open from the first screen, and Escape closes them" {
  tab = open_tab("/")
  tab.click("How to play")
  expect tab.count(css("dialog ol li")) == 6
  for figure in ["from 7 for the lowest to 2 for the highest", "costs 2 points", "After 24 turns"] {
    expect tab.has_text(css("dialog ol"), figure)
  }

  tab.press("escape")
  expect tab.count(css("dialog")) == 0
}

test "a key that's held down only lifts its card" {
  tab = open_match(between_friends)
  tab.key_down("1")
  tab.key_repeat("1")
  tab.key_up("1")
  expect tab.count(css(".note")) == 0 and tab.is_visible("Play it")
}

test "a second try can be begun and played with the keys" {
  tab = open_with_first_piece()
  tab.press_in("Turn by turn", "enter")
  last_turn = css("[aria-description='Turn 23']")
  for _ in 0..24 {
    if not tab.is_focused(last_turn) { tab.press("tab") }
  }

  for key in ["enter", "3", "3"] { tab.press(key) }

  expect tab.is_visible("Second try") and scores(tab) == ["35", "45"]
}
