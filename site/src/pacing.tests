import test_tabs { css, open_tab, wait }

import ./page_helpers { Listener, begin_against, open_match, saved_match }
import ./speaker { Speaker }

with test_tabs, Speaker = Listener {}

test "the computer leads the first match, and then waits" {
  tab = open_tab("/")
  tab.click("Echo")
  tab.click("Begin")
  expect tab.count(css(".face:enabled")) == 0
  wait(1m)
  expect tab.is_visible("Turn 2 of 24") and tab.count(css("#hand-second .face:enabled")) == 4
  expect tab.texts(css("#hand-first h2")) == ["Echo"]
}

test "the computer waits while the first screen is open, and a new match swaps the lead" {
  tab = open_match("echo-second-10-")
  tab.click("New match")
  wait(1m)
  tab.click("Back to my match")
  expect tab.is_visible("Turn 1 of 24") and tab.count(css(".counter")) == 0
  begin_against(tab, "Echo")
  wait(1m)
  expect tab.is_visible("Turn 1 of 24") and tab.count(css("#hand-first .face:enabled")) == 4
}

test "the computer's play and its draft are each saved as they're made" {
  tab = open_match("echo-second-10-")
  wait(1500ms)
  expect saved_match(tab).moves.size == 1
  tab.reload()
  wait(1m)
  expect saved_match(tab).moves.size == 2 and tab.is_visible("Turn 2 of 24")
}

test "a tab leaves the computer's move to the one that's being played in, unless that has gone" {
  tab = open_match("echo-first-9-")
  other = open_tab("/")
  for key in ["1", "1", "a"] { tab.press(key) }

  tab.close()
  wait(2s)
  expect saved_match(other).moves.size == 2
  wait(1s)
  expect saved_match(other).moves.size == 3
}
