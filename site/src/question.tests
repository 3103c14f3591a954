import json
import test_tabs { BrowserTab, css, open_tab, wait }

import ./page_helpers {
  Listener, all_but_the_last_turn, begin_against, between_friends, finished, on_turn_13, open_match,
  play, questions, read_dial, saved_match, saved_text, scores, store_match,
}
import ./speaker { Speaker }

with test_tabs, Speaker = Listener {}

test "Enter and Escape both keep the match, and giving it up then begins the one that was chosen" {
  tab = open_match(on_turn_13)
  tab.click("New match")
  tab.click("Undertow")
  tab.press("enter")
  expect questions(tab) == ["Give up your match against Echo, on turn 13?"]
  expect tab.is_focused("Keep my match")
  tab.press("enter")
  expect questions(tab).is_empty()
  tab.click("Begin a new match")
  expect questions(tab).size == 1
  tab.press("escape")
  expect questions(tab).is_empty() and saved_text(tab) == on_turn_13
  tab.click("Back to my match")
  expect tab.is_visible("Turn 13 of 24") and scores(tab) == ["15", "21"]
  expect read_dial(tab) == ["C♯", "2", "F", "2"]

  begin_against(tab, "Undertow")
  tab.click("Give it up")
  expect tab.is_visible("Turn 1 of 24") and scores(tab) == ["0", "0"]
  expect tab.texts(css("#hand-first h2")) == ["Undertow"] and questions(tab).is_empty()
}

test "the question comes from a person's first card until the match is over" {
  (saved, about) = each(
    ("friend-first-10-1", "a friend, on turn 1"),
    ("friend-second-10-1", "a friend, on turn 1"),
    ("drip-first-10-1", "Drip, on turn 1"),
    ("undertow-second-10-1a0", "Undertow, on turn 2"),
    ("echo-first-10-{all_but_the_last_turn}1", "Echo, on turn 24"),
  )
  tab = open_match(saved)
  begin_against(tab, "Echo")
  wait(10s)
  expect questions(tab) == ["Give up your match against {about}?"] and saved_text(tab) == saved
}

test "there's no question before a person has played" {
  tab = open_match(each(between_friends, "echo-second-10-1a"))
  begin_against(tab, "Drip")
  expect questions(tab).is_empty() and saved_text(tab).starts_with("drip-")
}

test "there's no question after a match has finished" {
  tab = open_match("echo-first-{finished}")
  for label in each(["Play again"][..], ["New match", "Begin"][..]) { tab.click(label) }

  expect questions(tab).is_empty() and tab.is_visible("Turn 1 of 24")
}

test "a play in another tab closes the question, which can then be asked again" {
  tab = open_match(on_turn_13)
  other = open_tab("/")
  begin_against(tab, "Undertow")
  expect questions(tab).size == 1
  play(other, "low B♭")
  expect scores(other) == ["19", "21"] and questions(tab).is_empty()
  expect saved_text(tab) == on_turn_13 + "3"
  tab.click("Begin a new match")
  tab.click("Give it up")
  expect saved_text(tab).starts_with("undertow-second-") and other.is_visible("Turn 1 of 24")
}

test "the question closes when the save is replaced, damaged or erased" {
  tab = open_match(on_turn_13)
  begin_against(tab, "Undertow")
  text = each(some(json.quote("drip-first-23-")), some(json.quote("echo-")), none)
  tab.store(:local, "match", text)
  expect questions(tab).is_empty() and tab.stored(:local, "match") == text
}

test "giving up replaces nothing if the tab has slept through a move since it asked" {
  tab = open_match(on_turn_13)
  begin_against(tab, "Undertow")
  store_match(tab, on_turn_13 + "3", is_told: false)
  tab.click("Give it up")
  expect questions(tab).is_empty() and saved_text(tab) == on_turn_13 + "3"
  tab.click("Back to my match")
  expect scores(tab) == ["19", "21"]
}

test "a tab that has slept asks about the match that's saved now, which waits for the answer" {
  tab = open_match("drip-second-{finished}")
  (leave, begin) = each((false, "Play again"), (true, "Begin"))
  if leave { tab.click("New match") }
  store_match(tab, on_turn_13 + "3c", is_told: false)
  tab.click(begin)
  wait(10s)
  expect questions(tab) == ["Give up your match against Echo, on turn 14?"]
  expect saved_text(tab) == on_turn_13 + "3c"
  tab.click("Give it up")
  expect saved_text(tab).starts_with("drip-second-") and saved_match(tab).moves.is_empty()
}

test "a match that couldn't be saved is asked about too" {
  tab = open_match(between_friends)
  tab.set_storage_full(true)
  play(tab, "low F")
  begin_against(tab, "Echo")
  expect questions(tab) == ["Give up your match against a friend, on turn 1?"]
}

test "opening a link closes the question, and keeps the match" {
  tab = open_match(on_turn_13)
  begin_against(tab, "Undertow")
  tab.visit("/#piece-echo-first-{finished}")
  expect questions(tab).is_empty() and saved_text(tab) == on_turn_13
}
