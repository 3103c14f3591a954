import test_tabs { BrowserTab, css, open_tab, wait }

import ./helpers { plain_save }
import ./page_helpers {
  Listener, face, finished, heard, open_match, play, read_dial, saved_match, scores, take_turn,
  try_from, turns_to_try,
}
import ./speaker { Speaker }

with test_tabs, Speaker = Listener {}

test "the table has every turn, with its player's running total" {
  tab = open_match("echo-first-{finished}")
  tab.resize(1280, 800)
  tab.click("Turn by turn")
  cells = tab.texts(css("tbody td:not(:last-child)"))
  expect cells.size == 24 * 6
  expect cells[30..36] == ["6", "Echo", "middle E", "Tender +4, clash with F −2", "+2", "6"]
  expect cells[132..138] == ["23", "You", "middle B", "Bright +4, clash with B♭ −2", "+2", "35"]
  expect cells[138..] == ["24", "Echo", "high D", "Tender +4", "+4", "49"]
  expect not tab.overflows_horizontally(css("dialog div:has(> table)"))
  tab.click("Close")
  expect tab.count(css("dialog")) == 0
}

test "a total below zero is shown as one, in the result and in the table" {
  tab = open_match(plain_save("friend-first", 1))
  expect tab.is_visible("Amber wins by 18") and tab.texts(css(".score")) == ["8", "−10"]
  tab.resize(1280, 800)
  tab.click("Turn by turn")
  expect tab.texts(css("tbody td:not(:last-child)")).last() == "−10"
}

test "an upright phone shows ten turns or more, with nothing cut off" {
  set_time_limit(120s)
  tab = open_match(each("undertow-first-{finished}", plain_save("friend-first", 1)))
  tab.resize(390, 844)
  tab.click("Turn by turn")
  frame = tab.bounding_box(css("dialog"))
  bottom = frame.y + frame.height
  expect tab.bounding_boxes(css("tbody tr")).count(row => row.y + row.height <= bottom) >= 10
  expect frame.y >= 0.0 and bottom <= 844.0 and tab.count(css("tbody tr")) == 24
  expect not tab.overflows_horizontally(css("dialog, dialog div:has(> table), td"))
}

test "each turn that a person played offers a second try" {
  (players, first, step) = each(("echo-first", 1, 2), ("echo-second", 2, 2), ("friend-first", 1, 1))
  tab = open_match("{players}-{finished}")
  tab.click("Turn by turn")
  expect turns_to_try(tab) == List.filled_by(24 / step, i => "{first + i * step}")
  expect tab.count("Try again from here") == 24 / step
}

test "a link offers no second try" {
  tab = open_tab("/#piece-friend-first-{finished}")
  tab.click("Turn by turn")
  expect tab.count(css("tbody tr")) == 24 and turns_to_try(tab).is_empty()
}

test "a second try takes up the match just before the play, and says what it is" {
  tab = open_match("echo-first-{finished}")
  expect not tab.is_visible("Second try")
  tab.click("Turn by turn")
  try_from(tab, 9)
  expect tab.count(css("dialog")) == 0
  if each(false, true) { tab.reload() }
  expect tab.is_visible("Second try") and tab.is_visible("Turn 9 of 24")
  expect scores(tab) == ["10", "10"]
  expect read_dial(tab) == ["C♯", "6", "E♭", "1", "E", "2", "F", "1", "A", "2"]
  expect hand(tab) == ["low B", "middle A♭", "high A♭", "middle B"]

  take_turn(tab, "low B", "high E")
  expect scores(tab) == ["13", "10"] and tab.count(css("#market {face("high B")}")) == 1
  wait(4s)
  expect tab.has_text(css(".news"), "Echo played high F♯") and scores(tab) == ["13", "20"]
}

test "in a sorted table, a second try begins on the turn of its own row" {
  tab = open_match("echo-first-{finished}")
  tab.resize(1280, 800)
  for label in ["Turn by turn", "Points", "Points"] { tab.click(label) }

  expect tab.texts(css("tbody td:first-child"))[..4] == ["10", "14", "7", "18"]
  expect turns_to_try(tab)[0] == "7"
  tab.click(css("tbody tr:nth-of-type(3) .try"))
  expect tab.is_visible("Second try") and tab.is_visible("Turn 7 of 24")
  expect scores(tab) == ["5", "6"] and hand(tab) == ["low B", "middle A♭", "high A♭", "high E♭"]
}

fn hand(tab: BrowserTab) -> List<Text> {
  pitches = tab.texts(css("#hand-first .face svg"))
  registers = tab.texts(css("#hand-first .register"))
  List.filled_by(pitches.size, slot => "{registers[slot]} {pitches[slot]}")
}

test "the table and a second try are as played, when the piece has been moved" {
  tab = open_match("echo-first-{finished}")
  for label in ["My pieces", "Piece 1", "Higher", "Turn by turn"] { tab.click(label) }

  expect tab.has_text(css("tbody tr:nth-of-type(10)"), "high F♯")
  try_from(tab, 1)
  expect hand(tab) == ["low F", "low C", "low B", "middle A♭"]
  play(tab, "low F")
  expect heard(:strike) == [5] and read_dial(tab) == ["F", "7"]
}

test "a second try's link is an ordinary one, and the match after it is too" {
  tab = open_match("echo-first-{finished}-52")
  tab.click("Copy a link")
  expect (tab.copied() else "").ends_with("/#piece-echo-first-{finished}")
  expect tab.is_visible("Second try")
  tab.click("Play again")
  expect not tab.is_visible("Second try") and saved_match(tab).setup.try_id is none
}

test "trying a second try again fades its piece, in every tab" {
  tab = open_match("echo-first-{finished}-52")
  other = open_tab("/")
  other.click("Hear the piece")
  tab.click("Turn by turn")
  before = Speaker.hush.calls.size
  try_from(tab, 23)
  expect Speaker.hush.calls.size == before + 2 and other.is_visible("Turn 23 of 24")
}
