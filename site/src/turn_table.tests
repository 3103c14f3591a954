import test_tabs { css }

import ./page_helpers { Listener, finished, open_match }
import ./speaker { Speaker }

with test_tabs, Speaker = Listener {}

test "the table has every turn, with its player's running total" {
  tab = open_match("echo-first-{finished}")
  tab.resize(1280, 800)
  tab.click("Turn by turn")
  cells = tab.texts(css("tbody td"))
  expect cells.size == 24 * 6
  expect cells[30..36] == ["6", "Echo", "middle E", "Tender +4, clash with F −2", "+2", "6"]
  expect cells[132..138] == ["23", "You", "middle B", "Bright +4, clash with B♭ −2", "+2", "35"]
  expect cells[138..] == ["24", "Echo", "high D", "Tender +4", "+4", "49"]
  expect not tab.overflows_horizontally(css("dialog div:has(> table)"))
  tab.click("Close")
  expect tab.count(css("dialog")) == 0
}

test "a total below zero is shown as one, in the result and in the table" {
  tab = open_match("friend-first-1-{"0a".repeat(22)}0z0z")
  expect tab.is_visible("Amber wins by 18") and tab.texts(css(".score")) == ["8", "−10"]
  tab.resize(1280, 800)
  tab.click("Turn by turn")
  expect tab.texts(css("tbody td")).last() == "−10"
}

test "an upright phone shows ten turns or more, with nothing cut off" {
  set_time_limit(120s)
  tab = open_match(each("undertow-first-{finished}", "friend-first-1-{"0a".repeat(22)}0z0z"))
  tab.resize(390, 844)
  tab.click("Turn by turn")
  frame = tab.bounding_box(css("dialog"))
  bottom = frame.y + frame.height
  expect tab.bounding_boxes(css("tbody tr")).count(row => row.y + row.height <= bottom) >= 10
  expect frame.y >= 0.0 and bottom <= 844.0 and tab.count(css("tbody tr")) == 24
  expect not tab.overflows_horizontally(css("dialog, dialog div:has(> table), td"))
}
