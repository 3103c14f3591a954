// How the screens fit a phone, and play by touch. site/test/card_sizes.py measures the cards' type.
import random
import test_tabs { BoundingBox, BrowserTab, css, open_blank_tab, wait }

import ./page_helpers {
  Listener, between_friends, end_with, face, finished, is_inside, on_turn_13, on_turn_24,
  open_match, open_on_phone, read_dial, scores,
}
import ./speaker { Speaker }

with test_tabs, Speaker = Listener {}

test "every screen fits a narrow phone" {
  set_time_limit(120s)
  tab = open_match(
    each("", between_friends + "0c3b", "{on_turn_13}-52", "undertow-second-{finished}")
  )
  tab.resize(340, 640)
  expect not tab.overflows_horizontally(css("html"))
}

test "a finger lifts a card with one tap, and plays it with another" {
  set_time_limit(120s)
  _ = open_match(between_friends + "0c3b")
  tab = open_blank_tab()
  tab.add_touch_screen()
  tab.visit("/")
  tab.tap(css(face("low C")))
  expect scores(tab) == ["0", "0"] and tab.count(css(".preview .chord")) == 1
  tab.tap(css(face("low C")))
  expect scores(tab) == ["4", "0"] and tab.count(css(".preview")) == 0
}

// All that a turn needs is on the screen, unscrolled, uncovered and large enough to read.
fn expect_whole_table(tab: BrowserTab, width: Int, height: Int) {
  screen = BoundingBox { x: 0.0, y: 0.0, width: F64(width), height: F64(height) }
  expect tab.bounding_box(css("html")).y == 0.0 and not tab.overflows_horizontally(css("html"))
  parts = tab.bounding_boxes(css(".tools, .dial, .face, .score, .instruction, .prompt button"))
  for i, part in parts {
    expect is_inside(part, screen) and not parts[..i].any(other => other.overlaps(part))
  }

  print = tab.bounding_boxes(css(".face .turns, .face svg"))
  expect tab.bounding_boxes(css(".face .turns, .face text")).all(box => box.height >= 12.0)
  if tab.count(css(".hint")) == 0 { return }
  for hint in tab.bounding_boxes(css(".hint")) {
    expect is_inside(hint, screen) and not print.any(box => box.overlaps(hint))
  }
}

test "a turn can be taken by touch on a phone that's held sideways, without scrolling" {
  set_time_limit(120s)
  (width, height) = each((667, 375), (800, 380), (844, 390), (640, 360), (932, 430), (640, 280))
  tab = open_on_phone("echo-first-10-1a0a0b2c3c0a3a0a1b0b", width, height)
  expect_whole_table(tab, width, height)
  expect scores(tab) == ["12", "17"] and tab.count(css(".face")) == 11
  expect read_dial(tab) == ["C♯", "4", "F♯", "1", "A♭", "2"]
  expect tab.is_visible("Your turn: pick a card to try it.")
  for name in ["high E", "high E", "high D"] {
    tab.tap(css(face(name)))
    expect_whole_table(tab, width, height)
  }

  expect scores(tab) == ["16", "17"] and tab.is_visible("Turn 12 of 24")
}

test "a second try's label leaves a sideways phone the whole table" {
  set_time_limit(120s)
  (width, height) = each((667, 375), (770, 360), (640, 280))
  tab = open_on_phone("{on_turn_13}-52", width, height)
  expect_whole_table(tab, width, height)
  expect tab.is_visible("Second try")
}

test "a second try can be begun by touch on a phone held either way, with no scrolling sideways" {
  set_time_limit(120s)
  (width, height) = each((390, 844), (667, 375), (800, 380), (881, 400))
  tab = open_on_phone("undertow-first-{finished}", width, height)
  tab.tap("Turn by turn")
  expect not tab.overflows_horizontally(css("dialog, dialog div:has(> table)"))
  tab.tap(css("[aria-description='Turn 23']"))
  expect tab.is_visible("Turn 23 of 24") and tab.bounding_box(css("html")).y == 0.0
}

test "a sideways phone shows that a piece couldn't be kept, without scrolling" {
  set_time_limit(120s)
  tab = open_on_phone(on_turn_24, 667, 375)
  tab.set_storage_full(true)
  end_with(tab, "middle B♭")
  screen = BoundingBox { x: 0.0, y: 0.0, width: 667.0, height: 375.0 }
  expect is_inside(tab.bounding_box(css(".unkept")), screen)
}

test "a sideways phone shows the whole table at every step of a match" {
  set_time_limit(240s)
  (rival, width, height) =
    each(("friend", 667, 375), ("undertow", 800, 380), ("undertow", 640, 280))
  tab = open_on_phone("{rival}-first-23-", width, height)
  var rng = random.new(width)
  while not tab.is_visible("Play again") {
    expect_whole_table(tab, width, height)
    if tab.count(css(".face:enabled")) == 0 {
      wait(2s)
    } else if tab.count(css("#market .face:enabled")) > 0 {
      tab.press(["a", "s", "d"][rng.below(3)])
    } else if tab.is_visible("Play it") {
      tab.tap("Play it")
    } else {
      tab.press("{1 + rng.below(4)}")
    }
  }
}
