import json
import test_tabs { BoundingBox, BrowserTab, css, open_blank_tab, open_tab, role, wait }

import ./cards { Card, pitch_name }
import ./contest { Contest }
import ./model { printed_turns }
import ./music { Tone, Voice }
import ./notation
import ./speaker { Speaker }

// In this deal, the first hand is low F, low C, low B and middle A flat. The second is high C,
// middle E, low C sharp and middle A. High A flat, low A and high G are face up.
pub const between_friends = "friend-first-10-"

// The turns of this match score 0 0 1 4 4 2 5 4 2 7 3 4 4 7 3 4 4 5 5 4 2 4 2 4, so it ends 35
// to 49.
pub const all_but_the_last_turn = "1a0a0b2c3c0a3a0a1b0b1b2a3c1a3a3b3c0c3a3a0a2a0z"
pub const finished = "10-{all_but_the_last_turn}1z"

// That match half-way through, when it's your turn and you have 15 to Echo's 21.
pub const on_turn_13 = "echo-first-10-1a0a0b2c3c0a3a0a1b0b1b2a"

// It's your turn, with 35 to Drip's 36. Middle B flat wins, and high F sharp draws.
pub const on_turn_24 = "drip-second-23-1a0b0a2b0a2a1a3a2a3c0a2c3a1c1a0b1a0a0a3a3a1b3z"

// Saves a match as another tab would. A tab that's asleep isn't told of it.
pub fn store_match(tab: BrowserTab, save: Str, is_told: Bool = true) {
  tab.store(:local, "match", json.quote(save), is_heard: is_told)
}

// Opens the page on a match that was saved in this notation.
pub fn open_match(save: Str) -> BrowserTab {
  tab = open_tab("/")
  store_match(tab, save)
  tab.reload()
  tab
}

// Opens a match on a touch screen of this size. Cards are measured at rest, so nothing is animated.
pub fn open_on_phone(saved: Str, width: Int, height: Int) -> BrowserTab {
  _ = open_match(saved)
  tab = open_blank_tab()
  tab.add_touch_screen()
  tab.set_reduced_motion(true)
  tab.resize(width, height)
  tab.visit("/")
  tab
}

pub fn is_inside(inner: BoundingBox, outer: BoundingBox) -> Bool {
  outer.x <= inner.x
    and inner.x + inner.width <= outer.x + outer.width
    and outer.y <= inner.y
    and inner.y + inner.height <= outer.y + outer.height
}

// The match that the browser has kept.
pub fn saved_match(tab: BrowserTab) -> Contest {
  quoted = tab.stored(:local, "match") else panic("nothing was saved")
  notation.read(quoted.replace("\"", "")) else panic("what was saved can't be read")
}

pub fn saved_text(tab: BrowserTab) -> Text { notation.write(saved_match(tab)) }

pub fn tab_to(tab: BrowserTab, target: Str) {
  for _ in 0..80 {
    if tab.is_focused(target) { return }
    tab.press("tab")
  }

  expect tab.is_focused(target)
}

pub fn hide_and_show(tab: BrowserTab) {
  tab.hide()
  tab.show()
}

// Leaves an unfinished match for a new one, as far as any question.
pub fn begin_against(tab: BrowserTab, opponent: Str) {
  tab.click("New match")
  tab.click(opponent)
  tab.click("Begin a new match")
}

pub fn questions(tab: BrowserTab) -> List<Text> { tab.texts(css("dialog.confirm h2")) }

// Presses a turn's "Try again from here", once "Turn by turn" is open.
pub fn try_from(tab: BrowserTab, turn: Int) { tab.click(css("[aria-description='Turn {turn}']")) }

// The turns that offer a second try, once "Turn by turn" is open.
pub fn turns_to_try(tab: BrowserTab) -> List<Text> { tab.texts(css("tr:has(.try) td:first-child")) }

// The row of that finished match, on a shelf that had nothing before it.
pub const first_piece = "Piece 1: You 35, Echo 49"

pub fn open_with_first_piece() -> BrowserTab { open_match("echo-first-{finished}") }

pub fn end_with(tab: BrowserTab, card: Str) {
  play(tab, card)
  wait(6s)
}

// Opens the shelf unless it's open, and gives each piece's title, players and label.
pub fn read_shelf(tab: BrowserTab) -> List<Text> {
  if tab.count(css(".shelf")) == 0 {
    if not tab.is_visible(role(:button, "My pieces")) { tab.click("New match") }
    tab.click(role(:button, "My pieces"))
  }

  titles = tab.texts(css(".shelf li h2"))
  List.filled_by(titles.size, at => {
    details = tab.texts(css(".shelf li:nth-of-type({at + 1}) p > span"))
    "{titles[at]}: {details.join(", ")}"
  })
}

// The record after that finished match alone, and after winning the match on turn 24.
pub const one_loss = "Echo: 0 wins, 1 loss, 0 draws, best 35"
pub const one_win = "Drip: 1 win, 0 losses, 0 draws, best 40"

// Goes to the first screen, and gives each opponent that has a record.
pub fn read_record(tab: BrowserTab) -> List<Text> {
  for label in ["Back", "New match"] {
    if tab.is_visible(role(:button, label)) { tab.click(label) }
  }

  names = tab.texts(css("label:has(.record) b"))
  List.filled_by(names.size, at => "{names[at]}: {tab.texts(css(".record"))[at]}")
}

// These two need the shelf to be open.
pub fn rename_piece(tab: BrowserTab, title: Str, typed: Str) {
  tab.click("Rename {title}")
  tab.type("Title", typed)
  tab.press("enter")
}

pub fn remove_piece(tab: BrowserTab, title: Str) {
  tab.click("Remove {title}")
  tab.click("Remove it")
}

// The selector of the card with this name, wherever it is.
pub fn face(name: Str) -> Text { ".face[aria-label^='{name},']" }

pub fn play(tab: BrowserTab, name: Str) {
  tab.click(css(face(name)))
  tab.click(css(face(name)))
}

pub fn take_turn(tab: BrowserTab, played: Str, drafted: Str) {
  play(tab, played)
  tab.click(css(face(drafted)))
}

pub fn scores(tab: BrowserTab) -> List<Text> {
  tab.texts(css("#hand-first .score")) + tab.texts(css("#hand-second .score"))
}

// The lit pitches, clockwise from C, each followed by the numbers on its counters.
pub fn read_dial(tab: BrowserTab) -> List<Text> { tab.texts(css(".place.lit, .counter")) }

// What's shown between "Lower" and "Higher".
pub fn read_key(tab: BrowserTab) -> Text { tab.texts(css(".key-buttons output")).join(" ") }

// Presses "Higher" this many times, or "Lower" if it's negative.
pub fn move_piece(tab: BrowserTab, steps: Int) {
  for _ in 0..steps.abs() {
    tab.click(if steps > 0 { "Higher" } else { "Lower" })
  }
}

// What `read_dial` should give on this turn, in a piece that's been moved by `shift`.
pub fn dial_on(played: [Card], turn: Int, shift: Int = 0) -> List<Text> {
  var texts = List<Text>()
  for pitch in 0..12 {
    var counters = List<Text>()
    for start, card in played {
      left = start + printed_turns(card) - turn
      if (card.pitch + shift + 12) % 12 == pitch and start <= turn and left > 0 {
        counters.push("{left}")
      }
    }

    if not counters.is_empty() { texts.push(pitch_name(pitch)) }
    texts.append(counters)
  }

  texts
}

pub data Listener {}

pub Listener is Speaker {
  fn wake(self) {}
  fn play(self, _tones: [Tone]) {}
  fn hush(self) {}
  fn silence(self) {}
}

// The heights of all the tones that have been played in this voice.
pub fn heard(voice: Voice) -> List<Int> {
  var heights = List<Int>()
  for call in Speaker.play.calls {
    for tone in call.args.tones {
      if tone.voice == voice { heights.push(tone.height) }
    }
  }

  heights
}
