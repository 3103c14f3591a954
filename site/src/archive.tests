import random
import test_tabs { BrowserTab, css, open_blank_tab, open_tab, wait }

import ./page_helpers {
  Listener, end_with, finished, first_piece, hide_and_show, on_turn_24, open_match,
  open_with_first_piece, read_record, read_shelf, remove_piece, rename_piece, store_match, try_from,
}
import ./speaker { Speaker }

with test_tabs, Speaker = Listener {}

// Takes steps in a copy of the browser, and brings back what they stored without a word to any tab.
fn while_asleep(sleeper: BrowserTab, steps: fn(BrowserTab)) {
  other = open_blank_tab(browser: "copy")
  for key in sleeper.stored_keys(:local) { other.store(:local, key, sleeper.stored(:local, key)) }

  other.visit("/")
  steps(other)
  for key in other.stored_keys(:local) {
    sleeper.store(:local, key, other.stored(:local, key), is_heard: false)
  }

  other.close()
}

fn on_shelf_while_asleep(sleeper: BrowserTab, steps: fn(BrowserTab)) {
  while_asleep(sleeper, other => {
    _ = read_shelf(other)
    steps(other)
  })
}

test "a match that ends in a tab that has slept undoes no new title" {
  _ = open_with_first_piece()
  sleeper = open_match(on_turn_24)
  other = open_tab("/")
  on_shelf_while_asleep(sleeper, tab => rename_piece(tab, "Piece 1", "  Rain on <stone>  "))
  _ = read_shelf(other)
  end_with(sleeper, "middle B♭")
  expected: List<Text> = ["Piece 2: You 40, Drip 36", "Rain on <stone>: You 35, Echo 49"]
  expect read_shelf(other) == expected and read_shelf(sleeper) == expected
}

test "renaming a piece in a tab that slept through its removal doesn't bring it back" {
  sleeper = open_with_first_piece()
  expect read_shelf(sleeper) == [first_piece]
  on_shelf_while_asleep(sleeper, tab => remove_piece(tab, "Piece 1"))
  rename_piece(sleeper, "Piece 1", "Rain")
  expect read_shelf(sleeper).is_empty() and read_shelf(open_tab("/")).is_empty()
}

test "a tab that has slept uses no number twice, and can't remove a piece that was kept again" {
  sleeper = open_with_first_piece()
  sleeper.click("My pieces")
  on_shelf_while_asleep(sleeper, tab => {
    remove_piece(tab, "Piece 1")
    tab.visit("/#piece-echo-first-{finished}")
    tab.click("Keep this piece")
  })

  if each(false, true) { remove_piece(sleeper, "Piece 1") }
  sleeper.visit("/#piece-{on_turn_24}1z")
  sleeper.click("Keep this piece")
  expect read_shelf(sleeper) == ["Piece 3: Amber 40, Azure 36", "Piece 2: Amber 35, Azure 49"]
}

test "an open piece follows its title in another tab, and gives way to the shelf when it's removed" {
  tab = open_with_first_piece()
  for label in ["My pieces", "Piece 1", "Hear the piece", "Turn by turn"] { tab.click(label) }

  other = open_tab("/")
  other.click("My pieces")
  rename_piece(other, "Piece 1", "Rain")
  expect tab.texts(css(".title")) == ["Rain"] and tab.is_visible("Pause")
  before = Speaker.hush.calls.size
  remove_piece(other, "Rain")
  expect tab.count(css(".shelf .empty")) == 1 and tab.count(css("dialog")) == 0
  expect Speaker.hush.calls.size == before + 1
}

test "a tab that wakes catches up with the shelf" {
  sleeper = open_with_first_piece()
  for label in ["My pieces", "Piece 1"] { sleeper.click(label) }

  sleeper.hide()
  on_shelf_while_asleep(sleeper, tab => remove_piece(tab, "Piece 1"))
  sleeper.show()
  expect sleeper.count(css(".shelf .empty")) == 1
}

test "the question about a piece closes when another tab removes it" {
  tab = open_with_first_piece()
  for label in ["My pieces", "Remove Piece 1"] { tab.click(label) }

  other = open_tab("/")
  other.click("My pieces")
  remove_piece(other, "Piece 1")
  expect tab.count(css("dialog")) == 0
}

// These are the four ways for that last turn against Drip to go, by the card's place in the hand.
const last_scores = [39, 40, 33, 36]

// A plain model of the shelf and the record, in which a piece is known by its last card. There are
// two matches, which differ only in their opponent, and either may be ended again and again.
data ModelPiece { slot: Int, number: Int, title: Text, players: Text }
data Model { pieces: List<ModelPiece> = [], last_number: Int = 0, endings: List<(Text, Int)> = [] }

const rivals: List<Text> = ["Drip", "Echo"]

fn Model.shelve(edit self, slot: Int, players: Str) {
  if @pieces.any(piece => piece.slot == slot) { return }
  @last_number += 1
  @pieces.insert(0, ModelPiece {
    slot,
    number: @last_number,
    title: "Piece {@last_number}",
    players,
  })
}

fn Model.record(self) -> List<Text> {
  rivals.filter_map(rival => {
    (_, slot) = try @endings.first_where(ending => ending.0 == rival)
    own = last_scores[slot]
    wins = if own > 36 { "1 win" } else { "0 wins" }
    losses = if own < 36 { "1 loss" } else { "0 losses" }
    "{rival}: {wins}, {losses}, {if own == 36 { "1 draw" } else { "0 draws" }}, best {own}"
  })
}

type Deed = finish | keep_link | try_again | rename | remove | reload

fn act(tab: BrowserTab, edit model: Model, deed: Deed, choice: Int) {
  (slot, rival) = (choice % 4, rivals[choice / 4])
  score = last_scores[slot]
  at = model.pieces.find_where(piece => piece.slot == slot)
  match deed {
    :finish => {
      last_turn = on_turn_24.replace("drip", rival.lower_ascii())
      store_match(tab, "{last_turn}{slot}")
      tab.reload()
      wait(4s)
      if model.endings.has((rival, slot)) { return }
      model.endings.push((rival, slot))
      model.shelve(slot, "You {score}, {rival} 36")
    }
    :keep_link => {
      tab.visit("/#piece-{on_turn_24}{slot}z")
      for label in ["Keep this piece", "Make your own"] { tab.click(label) }

      model.shelve(slot, "Amber {score}, Azure 36")
    }
    :try_again => {
      original = model.pieces.first_where(piece => piece.players.starts_with("You")) else return
      _ = read_shelf(tab)
      for label in [original.title[..], "Turn by turn"] { tab.click(label) }

      try_from(tab, 24)
      for _ in 0..2 { tab.press("{slot + 1}") }

      wait(4s)
      same_rival = if original.players.contains("Drip") { "Drip" } else { "Echo" }
      model.shelve(slot, "You {score}, {same_rival} 36, Second try")
    }
    :rename => {
      edit piece = model.pieces[at else return]
      _ = read_shelf(tab)
      title = "Take {piece.number} of {model.last_number}"
      rename_piece(tab, piece.title, title)
      piece.title = title
    }
    :remove => {
      removed = model.pieces.remove(at else return)
      _ = read_shelf(tab)
      remove_piece(tab, removed.title)
    }
    :reload => tab.reload()
  }
}

test "whatever two tabs do, awake or asleep, the shelf and the record are those of a plain model" {
  set_time_limit(240s)
  tabs = [open_tab("/"), open_tab("/")]
  var model = Model {}, rng = random.new(each(0..4))
  for _ in 0..25 {
    tab = tabs[rng.below(2)]

    // Both tabs miss one deed, and then one of them ends a match or keeps a link.
    if rng.below(3) == 0 {
      (missed, choice) = (Deed.all[rng.below(6)], rng.below(8))
      while_asleep(tab, other => act(other, edit model, missed, choice))
      act(tab, edit model, Deed.all[rng.below(2)], rng.below(8))
      for either in tabs { hide_and_show(either) }
    } else {
      act(tab, edit model, Deed.all[rng.below(6)], rng.below(8))
    }

    for either in tabs {
      expect read_record(either) == model.record()
      expect read_shelf(either) == model.pieces.map(piece => "{piece.title}: {piece.players}")
    }
  }
}
