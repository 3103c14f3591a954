import random
import test_tabs { BrowserTab, css, open_tab, role, wait }

import ./cards { pitch_name }
import ./game { Move }
import ./notation
import ./page_helpers {
  Listener, begin_against, between_friends, end_with, face, finished, first_piece, heard,
  hide_and_show, on_turn_13, on_turn_24, open_match, open_with_first_piece, play, questions,
  read_shelf, remove_piece, saved_match, saved_text, scores, store_match, take_turn, try_from,
}
import ./speaker { Speaker }

with test_tabs, Speaker = Listener {}

test "a tab that was opened for a link goes back to the match as it is now" {
  tab = open_match("echo-second-10-")
  link = open_tab("/#piece-echo-first-{finished}")
  for _ in 0..6 {
    wait(4s)
    for key in ["1", "1", "a"] { tab.press(key) }
  }

  tab.close()
  link.click("Make your own")
  link.click("Back to my match")
  wait(4s)
  expect saved_match(link).game.turn == 13 and link.is_visible("Turn 14 of 24")
}

test "two tabs show one match, and either can make the next move" {
  tab = open_match(between_friends + "0c3b")
  other = open_tab("/")
  other.click(css(face("middle A♭")))
  play(tab, "low C")
  expect scores(other) == ["4", "0"] and not other.is_visible("Play it")
  take_step(other, :press_keys)
  expect tab.is_visible("Turn 4 of 24") and heard(:strike) == [0]
}

test "a first screen offers the match that another tab has begun" {
  idle = open_tab("/")
  expect idle.is_visible("Begin")
  open_tab("/").click("Begin")
  expect idle.is_visible("Back to my match") and idle.is_visible("Begin a new match")
}

test "a press in a tab that has missed a turn shows that turn, and plays nothing" {
  tab = open_match(between_friends)
  miss_a_turn(tab)
  play(tab, "low F")
  expect tab.is_visible("Turn 2 of 24") and heard(:strike).is_empty()
}

test "a match goes on, and is saved again, after its save has been erased" {
  tab = open_match(between_friends + "0c3b")
  tab.store(:local, "match", none)
  play(tab, "low C")
  expect saved_match(tab).moves.size == 5
}

type Deed =
  | press_keys
  | wait
  | reload
  | leave
  | come_back
  | open_link
  | miss_a_turn
  | begin
  | keep
  | give_up

const without_question: List<Deed> = [
  :press_keys, :wait, :reload, :leave, :come_back, :open_link, :miss_a_turn, :begin,
]

// The question covers the page's own buttons.
const behind_question: List<Deed> = [
  :press_keys, :wait, :reload, :open_link, :miss_a_turn, :keep, :give_up, :give_up,
]

// Another tab takes a turn while this one is asleep, and so isn't told.
fn miss_a_turn(tab: BrowserTab) {
  var ahead = saved_match(tab)
  for move in [Move.play(3), Move.draft(2)] {
    if not ahead.choose(move) { ahead.carry_on() }
  }

  store_match(tab, notation.write(ahead), is_told: false)
}

fn click_any_of(tab: BrowserTab, labels: [Str]) {
  for label in labels {
    if tab.is_visible(label) { tab.click(label) }
  }
}

fn take_step(tab: BrowserTab, deed: Deed) {
  match deed {
    :press_keys => for key in ["1", "1", "a"] { tab.press(key) }
    :wait => wait(2500ms)
    :reload => tab.reload()
    :leave => click_any_of(tab, ["New match"])
    :come_back => click_any_of(tab, ["New match", "Back to my match"])
    :open_link => tab.visit("/#piece-echo-first-{finished}")
    :begin => click_any_of(tab, ["New match", "Begin a new match"])
    :keep => click_any_of(tab, ["Keep my match"])
    :give_up => click_any_of(tab, ["Give it up"])
    :miss_a_turn => miss_a_turn(tab)
  }
}

// Every turn is two moves, so the second seat's first card is the third.
fn has_been_played_in(contest: Contest) -> Bool {
  computer_leads = contest.setup.opponent is not none and contest.setup.host == :second
  contest.moves.size >= if computer_leads { 3 } else { 1 }
}

test "whatever two tabs do, a person's move is lost only by giving up the match that was asked about" {
  set_time_limit(120s)
  first = open_match(each(between_friends, "echo-second-10-"))
  tabs = [first, open_tab("/")]
  var rng = random.new(each(0..4))
  var asked_about: List<Contest?> = [none, none]
  for _ in 0..40 {
    which = rng.below(2)
    tab = tabs[which]
    deeds = if tab.is_visible("Give it up") { behind_question } else { without_question }
    deed = deeds[rng.below(deeds.size)]
    before = saved_match(tab)
    take_step(tab, deed)
    after = saved_match(tab)
    if deed == :begin and tab.is_visible("Give it up") { asked_about[which] = before }

    if deed == :give_up and asked_about[which] == before {
      expect after.moves.is_empty() and after.setup.host != before.setup.host
    } else if not (deed == :begin and after.moves.is_empty() and not has_been_played_in(before)) {
      expect after.setup == before.setup and after.moves.starts_with(before.moves)
    }
  }
}

test "the match goes on when nothing can be saved" {
  tab = open_match(between_friends + "0c3b")
  tab.set_storage_full(true)
  take_turn(tab, "low C", "high A♭")
  expect scores(tab) == ["4", "0"]
  play(tab, "middle E")
  expect scores(tab) == ["4", "2"]
}

// Gives a tab that has played low B on turn 13, and couldn't save it.
fn fail_to_save_low_b() -> BrowserTab {
  tab = open_match(on_turn_13)
  tab.set_storage_full(true)
  play(tab, "low B")
  expect tab.has_text(role(:alert), "couldn't be saved") and saved_text(tab) == on_turn_13
  tab.set_storage_full(false)
  tab
}

test "a tab that couldn't save gives way to a match with a friend that another tab has saved" {
  tab = fail_to_save_low_b()
  other = open_tab("/")
  begin_against(other, "A friend")
  other.click("Give it up")
  for _ in 0..10 { take_step(other, :press_keys) }

  friends = saved_text(other)
  tab.press("a")
  wait(5s)
  expect saved_text(tab) == friends
  for either in [tab, other] {
    expect either.is_visible("Turn 11 of 24") and either.is_visible("Amber")
    either.reload()
    expect either.is_visible("Turn 11 of 24")
  }
}

test "a tab that couldn't save gives way to later turns of the same match" {
  tab = fail_to_save_low_b()
  other = open_tab("/")
  for _ in 0..3 {
    take_step(other, :press_keys)
    wait(4s)
  }

  tab.press("a")
  for either in [tab, other] {
    expect either.is_visible("Turn 19 of 24") and scores(either) == ["19", "35"]
  }
}

test "a tab that couldn't save plays on, and saves it all, if no other tab has saved" {
  tab = fail_to_save_low_b()
  for label in ["New match", "My pieces", "Back", "Back to my match"] { tab.click(label) }

  tab.press("a")
  wait(4s)
  tab.reload()
  expect tab.is_visible("Turn 15 of 24") and scores(tab) == ["15", "28"]
}

type StorageDeed = move | fill_or_make_room | reload | give_up | miss_a_move

const storage_deeds: List<StorageDeed> = [
  :move, :move, :move, :move, :fill_or_make_room, :fill_or_make_room, :reload, :give_up,
  :miss_a_move,
]

// Plays the first card, or drafts the left one.
fn after_a_move(contest: Contest) -> Contest {
  var next = copy contest
  expect next.choose(:play(0)) or next.choose(:draft(0))
  next
}

fn press_for_a_move(tab: BrowserTab, shown: Contest) {
  if shown.game.phase() == :drafting { return tab.press("a") }
  for _ in 0..2 { tab.press("1") }
}

fn expect_table(tab: BrowserTab, contest: Contest) {
  game = contest.game
  cards = game.hand(contest.setup.host.other()) + game.market + game.hand(contest.setup.host)
  expect tab.is_visible("Turn {game.turn + 1} of 24")
  expect tab.texts(css(".face svg")) == cards.map(card => "{pitch_name(card.pitch)}")
}

// In the model, each tab has a match of its own until one of them saves, and then both have that.
test "whenever storage fills, both tabs show the latest save, or else their own unsaved moves" {
  set_time_limit(120s)
  tabs = [open_match(between_friends), open_tab("/")]
  var stored = saved_match(tabs[0]), is_full = false, rng = random.new(each(0..4))
  var held = [stored, stored]
  for _ in 0..40 {
    which = rng.below(2)
    (tab, before) = (tabs[which], copy stored)
    match storage_deeds[rng.below(storage_deeds.size)] {
      :move => {
        press_for_a_move(tab, held[which])
        held[which] = after_a_move(held[which])
        if not is_full { stored = held[which] }
      }
      :fill_or_make_room => {
        is_full = not is_full
        for either in tabs { either.set_storage_full(is_full) }
      }
      :reload => {
        tab.reload()
        held[which] = stored
      }
      :give_up => {
        if is_full { continue }
        click_any_of(tab, ["New match", "Begin a new match", "Give it up"])
        stored = saved_match(tab)
        expect stored.moves.is_empty() and stored.setup != before.setup
      }
      :miss_a_move => {
        stored = after_a_move(stored)
        store_match(tab, notation.write(stored), is_told: false)

        // If that's just the move that this tab couldn't save, a press would rightly make the next.
        if held[which] == stored { hide_and_show(tab) } else { press_for_a_move(tab, held[which]) }
        hide_and_show(tabs[1 - which])
      }
    }

    if stored != before { held = [stored, stored] }
    expect saved_match(tab) == stored
    for at, either in tabs { expect_table(either, held[at]) }
  }
}

fn end_with_storage_full() -> BrowserTab {
  open_with_first_piece().close()
  tab = open_match(on_turn_24)
  tab.set_storage_full(true)
  expect not says_unkept(tab)
  end_with(tab, "middle B♭")
  expect says_unkept(tab)
  tab
}

fn says_unkept(tab: BrowserTab) -> Bool { tab.has_text(css("main"), "This piece couldn’t be kept") }

test "a match that can't be stored says so, and every way of replacing it asks first" {
  set_time_limit(120s)
  tab = end_with_storage_full()
  way = each("Play again", "New match", "Turn by turn")
  tab.click(way)
  if way == "New match" { tab.click("Begin") }
  if way == "Turn by turn" { try_from(tab, 2) }
  expect questions(tab) == ["Give up your piece with Drip, which couldn’t be kept?"]
  tab.click("Keep my match")
  if way == "New match" { tab.click("Back to my match") }
  if way == "Turn by turn" { tab.click("Close") }
  tab.click("Copy a link")
  expect (tab.copied() else "").ends_with("/#piece-{on_turn_24}1z") and says_unkept(tab)
  expect read_shelf(tab) == [first_piece]
}

test "a match that can't be stored can be given up" {
  tab = end_with_storage_full()
  for label in ["Play again", "Give it up"] { tab.click(label) }

  expect tab.is_visible("Turn 1 of 24") and not says_unkept(tab)
}

test "a match that couldn't be stored is shelved once there's room, with no number skipped" {
  tab = end_with_storage_full()
  tab.set_storage_full(false)
  if each(false, true) {
    tab.click("Play again")
    expect questions(tab).is_empty()
      and read_shelf(tab) == ["Piece 2: You 40, Drip 36", first_piece]
  } else {
    tab.click("My pieces")
    remove_piece(tab, "Piece 1")
    expect read_shelf(tab) == ["Piece 2: You 40, Drip 36"]
    tab.click("Back")
    expect not says_unkept(tab)
  }
}

test "a saved match that couldn't be shelved is tried again before another tab's takes its place" {
  tab = open_with_first_piece()
  tab.set_storage_full(true)
  store_match(tab, "{on_turn_24}1z")
  expect says_unkept(tab)
  tab.set_storage_full(false)
  store_match(tab, "echo-first-9-")
  expect read_shelf(tab) == ["Piece 2: You 40, Drip 36", first_piece]
}

test "a tab whose save has failed doesn't replace a match that another has played in since" {
  tab = end_with_storage_full()
  has_room = each(false, true)
  if has_room { tab.set_storage_full(false) }
  store_match(tab, on_turn_13)
  if not has_room {
    expect says_unkept(tab)
    for label in ["Play again", "Give it up"] { tab.click(label) }
  }

  expect saved_text(tab) == on_turn_13 and tab.is_visible("Turn 13 of 24")
  begin_against(tab, "Echo")
  expect questions(tab) == ["Give up your match against Echo, on turn 13?"]
  tab.click("Give it up")
  expect tab.is_visible("Turn 1 of 24")
}

test "a piece that only one tab has is shelved before that tab follows another's save" {
  tab = end_with_storage_full()
  has_room_first = each(false, true)
  if has_room_first { tab.set_storage_full(false) }
  store_match(tab, on_turn_13)
  if not has_room_first {
    tab.set_storage_full(false)
    other = open_tab("/")
    _ = read_shelf(other)
    remove_piece(other, "Piece 1")
    wait(200ms)
  }

  expect saved_text(tab) == on_turn_13 and tab.is_visible("Turn 13 of 24")
  expect read_shelf(tab)[0] == "Piece 2: You 40, Drip 36"
}

test "a match that's on the shelf needs no question, even if storage has filled up since" {
  tab = open_with_first_piece()
  tab.set_storage_full(true)
  tab.reload()
  expect not says_unkept(tab)
  tab.click("Play again")
  expect questions(tab).is_empty() and tab.is_visible("Turn 1 of 24")
}
