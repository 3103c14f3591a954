// The match that's being played, and the card that a player is thinking of.
import json
import storage

import ./archive
import ./cards { Card }
import ./contest { Contest, Setup }
import ./game { Move, Seat }
import ./music
import ./notation
import ./opponent { Opponent }
import ./question
import ./scene { Scene, preview_of, scene_on }
import ./sharing
import ./shelf
import ./speaker { Speaker }
import ./waking

// These pauses give people time to follow the computer, and to look at a chord before it goes.
const pause_before_play = 1200ms
const pause_after_play = 2s

// The tab that's being played in makes the computer's moves, so that they're heard there. Another
// tab makes them only if they're this late.
const onlooker_delay = 1s

// The browser keeps one match, and every tab follows it. The slot writes it, and says if that
// fails. But it then stops following other tabs, so this file does the reading.
const slot_key = "match"
live saved = storage.slot(slot_key, "")
live other_tabs = storage.watch(slot_key, on.outside_change: follow_once_caught_up())
live wakes = waking.watch(on.wake: follow_once_caught_up())

// The stored text that this tab last took up or wrote, and whether it has played on since.
var last_known = Storage.get(:local, slot_key)
var is_unsaved = false

pub var contest: Contest? = read_save(@last_known)

// Whether the match is being played in another tab.
var is_onlooker = false

// The first screen can be opened in the middle of a match, which then waits.
pub var is_at_table = @contest is not none

// The shelf covers the first screen or the table, and the match waits behind it too.
pub var is_at_shelf = false

pub live is_table_showing = @is_at_table and not @is_at_shelf and not sharing.is_link

// The piece plays by itself when a match ends, but not when someone comes back to it.
pub var has_just_ended = false

// This is the latest finished match that the browser refused to shelve.
var refused: Contest? = none

pub live is_unkept =
  @refused is some(ended) and @contest == ended and not shelf.has_receipt(archive.entries, ended)

// A first press lifts a card, and a second plays it. Pointing at one only shows what it would do.
pub var lifted: Card? = none
var pointed: Card? = none

pub live considered = @pointed else @lifted

pub fn current_scene(contest: Contest) -> Scene {
  game = contest.game
  if @considered is some(card) {
    preview_of(game.played, card)
  } else {
    scene_on(game.played, game.turn)
  }
}

// A tab that's been asleep catches up first, so that it asks about the match that's saved now.
pub action start(opponent: Opponent?) {
  skip if running

  await waking.catch_up()
  follow_other_tab()

  // Going second is a little easier, so the host does that first, and the players then take it in
  // turns.
  host = @contest?.setup.host.other() else Seat.second
  replace_with(Contest(Setup { seed: random_id(), opponent, host }))
}

pub action try_again(original: Contest, turn: Size) {
  skip if running

  await waking.catch_up()
  follow_other_tab()
  replace_with(original.second_try(turn, random_id()))
}

fn random_id() -> u32 { u32(Random.below(1_000_000_000)) }

fn replace_with(next: Contest) {
  shown = copy @contest
  if shown is some(current) and would_be_lost(current) {
    ask_first(current, next)
  } else {
    begin(shown, next)
  }
}

fn would_be_lost(contest: Contest) -> Bool { contest.is_at_stake() or not shelve_if_over(contest) }

action ask_first(current: Contest, next: Contest) {
  skip if running

  if not await question.agrees_to_give_up(current) { return }
  await waking.catch_up()
  @refused = none
  begin(copy current, next)
}

fn begin(shown: Contest?, next: Contest) {
  if not advance_to(shown, next) { return }
  @is_at_table = true
  close_shelf()
}

pub fn leave_table() {
  @is_at_table = false
  close_shelf()
}

pub fn open_shelf() {
  archive.read_again()
  @is_at_shelf = true
}

pub fn close_shelf() { @is_at_shelf = false }

// Nothing that was going on in a match or a piece outlasts its screen.
pub fn tidy_up() {
  @has_just_ended = false
  put_down()
  Speaker.hush()
}

pub fn return_to_table() {
  @is_at_table = true
  @is_onlooker = false
}

pub fn point_at(card: Card?) { @pointed = card }

pub fn put_down() {
  @lifted = none
  @pointed = none
}

pub fn press_in_hand(slot: Int) {
  current = @contest else return
  if not (current.awaits_person() and current.game.allows(:play(slot))) { return }
  card = current.game.hand(current.game.mover())[slot]
  if @lifted == card { return choose(:play(slot)) }
  @lifted = card
  @pointed = none
  speaker.sound(music.audition(current.game.played, card))
}

pub fn play_lifted() {
  game = @contest?.game else return
  card = @lifted else return
  if game.hand(game.mover()).find(card) is some(slot) { choose(:play(slot)) }
}

pub fn choose(move: Move) {
  shown = copy @contest else return
  var next = copy shown
  if next.choose(move) { make_move(shown, next) }
}

action make_move(shown: Contest, next: Contest) {
  skip if running

  await waking.catch_up()
  if not advance_to(copy shown, next) { return }

  // The card that had the focus has gone, and the draft is what comes next.
  if next.moves.last() is some(:play(_)) { Window.focus("market") }
}

task carry_on {
  run while @is_table_showing and not ask_first.running
  restart on @contest

  current = @contest else return
  if current.awaits_person() or current.game.phase() == :over { return }
  await waking.pause(
    if current.game.phase() == :playing { pause_before_play } else { pause_after_play }
  )
  if @is_onlooker { await waking.pause(onlooker_delay) }
  shown = copy @contest else return
  var next = copy shown
  next.carry_on()
  _ = advance_to(shown, next)
}

// This covers a match that was already saved, or that ends in another tab, as well as this tab's.
task shelve_when_over {
  restart on @contest

  await waking.catch_up()
  if @contest is some(current) { _ = shelve_if_over(current) }
}

// Removing a piece may have made room. A finished match has no next move to save it, so that's done
// here. It's shelved first, since another tab's save may take its place.
task store_once_there_is_room {
  run while @is_unkept or @is_unsaved
  restart on archive.entries

  await archive.wait_for_turn()
  if @contest is some(current) { _ = shelve_if_over(current) }
  if @is_unsaved and not @is_unkept and @contest is some(ended) and ended.game.phase() == :over {
    _ = save(ended)
  }

  follow_other_tab()
}

// Returns false if the match has ended, and the browser can't store it.
fn shelve_if_over(contest: Contest) -> Bool {
  if contest.game.phase() != :over or archive.keep_match(contest) { return true }
  @refused = contest
  false
}

// Saves a move or a new match in place of `shown`. A tab that's been asleep may have missed
// another's save. Then this returns false, and shows that save instead.
fn advance_to(shown: Contest?, next: Contest) -> Bool {
  follow_other_tab()
  if @contest != shown or not save(next) { return false }

  @is_onlooker = false
  @has_just_ended = next.game.phase() == :over
  put_down()
  if next.moves.last() is some(:play(_)) {
    speaker.sound(music.bar(next.game.played, next.game.turn))
  }

  true
}

// Returns false if another tab has saved a match that this one hasn't taken up. If the browser
// refuses the save, the match goes on in this tab.
fn save(next: Contest) -> Bool {
  spec known = old @last_known
  claim before Storage.set(_, _, _) {
    any Storage.get(_, key) returned stored { key == slot_key and stored == known }
  }

  if Storage.get(:local, slot_key) != @last_known { return false }
  @saved.set(notation.write(next))
  @last_known = Storage.get(:local, slot_key)
  @is_unsaved = @saved.has_failed
  @contest = next
  true
}

fn read_save(stored: Text?) -> Contest? { notation.read(try json.try_decode<Text>(try stored)) }

action follow_once_caught_up() {
  skip if running

  await waking.catch_up()
  follow_other_tab()
}

// Takes up whatever another tab has saved, in place of any moves that this one couldn't save.
fn follow_other_tab() {
  stored = Storage.get(:local, slot_key)
  if stored == @last_known { return }

  // This is the last chance for a piece that couldn't be kept. If no other tab has seen it, so that
  // nobody has been asked, it stays until it's shelved or given up.
  if @is_unkept and @contest is some(current) {
    if not shelve_if_over(current) and @is_unsaved { return }
  }

  ask_first.stop()
  @last_known = stored
  @contest = read_save(stored) else return
  @is_unsaved = false
  @is_onlooker = true
  @has_just_ended = false
  put_down()
}
