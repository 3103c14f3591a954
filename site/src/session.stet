// The match that's being played, and the card that a player is thinking of.
import json
import storage

import ./archive
import ./cards { Card }
import ./contest { Contest, Setup }
import ./game { Move, Seat }
import ./music
import ./notation
import ./opponent { Opponent }
import ./question
import ./scene { Scene, preview_of, scene_on }
import ./sharing
import ./shelf
import ./speaker { Speaker }
import ./waking

// These pauses give people time to follow the computer, and to look at a chord before it goes.
const thinking_time = 1200ms
const listening_time = 2s

// The tab that's being played in makes the computer's moves, so that they're heard there. Another
// tab makes them only if they're this late.
const follower_delay = 1s

// The browser keeps one match, and every tab follows it.
const slot_key = "match"
live saved = storage.slot(slot_key, "", on.outside_change: follow_other_tab())

// After a save fails, the slot stops following other tabs. This is the last save that it knew of.
var last_known: Text? = none

pub var contest: Contest? = notation.read(@saved.value)
var is_following = false

// The first screen can be opened in the middle of a match, which then waits.
pub var is_at_table = @contest is not none

// The shelf covers the first screen or the table, and the match waits behind it too.
pub var is_at_shelf = false

pub live is_table_showing = @is_at_table and not @is_at_shelf and not sharing.is_link

// The piece plays by itself when a match ends, but not when someone comes back to it.
pub var has_just_ended = false

// This is the latest finished match that the browser refused to shelve.
var refused: Contest? = none

pub live is_unkept =
  @refused is some(ended) and @contest == ended and not shelf.has_receipt(archive.entries, ended)

// A first press lifts a card, and a second plays it. Pointing at one only shows what it would do.
pub var lifted: Card? = none
var pointed: Card? = none

pub live considered = @pointed else @lifted

pub fn current_scene(contest: Contest) -> Scene {
  game = contest.game
  if @considered is some(card) {
    preview_of(game.played, card)
  } else {
    scene_on(game.played, game.turn)
  }
}

// A tab that's been asleep catches up first, so that it asks about the match that's saved now.
pub action start(opponent: Opponent?) {
  skip if running

  await waking.catch_up()
  @saved.read_again()

  // Going second is a little easier, so the host does that first, and the players then take it in
  // turns.
  host = @contest?.setup.host.other() else Seat.second
  replace_with(Contest(Setup { seed: random_id(), opponent, host }))
}

pub action try_again(original: Contest, turn: Size) {
  skip if running

  await waking.catch_up()
  @saved.read_again()
  replace_with(original.second_try(turn, random_id()))
}

fn random_id() -> u32 { u32(Random.below(1_000_000_000)) }

fn replace_with(next: Contest) {
  shown = copy @contest
  if shown is some(current) and would_be_lost(current) {
    ask_first(current, next)
  } else {
    begin(shown, next)
  }
}

fn would_be_lost(contest: Contest) -> Bool { contest.is_at_stake() or not shelve_if_over(contest) }

action ask_first(current: Contest, next: Contest) {
  skip if running

  if not await question.agrees_to_give_up(current) { return }
  await waking.catch_up()
  begin(copy current, next)
}

// Nobody was asked about a match that this tab has missed, so that's taken up in place of the new
// one.
fn begin(shown: Contest?, next: Contest) {
  if not advance_to(shown, missed_match() else next) { return }
  @is_at_table = true
  close_shelf()
}

// What another tab has played since this one's saves began to fail.
fn missed_match() -> Contest? {
  stored = Storage.get(:local, slot_key)
  if not @saved.has_failed or stored == @last_known { return none }
  @last_known = stored
  missed = try notation.read(try json.try_decode<Text>(try stored))
  if would_be_lost(missed) { missed } else { none }
}

pub fn leave_table() {
  @is_at_table = false
  close_shelf()
}

pub fn open_shelf() {
  archive.read_again()
  @is_at_shelf = true
}

pub fn close_shelf() { @is_at_shelf = false }

// Nothing that was going on in a match or a piece outlasts its screen.
pub fn tidy_up() {
  @has_just_ended = false
  put_down()
  Speaker.hush()
}

pub fn return_to_table() {
  @is_at_table = true
  @is_following = false
}

pub fn point_at(card: Card?) { @pointed = card }

pub fn put_down() {
  @lifted = none
  @pointed = none
}

pub fn press_in_hand(slot: Int) {
  current = @contest else return
  if not (current.awaits_person() and current.game.allows(:play(slot))) { return }
  card = current.game.hand(current.game.mover())[slot]
  if @lifted == card { return choose(:play(slot)) }
  @lifted = card
  @pointed = none
  speaker.sound(music.audition(current.game.played, card))
}

pub fn play_lifted() {
  game = @contest?.game else return
  card = @lifted else return
  if game.hand(game.mover()).find(card) is some(slot) { choose(:play(slot)) }
}

pub fn choose(move: Move) {
  shown = copy @contest else return
  var next = copy shown
  if next.choose(move) { make_move(shown, next) }
}

action make_move(shown: Contest, next: Contest) {
  skip if running

  await waking.catch_up()
  if not advance_to(copy shown, next) { return }

  // The card that had the focus has gone, and the draft is what comes next.
  if next.moves.last() is some(:play(_)) { Window.focus("market") }
}

task carry_on {
  run while @is_table_showing and not ask_first.running
  restart on @contest

  current = @contest else return
  if current.awaits_person() or current.game.phase() == :over { return }
  await waking.pause(if current.game.phase() == :playing { thinking_time } else { listening_time })
  if @is_following { await waking.pause(follower_delay) }
  shown = copy @contest else return
  var next = copy shown
  next.carry_on()
  _ = advance_to(shown, next)
}

// This covers a match that was already saved, or that ends in another tab, as well as this tab's.
task shelve_when_over {
  restart on @contest

  if @contest is some(current) { shelve_once_awake(current) }
}

// Removing a piece may have made room.
task shelve_once_there_is_room {
  run while @is_unkept
  restart on archive.entries

  if @contest is some(current) { shelve_once_awake(current) }
}

action shelve_once_awake(contest: Contest) {
  queue if running

  await waking.catch_up()
  _ = shelve_if_over(contest)
}

// Returns false if the match has ended, and the browser can't store it.
fn shelve_if_over(contest: Contest) -> Bool {
  if contest.game.phase() != :over or archive.keep_match(contest) { return true }
  @refused = contest
  false
}

// Saves a move or a new match in place of `shown`. A tab that's been asleep may have missed
// another's save. Then this returns false, and shows that save instead.
fn advance_to(shown: Contest?, next: Contest) -> Bool {
  @saved.read_again()
  if @contest != shown { return false }

  save(next)
  @is_following = false
  @has_just_ended = next.game.phase() == :over
  put_down()
  if next.moves.last() is some(:play(_)) {
    speaker.sound(music.bar(next.game.played, next.game.turn))
  }

  true
}

fn save(next: Contest) {
  if not @saved.has_failed { @last_known = Storage.get(:local, slot_key) }
  @saved.set(notation.write(next))
  @contest = next
}

fn follow_other_tab() {
  ask_first.stop()

  // This is the last chance for a piece that only this tab has.
  if @is_unkept and @contest is some(current) { shelve_once_awake(current) }
  @contest = notation.read(@saved.value) else return
  @is_following = true
  @has_just_ended = false
  put_down()
}
