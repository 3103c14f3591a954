// The match that's being played in this tab, and the card that a player is thinking of.
import storage

import ./cards { Card }
import ./contest { Contest, Setup }
import ./game { Move, Seat }
import ./music
import ./notation
import ./opponent { Opponent }
import ./scene { Scene, preview_of, scene_on }
import ./sharing
import ./speaker { Speaker }

// These pauses give people time to follow the computer, and to look at a chord before it goes.
const thinking_time = 1200ms
const listening_time = 2s

// A tab reads this only as it opens, so two tabs never make moves in each other's match.
live saved = storage.slot("match", "")

pub var contest: Contest? = notation.read(@saved.value)

// The first screen can be opened in the middle of a match, which then waits.
pub var is_at_table = @contest is not none

// The piece plays by itself when a match ends, but not when someone comes back to it.
pub var has_just_ended = false

// A first press lifts a card, and a second plays it. Pointing at one only shows what it would do.
pub var lifted: Card? = none
var pointed: Card? = none

pub live considered = @pointed else @lifted

pub fn current_scene(contest: Contest) -> Scene {
  game = contest.game
  if @considered is some(card) {
    preview_of(game.played, card)
  } else {
    scene_on(game.played, game.turn)
  }
}

// Going second is a little easier, so the host does that first, and the players then take it in
// turns.
pub fn start(opponent: Opponent?) {
  host = @contest?.setup.host.other() else Seat.second
  @contest = Contest(Setup { seed: u32(Random.below(1_000_000_000)), opponent, host })
  @is_at_table = true
  Speaker.hush()
  after_move()
}

pub fn leave_table() {
  @is_at_table = false
  @has_just_ended = false
  put_down()
  Speaker.hush()
}

pub fn return_to_table() { @is_at_table = true }

pub fn point_at(card: Card?) { @pointed = card }

pub fn put_down() {
  @lifted = none
  @pointed = none
}

pub fn press_in_hand(slot: Int) {
  current = @contest else return
  if not (current.awaits_person() and current.game.allows(:play(slot))) { return }
  card = current.game.hand(current.game.mover())[slot]
  if @lifted == card { return choose(:play(slot)) }
  @lifted = card
  @pointed = none
  speaker.sound(music.audition(current.game.played, card))
}

pub fn play_lifted() {
  game = @contest?.game else return
  card = @lifted else return
  if game.hand(game.mover()).find(card) is some(slot) { choose(:play(slot)) }
}

pub fn choose(move: Move) {
  if edit @contest is some(contest) and contest.choose(move) {
    after_move()

    // The card that had the focus has gone, and the draft is what comes next.
    if move is :play(_) { Window.focus("market") }
  }
}

task carry_on {
  run while @is_at_table and not sharing.is_link
  restart on @contest

  current = @contest else return
  if current.awaits_person() or current.game.phase() == :over { return }
  await sleep(if current.game.phase() == :playing { thinking_time } else { listening_time })
  if edit @contest is some(contest) { contest.carry_on() }
  after_move()
}

fn after_move() {
  put_down()
  current = @contest else return
  @saved.set(notation.write(current))
  @has_just_ended = current.game.phase() == :over
  if current.moves.last() is some(:play(_)) {
    speaker.sound(music.bar(current.game.played, current.game.turn))
  }
}
