// The match that's being played, and the card that a player is thinking of.
import ./cards { Card }
import ./contest { Contest, Setup }
import ./game { Move, Seat }
import ./keeping
import ./music
import ./opponent { Opponent }
import ./question
import ./save_slot
import ./scene { Scene, preview_of, scene_on }
import ./screen
import ./speaker { Speaker }
import ./waking

pub var contest: Contest? = save_slot.match_at_opening

// Whether the match is being played in another tab.
pub var is_onlooker = false

// The piece plays by itself when a match ends, but not when someone comes back to it.
pub var has_just_ended = false

// Whether someone is being asked to give the match up.
pub live is_asking = ask_first.running

// A first press lifts a card, and a second plays it. Pointing at one only shows what it would do.
pub var lifted: Card? = none
var pointed: Card? = none

pub live considered = @pointed else @lifted

pub fn current_scene(contest: Contest) -> Scene {
  game = contest.game
  if @considered is some(card) {
    preview_of(game.played, card)
  } else {
    scene_on(game.played, game.turn)
  }
}

pub fn point_at(card: Card?) { @pointed = card }

pub fn put_down() {
  @lifted = none
  @pointed = none
}

pub fn press_in_hand(slot: Int) {
  current = @contest else return
  if not (current.awaits_person() and current.game.allows(:play(slot))) { return }
  card = current.game.hand(current.game.mover())[slot]
  if @lifted == card { return choose(:play(slot)) }
  @lifted = card
  @pointed = none
  speaker.sound(music.audition(current.game.played, card))
}

pub fn play_lifted() {
  game = @contest?.game else return
  card = @lifted else return
  if game.hand(game.mover()).find(card) is some(slot) { choose(:play(slot)) }
}

pub fn choose(move: Move) {
  shown = copy @contest else return
  var next = copy shown
  if next.choose(move) { make_move(shown, next) }
}

action make_move(shown: Contest, next: Contest) {
  skip if running

  await waking.catch_up()
  if not advance_to(copy shown, next) { return }

  // The card that had the focus has gone, and the draft is what comes next.
  if next.moves.last() is some(:play(_)) { Window.focus("market") }
}

// Makes the move that needs no person. pacing.stet says when.
pub fn carry_on() {
  shown = copy @contest else return
  var next = copy shown
  next.carry_on()
  _ = advance_to(shown, next)
}

// A tab that's been asleep catches up first, so that it asks about the match that's saved now.
pub action start(opponent: Opponent?) {
  skip if running

  await waking.catch_up()
  keeping.follow_other_tab()

  // Going second is a little easier, so the host does that first, and the players then take it in
  // turns.
  host = @contest?.setup.host.other() else Seat.second
  replace_with(Contest(Setup { seed: random_id(), opponent, host }))
}

pub action try_again(original: Contest, turn: Size) {
  skip if running

  await waking.catch_up()
  keeping.follow_other_tab()
  replace_with(original.second_try(turn, random_id()))
}

fn random_id() -> u32 { u32(Random.below(1_000_000_000)) }

// A finished match gets one more try at the shelf, and is asked about only if that fails.
fn replace_with(next: Contest) {
  current = copy @contest else return begin(none, next)
  is_safe_to_replace = if current.game.phase() == :over {
    keeping.shelve(current)
  } else {
    not current.is_at_stake()
  }

  if is_safe_to_replace { begin(current, next) } else { ask_first(current, next) }
}

action ask_first(current: Contest, next: Contest) {
  skip if running

  if not await question.agrees_to_give_up(current) { return }
  await waking.catch_up()
  keeping.give_up_piece()
  begin(copy current, next)
}

fn begin(shown: Contest?, next: Contest) {
  if advance_to(shown, next) { screen.go_to_table() }
}

// Saves a move or a new match in place of `shown`. A tab that's been asleep may have missed
// another's save. Then this returns false, and shows that save instead.
fn advance_to(shown: Contest?, next: Contest) -> Bool {
  keeping.follow_other_tab()
  if @contest != shown or not save_slot.write(next) { return false }

  @contest = next
  @is_onlooker = false
  @has_just_ended = next.game.phase() == :over
  put_down()
  if next.moves.last() is some(:play(_)) {
    speaker.sound(music.bar(next.game.played, next.game.turn))
  }

  true
}

// Shows the match that another tab has saved. If the save was erased or damaged, `saved` is none,
// and this tab keeps its own. Either way, a question about the old save closes.
pub fn give_way_to(saved: Contest?) {
  ask_first.stop()
  @contest = saved else return
  @is_onlooker = true
  @has_just_ended = false
  put_down()
}

pub fn resume() {
  @is_onlooker = false
  screen.go_to_table()
}

// Nothing that was going on in a match or a piece outlasts its screen.
pub fn tidy_up() {
  @has_just_ended = false
  put_down()
  Speaker.hush()
}
