// A match: the deal, whose turn it is, the moves that are allowed, and the score.
import random

import ./cards { Card, Pitch, full_deck }
import ./chords { Chord, Outcome, outcome_of }
import ./echoes { pitches_on }

pub const hand_size = 4
pub const market_size = 3
pub const turn_count = 24

// Each player's last turn has no draft, since the new card could never be played.
pub const draft_count = turn_count - 2

pub type Seat = first | second

// A turn is `playing` and then `drafting`, or `closing` if it has no draft.
pub type Phase = playing | drafting | closing | over

// A move names a card by its position in the hand, or among the face-up cards.
pub type Move = play(Int) | draft(Int) | close

pub fn seat_on(turn: Size) -> Seat {
  if turn % 2 == 0 { :first } else { :second }
}

pub fn Seat.other(self) -> Seat {
  claim result != self

  if self == :first { :second } else { :first }
}

spec fn is_ringing(played: [Card], pitch: Pitch) -> Bool {
  any start in 0..played.size {
    played[start].pitch == pitch and played.size - start < played[start].turns()
  }
}

// What this card would earn as the next one to be played.
pub fn outcome_after(played: [Card], card: Card) -> Outcome {
  // A note that has faded can't help to make a chord, and can't cost anything either.
  claim if result.chord is some(chord) {
    chord.pitches().has(card.pitch)
      and every pitch in chord.pitches() { pitch == card.pitch or is_ringing(played, pitch) }
  }

  claim every pitch in result.clashes {
    is_ringing(played, pitch) and (pitch - card.pitch).abs() is 1 | 11
  }

  // Every note that still counts is taken into account.
  claim every other: Chord {
    if other.pitches().has(card.pitch)
        and other.pitches().all(pitch => pitch == card.pitch or is_ringing(played, pitch)) {
      result.gain() >= other.shape.points
    }
  }

  claim every pitch: Pitch {
    if is_ringing(played, pitch) and (pitch - card.pitch).abs() is 1 | 11 {
      result.clashes.count(it => it == pitch) == 1
    }
  }

  outcome_of(card.pitch, pitches_on(played, played.size))
}

// Everything is face up but the deck. `market` has the cards that can be drafted.
pub type Game {
  deck: List<Card>,
  first_hand: List<Card>,
  second_hand: List<Card>,
  pub readonly market: List<Card>,
  pub readonly played: List<Card> = [],
  pub readonly outcomes: List<Outcome> = [],
  pub readonly turn: Size = 0,
}
  // No card is ever lost or doubled.
  claim every card: Card {
    (@deck + @first_hand + @second_hand + @market + @played).count(it => it == card) == 1
  }
  // There are always three cards to draft from, and enough in the deck to replace them.
  claim @market.size == market_size and @deck.size + @turn >= draft_count
  claim @turn <= @played.size <= min(@turn + 1, turn_count) and @outcomes.size == @played.size
  // Each result is what its own note earned, among the notes that were played before it.
  claim every at in 0..@played.size { @outcomes[at] == outcome_after(@played[..at], @played[at]) }
  // A hand is full unless its player has a card to replace, or has had their last turn.
  claim @first_hand.size == hand_size - (@played.size + 1) / 2 + (min(@turn, draft_count) + 1) / 2
  claim @second_hand.size == hand_size - @played.size / 2 + min(@turn, draft_count) / 2

pub fn Game.deal(seed: Int) -> Game {
  claim result.turn == 0 and result.played.is_empty()

  var cards = full_deck(), rng = random.new(seed)
  rng.shuffle(edit cards)
  Game {
    first_hand: cards[..hand_size],
    second_hand: cards[hand_size..2 * hand_size],
    market: cards[2 * hand_size..2 * hand_size + market_size],
    deck: cards[2 * hand_size + market_size..],
  }
}

pub fn Game.mover(self) -> Seat {
  claim (result == :first) == (@turn % 2 == 0)

  seat_on(@turn)
}

pub fn Game.hand(self, seat: Seat) -> [Card] {
  if seat == :first { @first_hand } else { @second_hand }
}

pub fn Game.phase(self) -> Phase {
  if @turn == turn_count { return :over }
  if @played.size == @turn { return :playing }
  if @turn < draft_count { :drafting } else { :closing }
}

// What a seat has earned from these turns, which begin with the match's first.
pub fn total(outcomes: [Outcome], seat: Seat) -> Int {
  claim result == range_list(0, outcomes.size)
    .sum(turn => if seat_on(turn) == seat { outcomes[turn].points() } else { 0 })

  var points = 0
  for turn, outcome in outcomes {
    if seat_on(turn) == seat { points += outcome.points() }
  }

  points
}

pub fn Game.score(self, seat: Seat) -> Int {
  claim result == range_list(0, @played.size)
    .sum(turn => if (turn % 2 == 0) == (seat == :first) { @outcomes[turn].points() } else { 0 })

  total(@outcomes, seat)
}

// This is none when the scores are level.
pub fn Game.leader(self) -> Seat? {
  claim every seat: Seat { (result == seat) == (@score(seat) > @score(seat.other())) }

  lead = @score(:first) - @score(:second)
  if lead == 0 { none } else if lead > 0 { :first } else { :second }
}

pub fn Game.allows(self, move: Move) -> Bool {
  // Any card of a full hand can be played, once in each of 24 turns. All but the last two turns
  // then have a draft, and after the last turn nothing can be done.
  spec has_played = @played.size > @turn
  claim result == match move {
    :play(slot) => @turn < 24 and not has_played and 0 <= slot < 4
    :draft(slot) => @turn < 22 and has_played and 0 <= slot < 3
    :close => @turn >= 22 and has_played
  }

  claim if result and move is :play(_) { @hand(@mover()).size == 4 }

  match move {
    :play(slot) => @phase() == :playing and 0 <= slot < hand_size
    :draft(slot) => @phase() == :drafting and 0 <= slot < market_size
    :close => @phase() == :closing
  }
}

// Returns false, and changes nothing, if the move isn't allowed now.
pub fn Game.make(edit self, move: Move) -> Bool {
  spec before = old self
  spec mover = before.mover()
  claim result == before.allows(move)
  claim if not result { identical(self, before) }
  claim @hand(mover.other()) == before.hand(mover.other())

  // A play scores its own note, once. Nothing else scores, and no earlier score changes.
  claim if result and move is :play(slot) {
    @played == before.played + [before.hand(mover)[slot]]
      and @outcomes == before.outcomes + [outcome_after(before.played, before.hand(mover)[slot])]
      and @turn == before.turn
  }

  claim if result and move is not :play(_) {
    @played == before.played and @outcomes == before.outcomes and @turn == before.turn + 1
  }

  claim if result and move is :play(slot) { @hand(mover) == before.hand(mover).without(slot) }

  // Only a draft changes the face-up cards, and it replaces just the one that's taken.
  claim if result and move is :draft(slot) {
    @hand(mover) == before.hand(mover) + [before.market[slot]]
      and @market == before.market.with_item_at(slot, before.deck[0])
      and @deck == before.deck[1..]
  } else {
    @market == before.market and @deck == before.deck
  }

  if not @allows(move) { return false }
  match move {
    :play(slot) => {
      card = if @mover() == :first { @first_hand.remove(slot) } else { @second_hand.remove(slot) }
      @outcomes.push(outcome_after(@played, card))
      @played.push(card)
    }
    :draft(slot) => {
      card = replace(edit @market[slot], @deck.remove(0))
      if seat_on(@turn) == :first { @first_hand.push(card) } else { @second_hand.push(card) }
      @turn += 1
    }
    :close => @turn += 1
  }

  true
}
