// The computer's players. Each weighs what a note earns against what it leaves open in reply.
import ./cards { Card }
import ./game { Game, Move, outcome_after, turn_count }

pub table Opponent | title: Str | manner: Str {
  drip             | "Drip"     | "Eager. Only half minds what it leaves you."
  echo             | "Echo"     | "Careful. Weighs each note against your best reply."
  undertow         | "Undertow" | "Patient. Thinks four turns ahead."
}

const undertow_depth = 4

// What a player can see from their seat. The deck isn't here, so no choice can depend on it.
pub data Sight { played: List<Card>, hand: List<Card>, rival_hand: List<Card>, market: List<Card> }

pub fn sight_of(game: Game) -> Sight {
  claim result.played == game.played and result.market == game.market
  claim result.hand == game.hand(game.mover())
  claim result.rival_hand == game.hand(game.mover().other())

  Sight {
    played: game.played,
    hand: game.hand(game.mover()),
    rival_hand: game.hand(game.mover().other()),
    market: game.market,
  }
}

pub fn Sight.earns(self, card: Card) -> Int {
  spec outcome = outcome_after(@played, card)
  claim result == outcome.gain() - 2 * outcome.clashes.size

  outcome_after(@played, card).points()
}

// The most that the rival could score straight after this card, or 0 if the match ends with it.
pub fn Sight.leaves(self, card: Card) -> Int {
  claim if @played.size + 1 < turn_count and not @rival_hand.is_empty() {
    (every reply in @rival_hand { outcome_after(@played + [card], reply).points() <= result })
      and (any reply in @rival_hand { outcome_after(@played + [card], reply).points() == result })
  }

  claim if @played.size + 1 >= turn_count { result == 0 }

  if @played.size + 1 >= turn_count { return 0 }
  played = @played + [card]
  @rival_hand.map(reply => outcome_after(played, reply).points()).max() else 0
}

pub fn Opponent.choose_move(self, game: Game) -> Move {
  require game.phase() != :over
  claim game.allows(result)
  claim if game.phase() == :playing { result == :play(@choose_play(sight_of(game))) }
  claim if game.phase() == :drafting { result == :draft(@choose_draft(sight_of(game))) }
  claim terminates

  match game.phase() {
    :playing => :play(@choose_play(sight_of(game)))
    :drafting => :draft(@choose_draft(sight_of(game)))
    :closing | :over => :close
  }
}

pub fn Opponent.choose_play(self, sight: Sight) -> Int {
  require not sight.hand.is_empty()
  spec chosen = sight.hand[result]
  claim 0 <= result < sight.hand.size
  claim if self == :echo {
    every card in sight.hand {
      sight.earns(chosen) - sight.leaves(chosen) >= sight.earns(card) - sight.leaves(card)
    }
  }

  claim if self == :drip {
    every card in sight.hand {
      2 * sight.earns(chosen) - sight.leaves(chosen) >= 2 * sight.earns(card) - sight.leaves(card)
    }
  }

  // The page says "four turns", so the number is written out here.
  claim if self == :undertow {
    every slot in 0..sight.hand.size {
      sight.lead_by_play(result, 4) >= sight.lead_by_play(slot, 4)
    }
  }

  // It never hands over points for nothing. Undertow may, to win more back on the turn after.
  claim if self != :undertow {
    every card in sight.hand {
      if sight.earns(card) >= sight.earns(chosen) { sight.leaves(card) >= sight.leaves(chosen) }
    }
  }

  position_of_best(match self {
    :drip => sight.hand.map(card => 2 * sight.earns(card) - sight.leaves(card))
    :echo => sight.hand.map(card => sight.earns(card) - sight.leaves(card))
    :undertow => List.filled_by(sight.hand.size, slot => sight.lead_by_play(slot, undertow_depth))
  })
}

fn Opponent.choose_draft(self, sight: Sight) -> Int {
  require not sight.market.is_empty()
  spec turns = if self == :undertow { 4 } else { 2 }
  claim 0 <= result < sight.market.size
  claim if self == :drip { result == 0 }
  claim if self != :drip {
    every slot in 0..sight.market.size {
      sight.lead_by_draft(result, turns) >= sight.lead_by_draft(slot, turns)
    }
  }

  depth = match self {
    :drip => 0
    :echo => 2
    :undertow => undertow_depth
  }

  position_of_best(List.filled_by(sight.market.size, slot => sight.lead_by_draft(slot, depth)))
}

// A tie goes to the first.
fn position_of_best(worths: [Int]) -> Int {
  require not worths.is_empty()
  claim 0 <= result < worths.size and every worth in worths { worths[result] >= worth }
  claim every earlier in 0..result { worths[earlier] < worths[result] }

  var best = 0
  for at, worth in worths {
    if worth > worths[best] { best = at }
  }

  best
}

// How far the player to move can get ahead in the next `depth` turns, if both play their best. A
// card that's drafted in this search isn't replaced, since nobody knows what would be turned up.
fn Sight.best_lead(self, depth: Int) -> Int {
  require depth >= 0
  decreases (depth, 1)

  if depth == 0 or @played.size == turn_count { return 0 }
  List.filled_by(@hand.size, slot => @lead_by_play(slot, depth)).max() else 0
}

fn Sight.lead_by_play(self, slot: Int, depth: Int) -> Int {
  require 0 <= slot < @hand.size and depth > 0
  decreases (depth, 0)

  var next = copy self
  next.played.push(next.hand.remove(slot))
  earned = @earns(@hand[slot])

  // A draft matters only if the search reaches this player's next turn.
  if depth <= 2 or @market.is_empty() { return earned - next.across().best_lead(depth - 1) }
  leads = List.filled_by(@market.size, pick => next.lead_by_draft(pick, depth - 1))
  earned + leads[position_of_best(leads)]
}

fn Sight.lead_by_draft(self, slot: Int, depth: Int) -> Int {
  require 0 <= slot < @market.size and depth >= 0
  decreases (depth, 2)

  var next = copy self
  next.hand.push(next.market.remove(slot))
  return -next.across().best_lead(depth)
}

// The same cards, as they're seen from the other seat.
fn Sight.across(self) -> Sight { Sight { ..self, hand: @rival_hand, rival_hand: @hand } }
