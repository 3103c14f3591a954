import random
import test_tabs { BrowserTab, css, open_tab, wait }

import ./cards { Card }
import ./game { Game, Move }
import ./model { Cistern, printed_turns }
import ./page_helpers {
  Listener, between_friends, dial_on, face, open_match, play, read_dial, scores, take_turn,
}
import ./speaker { Speaker }

with test_tabs, Speaker = Listener {}

test "each card shows its pitch, its octave and its number of turns" {
  tab = open_match(between_friends)
  expect tab.texts(css("#hand-first .face svg")) == ["F", "C", "B", "A♭"]
  expect tab.texts(css("#hand-first .turns")) == ["7 turns", "7 turns", "6 turns", "4 turns"]
  expect tab.texts(css("#market .register")) == ["high", "low", "high"]

  // On a card's own dial, A is at nine o'clock.
  expect tab.attribute(css("{face("low A")} .own"), "cx") == "-29"
}

test "two friends score a chord, and then a chord with a clash" {
  tab = open_match(between_friends)
  take_turn(tab, "low F", "high G")
  take_turn(tab, "middle A", "low A")
  take_turn(tab, "low C", "high A♭")
  expect scores(tab) == ["4", "0"] and tab.is_visible("Turn 4 of 24")
  play(tab, "middle E")
  expect tab.texts(css(".caption text")) == ["Tender +4", "A minor", "+2 after the clash"]
  expect tab.texts(css(".cost")) == ["−2"] and scores(tab) == ["4", "2"]
}

test "lifting a card outlines its chord, but doesn't put it on the dial or score it" {
  tab = open_match(between_friends + "0c3b")
  tab.click(css(face("low C")))
  expect tab.count(css(".preview .chord")) == 1 and scores(tab) == ["0", "0"]
  expect tab.texts(css(".place.lit")) == ["F", "A"]
  tab.click(css(face("low B")))
  expect tab.count(css(".chord")) == 0 and tab.count(css(".face[aria-pressed=true]")) == 1
}

test "pointing at a card previews it until the pointer leaves" {
  tab = open_match(between_friends + "0c3b")
  tab.hover(css(face("low C")))
  expect tab.texts(css(".caption .name")) == ["Bright +4"]
  tab.hover(css(".dial"))
  expect tab.count(css(".caption")) == 0
}

test "pointing at another card previews that one, but the lifted one is what's played" {
  tab = open_match(between_friends + "0c3b")
  tab.click(css(face("low C")))
  tab.hover(css(face("middle A♭")))
  expect tab.texts(css(".caption .name")) == ["Clash −2"]
  tab.click("Play it")
  expect scores(tab) == ["4", "0"]
}

test "only the cards that may be picked now can be pressed" {
  tab = open_match(between_friends)
  expect tab.count(css("#hand-first .face:enabled")) == 4 and tab.count(css(".face:enabled")) == 4
  play(tab, "low F")
  expect tab.count(css("#market .face:enabled")) == 3 and tab.count(css(".face:enabled")) == 3
}

test "a reload in the middle of a turn loses nothing" {
  tab = open_match(between_friends + "0c3b")
  play(tab, "low C")
  tab.reload()
  expect scores(tab) == ["4", "0"] and tab.count(css("#market .face:enabled")) == 3
}

test "a new match is with whoever was picked, and the lead keeps alternating" {
  tab = open_tab("/")
  var setups = List<(Text, Text)>()
  for choice in ["A friend", "Undertow", "Drip", "A friend"] {
    tab.click(choice)
    tab.click(css(".welcome .primary"))
    tab.reload()
    setups.push((tab.texts(css("#hand-first h2"))[0], tab.texts(css("#hand-second h2"))[0]))
    tab.click("New match")
    expect tab.is_checked(choice)
  }

  expect setups == [("Azure", "Amber"), ("You", "Undertow"), ("Drip", "You"), ("Amber", "Azure")]
}

test "leaving the table puts a lifted card down" {
  tab = open_match(between_friends)
  tab.click(css(face("low F")))
  expect tab.is_visible("Play it")
  tab.click("New match")
  tab.click("Back to my match")
  expect not tab.is_visible("Play it") and tab.count(css(".preview")) == 0
}

test "a damaged save opens the first screen" {
  tab = open_match("echo-second-10-00")
  expect tab.is_visible("Begin")
}

fn figure(points: Int, plus: Str = "") -> Text {
  if points < 0 { "−{-points}" } else if points > 0 { "{plus}{points}" } else { "0" }
}

// Each card in a row has to be in its place, with its printed turns and this hint.
fn expect_row(tab: BrowserTab, row: Str, cards: [Card], verb: Str, points: fn(Card) -> Int) {
  expect tab.count(css("{row} .face")) == cards.size
  for slot, card in cards {
    expect tab.attribute(css("{row} .face:nth-of-type({slot + 1})"), "aria-label")
      == "{card.name()}, {printed_turns(card)} turns, {verb} {figure(points(card), plus: "+")}"
  }
}

// Only the cards come from the real rules here. The largest seed also shows that the page deals as
// the tests do.
test "all through a match, the dial, the hints and the scores are those of a plain model" {
  set_time_limit(120s)
  seed = each(23, 999_999_999, 4_294_967_295)
  tab = open_match("friend-first-{seed}-")
  var game = Game.deal(seed), rng = random.new(seed)
  var cistern = Cistern {}, totals = [0, 0], earned = List<Text>()
  for turn in 0..24 {
    mover = game.mover()
    expect tab.is_visible("Turn {turn + 1} of 24") and read_dial(tab) == dial_on(game.played, turn)
    expect_row(tab, "#hand-{mover.name}", game.hand(mover), "scores", it => cistern.points(it))

    slot = rng.below(4)
    card = copy game.hand(mover)[slot]
    tab.click(css(face(card.name())))
    expect read_dial(tab) == dial_on(game.played, turn)
    next = cistern.after(card)
    if turn < 23 {
      rival = mover.other()
      expect_row(tab, "#hand-{rival.name}", game.hand(rival), "scores", it => next.points(it))
    } else {
      expect tab.count(css("#hand-first .hint")) == 0
    }

    tab.click(css(face(card.name())))
    expect game.make(:play(slot))
    totals[turn % 2] += cistern.points(card)
    earned.push(figure(cistern.points(card), plus: "+"))
    cistern = next
    expect read_dial(tab) == dial_on(game.played, turn)
    expect scores(tab) == totals.map(total => figure(total)) and tab.texts(css(".earned")) == earned
    expect tab.count(css(".note.counting")) == tab.count(css(".counter"))

    if turn < 22 {
      later = cistern.faded()
      expect_row(tab, "#market", game.market, "may score", it => later.points(it))
      pick = rng.below(3)
      tab.click(css(face(game.market[pick].name())))
      expect game.make(:draft(pick))
    } else {
      wait(3s)
      expect game.make(:close)
    }
  }

  expect tab.texts(css(".result .score")) == totals.map(total => figure(total))
}
