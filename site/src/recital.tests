import test_tabs { BoundingBox, BrowserTab, css, open_tab, wait }

import ./game { Game }
import ./helpers { plain_save }
import ./notation
import ./opponent { Opponent }
import ./page_helpers {
  Listener, all_but_the_last_turn, dial_on, finished, heard, is_inside, move_piece, open_match,
  open_on_phone, play, read_dial, read_key, saved_match, scores, store_match, tab_to,
}
import ./speaker { Speaker }

with test_tabs, Speaker = Listener {}

test "the result names the winner, whichever seat is yours" {
  tab = open_match("echo-first-{finished}")
  expect tab.is_visible("Echo wins by 14") and tab.texts(css(".score")) == ["35", "49"]
  expect tab.texts(css(".tally")) == ["11 chords, 5 clashes", "11 chords, 2 clashes"]
  expect tab.is_visible("The best turn was number 10. Echo played high F♯: Velvet +7.")

  other = open_match("echo-second-{finished}")
  expect other.is_visible("You win by 14") and other.texts(css(".score")) == ["49", "35"]
}

test "level scores are a draw" {
  tab = open_match("friend-first-1-0a1b1a3a0a2b2a3a1a2a3a0a0a1a1b0b3c2a2a2a1a0a0z0z")
  expect tab.is_visible("A draw, in harmony") and tab.texts(css(".score")) == ["27", "27"]
}

test "the last turn has no draft, and then the piece plays by itself" {
  tab = open_match("echo-second-10-{all_but_the_last_turn}")
  play(tab, "high D")
  expect tab.count(css(".face:enabled")) == 0 and scores(tab) == ["35", "49"]
  wait(3s)
  expect tab.is_visible("Pause") and tab.is_visible("Turn 1. Echo played low C: no chord.")

  // It doesn't start again for someone who leaves and comes back.
  tab.click("New match")
  tab.click("Back to my match")
  expect tab.is_visible("Hear the piece")
}

test "the playback strikes all 24 notes in order, lets them fade, and stops" {
  tab = open_match("echo-first-{finished}")
  wait(10s)
  expect heard(:strike).is_empty()
  tab.click("Hear the piece")
  wait(24 * 2400ms + 1s)
  expect heard(:strike)
    == [0, 24, 5, 21, 9, 16, 27, 1, 20, 30, 32, 29, 10, 8, 15, 12, 3, 31, 6, 22, 11, 18, 23, 26]
  expect tab.is_visible("The last notes fade.") and tab.texts(css(".place.lit")) == ["D", "F♯", "B"]
  wait(3 * 2400ms)
  expect tab.is_visible("Hear the piece") and heard(:strike).size == 24
}

test "in each bar of the playback, the dial and the hums have just the notes that count" {
  played = notation.read("echo-first-{finished}")?.game.played else panic("it wasn't read")
  tab = open_match("echo-first-{finished}")
  tab.click("Hear the piece")
  wait(100ms)
  var hums = List<Int>()
  for bar in 0..26 {
    for start, card in played {
      if start <= bar < start + card.turns() { hums.push(card.height()) }
    }

    expect read_dial(tab) == dial_on(played, bar) and heard(:hum) == hums
    wait(2400ms)
  }

  expect tab.is_visible("Hear the piece") and heard(:hum) == hums
}

test "a pause is silent, and the piece resumes from the bar that's been picked" {
  tab = open_match("echo-first-{finished}")
  tab.click("Hear the piece")
  wait(3s)
  tab.click("Pause")
  tab.type("Position", "3")
  wait(1m)
  expect heard(:strike) == [0, 24] and tab.texts(css(".place.lit")) == ["C", "F", "A"]
  tab.click("Resume")
  wait(1s)
  tab.type("Position", "6")
  wait(2s)
  expect heard(:strike) == [0, 24, 21, 27] and tab.value("Position") == "6"
}

// Where the slider's thumb, which is 16 pixels wide, stands in one of the piece's 26 bars.
fn point_on_slider(tab: BrowserTab, bar: Int) -> (F64, F64) {
  slider = tab.bounding_box("Position")
  (8.0 + (slider.width - 16.0) * F64(bar) / 25.0, slider.height / 2.0)
}

test "a drag is silent however long it's held, and the piece goes on from where it's let go" {
  set_time_limit(120s)
  tab = open_match("echo-first-{finished}")
  is_playing = each(true, false)
  if is_playing { tab.click("Hear the piece") }
  before = heard(:strike).size
  (x, y) = point_on_slider(tab, 0)
  tab.point_at("Position", x, y)
  tab.pointer_down()
  for bar in [5, 20, 3, 20] {
    tab.point_at("Position", point_on_slider(tab, bar).0, y)
    wait(3s)
  }

  expect heard(:strike).size == before
  tab.pointer_up()
  if not is_playing { tab.click("Resume") }
  expect tab.value("Position") == "20"
  wait(8s)
  expect heard(:strike)[before..] == [11, 18, 23, 26]
}

test "a finger that holds the slider still keeps the piece silent on that turn" {
  set_time_limit(120s)
  tab = open_on_phone("echo-first-{finished}", 390, 844)
  tab.tap("Hear the piece")
  (x, y) = point_on_slider(tab, 0)
  tab.finger_down("Position", x, y)
  for bar in [5, 12, 20] { tab.finger_move("Position", point_on_slider(tab, bar).0, y) }

  wait(5s)
  expect tab.texts(css(".player .caption"))[0].starts_with("Turn 21. ") and tab.is_visible("Pause")
  expect heard(:strike) == [0]
  tab.finger_up()
  wait(8s)
  expect heard(:strike) == [0, 11, 18, 23, 26]
}

test "a press on the strip goes to that turn, or to the last bar if it's past the end" {
  set_time_limit(120s)
  tab = open_match("echo-first-{finished}")
  press_column(tab, 11.5)
  expect tab.is_visible("Turn 12. Echo played high F: Bright +4.")
  press_column(tab, 29.5)
  expect tab.is_visible("The last notes fade.") and tab.texts(css(".place.lit")) == ["D", "B"]
}

fn press_column(tab: BrowserTab, column: F64) {
  tab.point_at(css(".roll"), column * tab.bounding_box(css(".roll")).width / 30.0, 20.0)
  tab.pointer_down()
  tab.pointer_up()
}

test "playing again stops the piece, and swaps the lead" {
  tab = open_match("echo-second-{finished}")
  tab.click("Hear the piece")
  wait(1s)
  tab.click("Play again")
  wait(1m)
  expect heard(:strike) == [0] and tab.is_visible("Turn 1 of 24") and scores(tab) == ["0", "0"]
}

test "a whole match can be played against each opponent" {
  set_time_limit(180s)
  tab = open_tab("/")
  (name, picked) =
    each(("Drip", Opponent.drip), ("Echo", Opponent.echo), ("Undertow", Opponent.undertow))
  tab.click(name)
  tab.click("Begin")
  for turn in 0..12 {
    wait(4s)
    tab.double_click(css("#hand-second .face:first-of-type"))
    if turn < 11 { tab.click(css("#market .face:last-of-type")) }
  }

  wait(3s)
  expect tab.count(css(".note")) == 24 and tab.is_visible("Play again")

  // The computer led, and each of its plays and drafts was that opponent's choice.
  ended = saved_match(tab)
  expect ended.moves.size == 48 and tab.texts(css(".result dt")) == ["You", name]
  var game = Game.deal(ended.setup.seed)
  for move in ended.moves {
    if game.mover() == :first { expect move == picked.choose_move(game) }
    expect game.make(move)
  }

  tab.click("Play again")
  next = saved_match(tab)
  expect next.setup.opponent == picked and next.setup.seed != ended.setup.seed
}

fn read_chord(tab: BrowserTab) -> List<Text> { tab.texts(css(".dial .caption text")) }

fn struck_hertz() -> List<Text> {
  Speaker.play.calls
    .flat_map(call => call.args.tones.filter(tone => tone.voice == :strike))
    .map(tone => tone.hertz().to_fixed(1))
}

test "moving a piece at rest is silent, and the dial, the chord and the caption follow" {
  tab = open_match("echo-first-{finished}")
  expect read_key(tab) == "As played"
  tab.click("Higher")
  wait(5s)
  expect read_key(tab) == "+1"
    and Speaker.play.calls.is_empty()
    and tab.is_visible("Hear the piece")
  expect read_dial(tab) == ["D", "5", "F", "1", "G", "2", "A", "3", "B♭", "1"]
  expect read_chord(tab) == ["Velvet +7", "G minor seventh"]
  expect tab.is_visible("The best turn was number 10. Echo played G: Velvet +7.")
  expect tab.attribute(css(".dial"), "aria-label")
    == "The dial. Ringing: B♭ for 1 turn, F for 1 turn, D for 5 turns, A for 3 turns, G for 2 turns."

  // The chord's corners, the mark on the new note and its ripples have all moved to G.
  expect tab.attribute(css(".chord"), "points") == "-89,154 -154,-89 154,-89 89,154"
  expect tab.texts(css(".place.newest")) == ["G"]
  expect tab.attribute(css(".ripples:last-of-type"), "transform") == "translate(-89,154)"

  tab.click("Lower")
  expect read_key(tab) == "As played" and read_chord(tab) == ["Velvet +7", "F♯ minor seventh"]
  expect tab.is_visible("The best turn was number 10. Echo played high F♯: Velvet +7.")
}

test "a piece is heard from its start in the key that's shown" {
  tab = open_match("echo-first-{finished}")
  move_piece(tab, 2)
  tab.click("Hear the piece")
  wait(3s)
  expect struck_hertz() == ["146.8", "587.3"] and read_dial(tab) == ["D", "6", "3"]
}

test "a clash is moved too, and a press leaves a paused piece where it was" {
  tab = open_match("echo-first-{finished}")
  tab.click("Lower")
  tab.type("Position", "8")
  expect read_key(tab) == "−1" and read_chord(tab)[1] == "C major"
  expect read_dial(tab) == ["C", "6", "D", "1", "E♭", "2", "E", "1", "G", "4", "A♭", "2"]
  expect tab.is_visible("Turn 9. You played G: Bright +4, clash with A♭ −2.")
  expect tab.attribute(css(".cost"), "transform") == "translate(-147,147)"

  tab.click("Lower")
  wait(5s)
  expect tab.is_visible("Turn 9. You played F♯: Bright +4, clash with G −2.")
  expect tab.is_visible("Resume") and Speaker.play.calls.is_empty()
}

test "a press while the piece plays begins the turn again in the new key, with the sound on or off" {
  tab = open_match("echo-first-{finished}")
  is_muted = each(false, true)
  if is_muted { tab.click("Sound") }
  tab.click("Hear the piece")
  wait(14 * 2400ms + 2s)
  (struck, silenced) = (struck_hertz().size, Speaker.silence.calls.size)
  tab.click("Higher")
  expect Speaker.silence.calls.size == silenced + 1

  // The turn has a whole bar again.
  wait(2300ms)
  expect read_dial(tab) == ["E", "5", "A", "5", "B", "4"] and read_chord(tab)[1] == "E suspended"
  wait(200ms)
  expect tab.value("Position") == "15"
  if is_muted {
    expect Speaker.play.calls.is_empty()
  } else {
    expect struck == 15 and struck_hertz()[struck..] == ["329.6", "277.2"]
  }
}

test "a piece moves six half steps either way, and no further" {
  tab = open_match("echo-first-{finished}")
  (steps, shown, onward, back) = each((6, "+6", "Higher", "Lower"), (-6, "−6", "Lower", "Higher"))
  move_piece(tab, steps)
  expect read_key(tab) == shown and tab.is_disabled(onward) and not tab.is_disabled(back)
  expect tab.is_visible("The best turn was number 10. Echo played C: Velvet +7.")
  tab.click(back)
  expect not tab.is_disabled(onward)
}

test "in every key, each bar has the dial of a plain model, and every tone is moved by that much" {
  set_time_limit(180s)
  played = notation.read("echo-first-{finished}")?.game.played else panic("it wasn't read")
  tab = open_match("echo-first-{finished}")
  shift = each(-6..7)
  move_piece(tab, shift)
  tab.click("Hear the piece")
  wait(100ms)
  for bar in 0..26 {
    expect read_dial(tab) == dial_on(played, bar, shift: shift)
    expect Speaker.play.calls[bar].args.tones
      == music.bar(played, bar).map(tone => music.Tone { ..tone, height: tone.height + shift })
    wait(2400ms)
  }

  // The key outlasts the end of the piece.
  expect tab.is_visible("Hear the piece") and read_dial(tab) == dial_on(played, 9, shift: shift)
}

// Everything on the screen or in the browser that moving a piece has to leave alone.
fn read_the_rest(tab: BrowserTab) -> List<Text> {
  tab.click("Copy a link")
  tab.click("Turn by turn")
  turns = tab.texts(css("tbody tr"))
  tab.click("Close")
  notes = List.filled_by(
    24,
    i => tab.attribute(css(".note:nth-of-type({i + 1})"), "style") else panic("a note has a place"),
  )
  stored = tab.stored_keys(:local).map(key => "{key} {tab.stored(:local, key) else ""}")

  // Each browser of a test has a host of its own.
  (_, some(link)) = (tab.copied() else "").cut('#') else panic("the link has no fragment")
  ["{link}", tab.address()]
    + turns
    + notes
    + stored
    + tab.stored_keys(:session)
    + tab.texts(css(".result, .earned"))
}

test "moving a piece changes no score, strip, turn, link or save" {
  tab = open_match("echo-first-{finished}")
  before = read_the_rest(tab)
  move_piece(tab, each(1, -6))
  expect read_the_rest(tab) == before
}

test "a link that's kept while it's moved is shelved as played" {
  (moved, plain) = (
    open_tab("/#piece-echo-first-{finished}"),
    open_tab("/#piece-echo-first-{finished}", browser: "phone"),
  )
  moved.click("Higher")
  for tab in [moved, plain] { tab.click("Keep this piece") }

  expect read_key(moved) == "+1" and moved.stored_keys(:local).size == 1
  expect read_the_rest(moved) == read_the_rest(plain)
}

test "each tab has its own key, and a piece opens as played every time" {
  tab = open_match("echo-first-{finished}")
  tab.click("Higher")
  other = open_tab("/")
  expect read_key(other) == "As played"
  move_piece(other, -2)
  expect read_key(tab) == "+1" and read_key(other) == "−2"

  tab.reload()
  expect read_key(tab) == "As played"
  for way_in in ["My pieces", "Back to my pieces"] {
    for label in ["Higher", way_in, "Piece 1"] { tab.click(label) }

    expect read_key(tab) == "As played"
  }

  for players in ["echo-first", "drip-second"] {
    tab.click("Higher")
    tab.visit("/#piece-{players}-{finished}")
    expect read_key(tab) == "As played"
  }
}

test "a piece that takes this one's place from another tab opens as played" {
  tab = open_match("echo-first-{finished}")
  tab.click("Higher")
  store_match(tab, plain_save("echo-first", each(10, 11)))
  expect read_key(tab) == "As played" and not tab.is_visible("Echo wins by 14")
}

// Moves the match's link up a half step, and then Piece 1. `choose` presses a control.
fn move_a_link_and_a_piece(tab: BrowserTab, choose: fn(Str)) {
  tab.visit("/#piece-echo-first-{finished}")
  for way_in in [List<Text>(), ["Make your own", "My pieces", "Piece 1"]] {
    for target in way_in { choose(target) }

    for target in ["Lower", "Higher", "Higher"] { choose(target) }

    expect read_key(tab) == "+1" and not tab.overflows_horizontally(css("html"))
    expect read_dial(tab) == ["D", "5", "F", "1", "G", "2", "A", "3", "B♭", "1"]
  }
}

test "a link and a shelved piece can be moved by keys" {
  set_time_limit(120s)
  tab = open_match("echo-first-{finished}")
  tab.resize(1280, 720)
  key = each("enter", "space")
  move_a_link_and_a_piece(tab, target => {
    tab_to(tab, target)
    tab.press(key)
  })

  // Presses past the limit do nothing, and the way back is still one step away.
  for _ in 0..7 { tab.press(key) }

  expect read_key(tab) == "+6" and tab.is_visible("Hear the piece")
  tab.press("shift+tab")
  expect tab.is_focused("Lower")
  for _ in 0..14 { tab.press(key) }

  tab.press("tab")
  expect read_key(tab) == "−6" and tab.is_focused("Higher")
  expect tab.bounding_box(css("html")).height <= 720.0
}

test "a link and a shelved piece can be moved by touch, on a phone held either way" {
  set_time_limit(120s)
  (width, height) = each((390, 844), (667, 375), (844, 390))
  tab = open_on_phone("echo-first-{finished}", width, height)
  move_a_link_and_a_piece(tab, target => tab.tap(target))

  // The whole dial is on the screen with the buttons, which stay put under a finger.
  screen = BoundingBox { x: 0.0, y: 0.0, width: F64(width), height: F64(height) }
  parts = tab.bounding_boxes(css(".dial, .key-buttons button"))
  expect parts.all(part => is_inside(part, screen))
  tab.tap("Lower")
  expect read_key(tab) == "As played"
    and tab.bounding_boxes(css(".dial, .key-buttons button")) == parts
}
