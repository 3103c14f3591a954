import test_tabs { BrowserTab, css, wait }

import ./page_helpers {
  Listener, all_but_the_last_turn, between_friends, face, finished, heard, open_match, play,
  store_match, take_turn,
}

test "a card is heard softly when it's lifted, and struck once when it's played"
    with test_tabs, Speaker = Listener {} {
  tab = open_match(between_friends)
  tab.click(css(face("low F")))
  expect heard(:answer) == [5] and heard(:strike).is_empty()
  tab.click("Play it")
  tab.click(css(face("high G")))
  expect heard(:strike) == [5]
}

test "the computer's note is heard" with test_tabs, Speaker = Listener {} {
  _ = open_match("echo-first-9-0a")
  wait(1m)
  expect heard(:strike) == [6]
}

test "turning the sound off silences what's ringing, and what comes after"
    with test_tabs, Speaker = Listener {} {
  tab = open_match(between_friends)
  tab.click("Sound")
  take_turn(tab, "low F", "high G")
  expect Speaker.silence.calls.size == 1 and Speaker.play.calls.is_empty()
  tab.click("Sound")
  play(tab, "middle A")
  expect heard(:strike) == [21]
}

test "the sound stays off after a reload, and in the playback"
    with test_tabs, Speaker = Listener {} {
  tab = open_match("echo-first-{finished}")
  tab.click("Sound")
  tab.reload()
  tab.click("Hear the piece")
  wait(3s)
  expect Speaker.play.calls.is_empty()
  tab.press("m")
  wait(2400ms)
  expect heard(:strike) == [5]
}

test "whatever stops the playback or moves it also fades what's ringing"
    with test_tabs, Speaker = Listener {} {
  tab = open_match("echo-first-{finished}")
  tab.click("Hear the piece")
  wait(1s)
  before = Speaker.hush.calls.size
  control = each("Pause", "Position", "Play again", "New match")
  if control == "Position" { tab.type(control, "9") } else { tab.click(control) }
  expect Speaker.hush.calls.size == before + 1 and Speaker.silence.calls.is_empty()
}

test "the browser's Back button fades a link's piece" with test_tabs, Speaker = Listener {} {
  tab = open_match(between_friends)
  tab.visit("/#piece-echo-first-{finished}")
  tab.click("Hear the piece")
  before = Speaker.hush.calls.size
  tab.back()
  expect tab.is_visible("Turn 1 of 24") and Speaker.hush.calls.size == before + 1
}

test "a piece that was paused stays quiet after a visit to a link"
    with test_tabs, Speaker = Listener {} {
  tab = open_match("echo-second-10-{all_but_the_last_turn}1")
  wait(3s)
  tab.click("Pause")
  tab.visit("/#piece-echo-first-{finished}")
  tab.back()
  wait(10s)
  expect heard(:strike) == [0] and tab.is_visible("Hear the piece")
}

test "turning the sound off in another tab fades what's ringing in this one"
    with test_tabs, Speaker = Listener {} {
  tab = open_match(between_friends)
  play(tab, "low F")
  expect Speaker.silence.calls.is_empty()
  tab.store(:local, "preferences", `{"is_muted":true}`)
  expect tab.attribute("Sound", "aria-pressed") == "false" and Speaker.silence.calls.size == 1
}

test "a first key wakes the sound, as a first press does" with test_tabs, Speaker = Listener {} {
  tab = open_match(between_friends)
  expect Speaker.wake.calls.is_empty()
  tab.press("1")
  expect Speaker.wake.calls.size == 1 and heard(:answer) == [5]
}

// On a touch screen, a browser allows sound only as the finger lifts.
test "a press wakes the sound as it begins and as it ends" with test_tabs, Speaker = Listener {} {
  tab = open_match(between_friends)
  tab.fire_event(css("h1"), each("pointerdown", "pointerup"))
  expect Speaker.wake.calls.size == 1
}

test "the real instrument plays, hushes and plays again without an error" with test_tabs {
  set_time_limit(120s)
  tab = open_match(between_friends + "0c3b")
  take_turn(tab, "low C", "high A♭")
  tab.click("Sound")
  tab.click("Sound")
  play(tab, "middle E")
  expect tab.count(css(".chord")) == 1
}

type Screen = board | own_piece | linked_piece
type Way = button | link | broken_link | back | other_tab

fn leave(tab: BrowserTab, way: Way) {
  match way {
    :button => tab.click("New match")
    :link => tab.visit("/#piece-friend-second-{finished}")
    :broken_link => tab.visit("/#piece-")
    :back => tab.back()
    :other_tab => store_match(tab, "friend-first-23-")
  }
}

test "however a screen is left, its sound fades, and none starts until it's asked for"
    with test_tabs, Speaker = Listener {} {
  set_time_limit(120s)
  screen = each(Screen.board, Screen.own_piece, Screen.linked_piece)
  way = each(Way.button, Way.link, Way.broken_link, Way.back, Way.other_tab)

  // Another tab's match doesn't take the place of a link.
  if screen == :linked_piece and way == :other_tab { return }

  last_turn = "echo-second-10-{all_but_the_last_turn}"
  tab = open_match(if screen == :own_piece { last_turn } else { between_friends })
  tab.visit("/#piece-nothing")
  tab.visit(if screen == :linked_piece { "/#piece-echo-first-{finished}" } else { "/#" })
  if screen == :linked_piece {
    tab.click("Hear the piece")
  } else {
    tab.press("1")
    tab.press("1")
  }

  wait(3s)
  (started, hushed) = (Speaker.play.calls.size, Speaker.hush.calls.size)
  expect started >= 2

  leave(tab, way)
  expect Speaker.hush.calls.size > hushed and Speaker.silence.calls.is_empty()
  wait(5s)
  if way == :back { tab.forward() } else if way is :link | :broken_link { tab.back() }
  if tab.is_visible("Back to my match") { tab.click("Back to my match") }
  wait(5s)
  expect Speaker.play.calls.size == started and tab.count(css(".room")) == 1
}
