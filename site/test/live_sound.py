#!/usr/bin/env python3
"""Plays the built page in Chromium, and listens to what reaches the loudspeaker.

A page test can see which tones are asked for, but not whether any sound comes out. Each step here
waits for what it should hear, so a slow machine only makes it take longer.
"""
from browser import open_browser
from controls import PLAY_OR_PAUSE, POSITION, SOUND, element, face
from listening import HIGH_C, LOW_C, LOW_F, MIDDLE_A, ListeningTab
from saves import BETWEEN_FRIENDS, FINISHED
from tab import Tab


def listen_to_a_match(tab):
    tab.open_match(BETWEEN_FRIENDS)
    tab.press_and_hear(face("low F"), [LOW_F], at_least=0.03)
    tab.press_and_hear(face("low F"), [LOW_F], at_least=0.1)

    # The F would ring for eight seconds, and the room's echo for four more.
    tab.press(SOUND)
    assert tab.peak(0.5, 0.6) < 0.001, "the page rang on with the sound off"
    tab.press(SOUND)
    assert tab.peak(0, 3) < 0.0001, "the F came back with the sound"

    # A card that's tried stops after a second and a half, and what's left is the room's.
    tab.press(face("high G"))
    tab.press_and_hear(face("middle A"), [MIDDLE_A], at_least=0.03)
    echo = tab.peak(1.8, 2.3)
    tab.press_and_hear(face("middle A"), [MIDDLE_A], at_least=0.07)

    tab.open_match(BETWEEN_FRIENDS + "0c")
    tab.press(face("middle A"))
    full_echo = tab.peak(1.8, 2.3)
    assert full_echo > 0.005 and 0.7 < echo / full_echo < 1.4, "the switch changed the echo"


def silence_the_fifth_bar(tab, switching_tab, first_bar):
    position = element(POSITION)
    tab.open_match(FINISHED)
    tab.evaluate(f"{position}.value = {first_bar}")
    for kind in ["input", "change"]:
        tab.evaluate(f"{position}.dispatchEvent(new Event('{kind}', {{ bubbles: true }}))")
    tab.press(PLAY_OR_PAUSE)
    tab.wait_for_position(4)
    tab.press_switch_in(switching_tab)
    assert tab.peak(0.5, 5.5) < 0.001, "the piece rang on with the sound off"
    assert tab.peak(-0.5, 0) > 0.01, "expected to hear the piece until the switch"
    tab.wait_for_position(6)


def listen_to_the_playback(tab):
    tab.open_match(FINISHED)

    # The next press has to resume the sound.
    tab.suspend_sound()
    tab.press_and_hear(PLAY_OR_PAUSE, [LOW_C, HIGH_C, LOW_F], at_least=0.1)


def listen_after_sound_was_refused(tab):
    tab.open_match(FINISHED)
    tab.evaluate("ear.context.resume = async () => {}; 0")
    tab.suspend_sound()
    tab.press(PLAY_OR_PAUSE)
    tab.wait_for_position(3)

    # High C was struck in the second bar, and has all but faded by the fourth.
    tab.evaluate("delete ear.context.resume; ear.moments.length = 0")
    tab.press("h1")
    tab.wait_until("ear.seconds() > 1", "the sound to resume")
    assert tab.evaluate(f"ear.mostOf({HIGH_C})") < 0.1, "the missed bars all sounded at once"


with open_browser() as browser, ListeningTab(browser) as tab:
    listen_to_a_match(tab)
    silence_the_fifth_bar(tab, switching_tab=tab, first_bar=0)
    with Tab(browser) as other:
        other.open_link(FINISHED)
        silence_the_fifth_bar(tab, switching_tab=other, first_bar=3)
    listen_to_the_playback(tab)
    listen_after_sound_was_refused(tab)
