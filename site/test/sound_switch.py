#!/usr/bin/env python3
"""Turns the sound off in every way, over every kind of sound, and listens for silence."""
from browser import open_browser
from controls import PLAY_OR_PAUSE, POSITION, SOUND, face
from listening import LOW_C, LOW_F, ListeningTab
from saves import BETWEEN_FRIENDS, FINISHED
from tab import Tab


def a_tried_card(tab):
    tab.open_match(BETWEEN_FRIENDS)
    tab.press_and_hear(face("low F"), [LOW_F], at_least=0.03)


def a_played_card(tab):
    a_tried_card(tab)
    tab.press_and_hear(face("low F"), [LOW_F], at_least=0.1)


def a_piece(tab):
    tab.open_match(FINISHED)
    tab.press_and_hear(PLAY_OR_PAUSE, [LOW_C], at_least=0.1)


# The notes have faded by then, so this is the room alone.
def expect_echo(tab):
    assert tab.peak(0.5, 0.6) > 0.005, "expected the echo to die by itself"


def the_echo_of_a_pause_and_a_seek(tab):
    a_piece(tab)
    tab.press(PLAY_OR_PAUSE)
    tab.press(POSITION)
    expect_echo(tab)


def the_echo_of_a_screen_that_was_left(tab):
    a_played_card(tab)
    tab.press("[aria-label='New match']")
    tab.press(".welcome .primary + button")
    expect_echo(tab)


def expect_silence(tab, sound, way, press):
    what = f"{sound.__name__}, turned off by {way}"
    sound(tab)
    press()
    assert tab.peak(0.5, 0.7) < 0.001, f"{what}, rang on"
    assert tab.evaluate("ear.jolt(0, 0.7)") < 0.005, f"{what}, ended with a click"
    press()
    assert tab.peak(0, 0.4) < 0.001, f"{what}, came back with the sound"


def turn_it_on_again_at_once(tab):
    a_played_card(tab)
    tab.press(SOUND)
    tab.press(SOUND)
    assert tab.peak(0.5, 1) < 0.001, "a note came back with the sound"


# The sound's clock stands still while it's suspended, so a fade would wait for the next press.
def turn_it_off_while_suspended(tab, other):
    a_played_card(tab)
    tab.suspend_sound()
    tab.press_switch_in(other)
    tab.press_keys("x")
    assert tab.peak(0, 0.5) < 0.001, "a note was heard as the sound resumed"


with open_browser() as browser, ListeningTab(browser) as tab, Tab(browser) as other:
    other.open_link(FINISHED)
    ways = {
        "the button": lambda: tab.press(SOUND),
        "the key": lambda: tab.press_keys("m"),
        "another tab": lambda: tab.press_switch_in(other),
    }
    for sound in [
        a_tried_card,
        a_played_card,
        the_echo_of_a_pause_and_a_seek,
        the_echo_of_a_screen_that_was_left,
    ]:
        for way, press in ways.items():
            expect_silence(tab, sound, way, press)
    turn_it_on_again_at_once(tab)
    turn_it_off_while_suspended(tab, other)
