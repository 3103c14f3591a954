#!/usr/bin/env python3
"""Turns the sound off in every way, over every kind of sound, and listens for silence."""
from listening import BETWEEN_FRIENDS, FINISHED, LOW_C, LOW_F
from listening import face, open_browser, open_match, other_tab, peak, press_and_hear, press_switch


def a_tried_card(browser, url):
    open_match(browser, url, BETWEEN_FRIENDS)
    press_and_hear(browser, face("low F"), [LOW_F], at_least=0.03)


def a_played_card(browser, url):
    a_tried_card(browser, url)
    press_and_hear(browser, face("low F"), [LOW_F], at_least=0.1)


def a_piece(browser, url):
    open_match(browser, url, FINISHED)
    press_and_hear(browser, ".transport button", [LOW_C], at_least=0.1)


# The notes have faded by then, so this is the room alone.
def expect_echo(browser):
    assert peak(browser, 0.5, 0.6) > 0.005, "expected the echo to die by itself"


def the_echo_of_a_pause_and_a_seek(browser, url):
    a_piece(browser, url)
    browser.press(".transport button")
    browser.press("[aria-label=Position]")
    expect_echo(browser)


def the_echo_of_a_screen_that_was_left(browser, url):
    a_played_card(browser, url)
    browser.press("[aria-label='New match']")
    browser.press(".welcome .primary + button")
    expect_echo(browser)


def press_m(browser):
    browser.press_key("m")


def expect_silence(browser, url, sound, press):
    what = f"{sound.__name__}, after {press.__name__}"
    sound(browser, url)
    press(browser)
    assert peak(browser, 0.5, 0.7) < 0.001, f"{what}, rang on"
    assert browser.value("ear.jolt(0, 0.7)") < 0.005, f"{what}, ended with a click"
    press(browser)
    assert peak(browser, 0, 0.4) < 0.001, f"{what}, came back with the sound"


def turn_it_on_again_at_once(browser, url):
    a_played_card(browser, url)
    press_switch(browser)
    press_switch(browser)
    assert peak(browser, 0.5, 1) < 0.001, "a note came back with the sound"


# The sound's clock stands still while it's suspended, so a fade would wait for the next press.
def turn_it_off_while_suspended(browser, url, press_other_switch):
    a_played_card(browser, url)
    browser.value("void ear.context.suspend()")
    browser.wait_for("ear.context.state == 'suspended'", "the sound to be suspended")
    press_other_switch(browser)
    browser.press_key("x")
    assert peak(browser, 0, 0.5) < 0.001, "a note was heard as the sound resumed"


with open_browser() as (browser, url), other_tab(browser, url) as press_other_switch:
    for sound in [
        a_tried_card,
        a_played_card,
        the_echo_of_a_pause_and_a_seek,
        the_echo_of_a_screen_that_was_left,
    ]:
        for press in [press_switch, press_m, press_other_switch]:
            expect_silence(browser, url, sound, press)
    turn_it_on_again_at_once(browser, url)
    turn_it_off_while_suspended(browser, url, press_other_switch)
