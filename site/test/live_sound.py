#!/usr/bin/env python3
"""Plays the built page in Chromium, and listens to what reaches the loudspeaker.

A page test can see which tones are asked for, but not whether any sound comes out. Each step here
waits for what it should hear, so a slow machine only makes it take longer.
"""
from listening import BETWEEN_FRIENDS, FINISHED, HIGH_C, LOW_C, LOW_F, MIDDLE_A
from listening import face, open_browser, open_match, press_and_hear


def listen_to_a_match(browser, url):
    open_match(browser, url, BETWEEN_FRIENDS)
    press_and_hear(browser, face("low F"), [LOW_F], at_least=0.03)
    press_and_hear(browser, face("low F"), [LOW_F], at_least=0.1)

    # The F would ring for eight seconds, and the room's echo for four more.
    browser.press("[aria-label=Sound]")
    browser.value("ear.moments.length = 0")
    browser.wait_for("ear.seconds() > 5", "five seconds to pass")
    assert browser.value("ear.peakAt(0.7)") < 0.001, "the page rang on with the sound off"
    assert browser.value("ear.peakAt(4.8)") < 0.0001, "expected silence with the sound off"

    browser.press(face("high G"))
    browser.press(face("middle A"))
    browser.press("[aria-label=Sound]")
    press_and_hear(browser, face("middle A"), [MIDDLE_A], at_least=0.07)


def listen_to_the_playback(browser, url):
    open_match(browser, url, FINISHED)

    # A browser may suspend the sound, as a phone does for a call. The next press has to resume it.
    browser.value("void ear.context.suspend()")
    browser.wait_for("ear.context.state == 'suspended'", "the sound to be suspended")
    press_and_hear(browser, ".transport button", [LOW_C, HIGH_C, LOW_F], at_least=0.1)


def listen_after_sound_was_refused(browser, url):
    open_match(browser, url, FINISHED)
    browser.value("ear.context.suspend(); ear.context.resume = async () => {}; 0")
    browser.wait_for("ear.context.state == 'suspended'", "the sound to be suspended")
    browser.press(".transport button")
    browser.wait_for("document.querySelector('[aria-label=Position]').value >= 3", "the fourth bar")

    # High C was struck in the second bar, and has all but faded by the fourth.
    browser.value("delete ear.context.resume; ear.moments.length = 0")
    browser.press("h1")
    browser.wait_for("ear.seconds() > 1", "the sound to resume")
    assert browser.value(f"ear.mostOf({HIGH_C})") < 0.1, "the missed bars all sounded at once"


with open_browser() as (browser, url):
    listen_to_a_match(browser, url)
    listen_to_the_playback(browser, url)
    listen_after_sound_was_refused(browser, url)
