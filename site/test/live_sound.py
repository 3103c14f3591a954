#!/usr/bin/env python3
"""Plays the built page in Chromium, and listens to what reaches the loudspeaker.

A page test can see which tones are asked for, but not whether any sound comes out. Each step here
waits for what it should hear, so a slow machine only makes it take longer.
"""
from listening import BETWEEN_FRIENDS, FINISHED, HIGH_C, LOW_C, LOW_F, MIDDLE_A
from listening import face, open_browser, open_match, other_tab, peak, press_and_hear, press_switch


def listen_to_a_match(browser, url):
    open_match(browser, url, BETWEEN_FRIENDS)
    press_and_hear(browser, face("low F"), [LOW_F], at_least=0.03)
    press_and_hear(browser, face("low F"), [LOW_F], at_least=0.1)

    # The F would ring for eight seconds, and the room's echo for four more.
    press_switch(browser)
    assert peak(browser, 0.5, 0.6) < 0.001, "the page rang on with the sound off"
    press_switch(browser)
    assert peak(browser, 0, 3) < 0.0001, "the F came back with the sound"

    # A card that's tried stops after a second and a half, and what's left is the room's.
    browser.press(face("high G"))
    press_and_hear(browser, face("middle A"), [MIDDLE_A], at_least=0.03)
    echo = peak(browser, 1.8, 2.3)
    press_and_hear(browser, face("middle A"), [MIDDLE_A], at_least=0.07)

    open_match(browser, url, BETWEEN_FRIENDS + "0c")
    browser.press(face("middle A"))
    full_echo = peak(browser, 1.8, 2.3)
    assert full_echo > 0.005 and 0.7 < echo / full_echo < 1.4, "the switch changed the echo"


def silence_the_fifth_bar(browser, url, press, first_bar):
    position = "document.querySelector('[aria-label=Position]')"
    open_match(browser, url, FINISHED)
    browser.value(f"{position}.value = {first_bar}")
    for kind in ["input", "change"]:
        browser.value(f"{position}.dispatchEvent(new Event('{kind}', {{ bubbles: true }}))")
    browser.press(".transport button")
    browser.wait_for(f"{position}.value >= 4", "the fifth bar")
    press(browser)
    assert peak(browser, 0.5, 5.5) < 0.001, "the piece rang on with the sound off"
    assert peak(browser, -0.5, 0) > 0.01, "expected to hear the piece until the switch"
    browser.wait_for(f"{position}.value >= 6", "the playback to move on")


def listen_to_the_playback(browser, url):
    open_match(browser, url, FINISHED)

    # A browser may suspend the sound, as a phone does for a call. The next press has to resume it.
    browser.value("void ear.context.suspend()")
    browser.wait_for("ear.context.state == 'suspended'", "the sound to be suspended")
    press_and_hear(browser, ".transport button", [LOW_C, HIGH_C, LOW_F], at_least=0.1)


def listen_after_sound_was_refused(browser, url):
    open_match(browser, url, FINISHED)
    browser.value("ear.context.suspend(); ear.context.resume = async () => {}; 0")
    browser.wait_for("ear.context.state == 'suspended'", "the sound to be suspended")
    browser.press(".transport button")
    browser.wait_for("document.querySelector('[aria-label=Position]').value >= 3", "the fourth bar")

    # High C was struck in the second bar, and has all but faded by the fourth.
    browser.value("delete ear.context.resume; ear.moments.length = 0")
    browser.press("h1")
    browser.wait_for("ear.seconds() > 1", "the sound to resume")
    assert browser.value(f"ear.mostOf({HIGH_C})") < 0.1, "the missed bars all sounded at once"


with open_browser() as (browser, url):
    listen_to_a_match(browser, url)
    silence_the_fifth_bar(browser, url, press_switch, first_bar=0)
    with other_tab(browser, url) as press_other_switch:
        silence_the_fifth_bar(browser, url, press_other_switch, first_bar=3)
    listen_to_the_playback(browser, url)
    listen_after_sound_was_refused(browser, url)
