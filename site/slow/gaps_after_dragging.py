#!/usr/bin/env python3
"""Counts the gaps in the built page's sound after "Position" is dragged.

Any other work on the machine makes gaps too, so this runs by itself:

    stet build && SITE=site/tmp/site site/slow/gaps_after_dragging.py
"""
import sys
import time
from pathlib import Path

sys.path.insert(0, str(Path(__file__).parent.parent / "test"))
from listening import FINISHED, LOW_C, open_browser, open_match, press_and_hear
from slider import POSITION, drag

# The heights of the cards of turns 21 to 24.
LAST_FOUR = [11, 18, 23, 26]
GAPS = "ear.context.playbackStats.underrunEvents"


def gaps_in_the_last_four_turns(browser):
    browser.value("ear.moments.length = 0")
    time.sleep(0.5)
    before = browser.value(GAPS)
    browser.wait_for(f"{POSITION}.value >= 24", "the last turn to end")
    gaps = browser.value(GAPS) - before
    assert browser.value(f"ear.has({LAST_FOUR}, 0.05)"), "expected turns 21 to 24, in order"
    return gaps


def drag_while_paused(browser, url, sweeps):
    open_match(browser, url, FINISHED)
    drag(browser, sweeps)
    time.sleep(0.5)
    assert browser.value("ear.moments.every(moment => moment.peak == 0)"), "expected silence"
    browser.press(".transport button")
    return gaps_in_the_last_four_turns(browser)


def drag_while_playing(browser, url, sweeps):
    open_match(browser, url, FINISHED)
    press_and_hear(browser, ".transport button", [LOW_C], at_least=0.1)
    drag(browser, sweeps)
    return gaps_in_the_last_four_turns(browser)


with open_browser() as (browser, url):
    for sweeps in [3, 7]:
        usual = drag_while_paused(browser, url, sweeps)
        gaps = drag_while_playing(browser, url, sweeps)
        print(f"{sweeps} sweeps: {gaps} gaps, and {usual} if the piece was paused")
        assert gaps <= usual, "dragging broke up the sound"
