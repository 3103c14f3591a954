#!/usr/bin/env python3
"""Counts the gaps in the built page's sound after "Position" is dragged.

Any other work on the machine makes gaps too, so this runs by itself:

    stet build && SITE=site/tmp/site site/slow/gaps_after_dragging.py
"""
import sys
import time
from pathlib import Path

sys.path.insert(0, str(Path(__file__).parent.parent / "test"))
from browser import open_browser
from controls import PLAY_OR_PAUSE
from listening import LOW_C, ListeningTab
from saves import FINISHED

# The heights of the cards of turns 21 to 24.
LAST_FOUR = [11, 18, 23, 26]
GAPS = "ear.context.playbackStats.underrunEvents"


def gaps_in_the_last_four_turns(tab):
    tab.forget_what_was_heard()
    time.sleep(0.5)
    before = tab.evaluate(GAPS)
    tab.wait_for_position(24)
    gaps = tab.evaluate(GAPS) - before
    assert tab.evaluate(f"ear.has({LAST_FOUR}, 0.05)"), "expected turns 21 to 24, in order"
    return gaps


def drag_while_paused(tab, sweeps):
    tab.open_match(FINISHED)
    tab.drag_position(sweeps)
    time.sleep(0.5)
    tab.expect_nothing_heard()
    tab.press(PLAY_OR_PAUSE)
    return gaps_in_the_last_four_turns(tab)


def drag_while_playing(tab, sweeps):
    tab.open_match(FINISHED)
    tab.press_and_hear(PLAY_OR_PAUSE, [LOW_C], at_least=0.1)
    tab.drag_position(sweeps)
    return gaps_in_the_last_four_turns(tab)


with open_browser() as browser, ListeningTab(browser) as tab:
    for sweeps in [3, 7]:
        usual = drag_while_paused(tab, sweeps)
        gaps = drag_while_playing(tab, sweeps)
        print(f"{sweeps} sweeps: {gaps} gaps, and {usual} if the piece was paused")
        assert gaps <= usual, "dragging broke up the sound"
