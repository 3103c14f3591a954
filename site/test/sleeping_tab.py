#!/usr/bin/env python3
"""Suspends a tab of the built page just before a move, and sees what it does when it wakes.

Each of Chromium's tabs has its own copy of what's stored, which a page test doesn't simulate.
"""
import contextlib
import time
from concurrent.futures import ThreadPoolExecutor

from browser import open_browser
from controls import SHELF_TITLES
from saves import ON_TURN_13
from tab import Tab


@contextlib.contextmanager
def suspended_on_echos_turn(tab):
    tab.find_process()
    tab.take_turns(1)
    time.sleep(0.3)
    with tab.suspended():
        yield


def wake_after_a_match_with_a_friend(browser, is_in_front):
    with Tab(browser, ON_TURN_13) as sleeper:
        with suspended_on_echos_turn(sleeper):
            other = Tab(browser)
            other.give_up_for_a_friend()
            other.take_turns(10)
            time.sleep(1)
            stored = other.stored()
            if is_in_front:
                sleeper.send("Page.bringToFront")
        time.sleep(5)
        with other:
            for tab in [other, sleeper]:
                assert tab.stored() == stored, f"the save became {tab.stored()['match']}"
                tab.expect(".turn", ["Turn 11 of 24"])
                tab.reload()
                tab.expect(".turn, .own h2", ["Turn 11 of 24", "Amber"])


def wake_after_the_match_has_ended(browser):
    with Tab(browser, ON_TURN_13) as sleeper:
        with suspended_on_echos_turn(sleeper):
            other = Tab(browser)
            other.take_turns(4)
            other.play_first_card()
            other.expect(".result .score", ["21", "46"])
        time.sleep(5)
        with other:
            for tab in [other, sleeper]:
                tab.expect(".result .score", ["21", "46"], seconds=1)
                tab.click("New match")
                tab.expect(".record", ["0 wins, 1 loss, 0 draws, best 21"])
                tab.click("My pieces")
                tab.expect(SHELF_TITLES, ["Piece 1"])


def wake_alone(browser):
    with Tab(browser, ON_TURN_13) as sleeper:
        with suspended_on_echos_turn(sleeper):
            time.sleep(10)
        sleeper.expect(".turn, .own .score", ["Turn 15 of 24", "15"])
        sleeper.expect(".rival .score", ["28"])
        assert sleeper.texts(".news")[0].startswith("Echo played low A♭")


def wake_alone_to_a_press(browser):
    with Tab(browser, ON_TURN_13) as sleeper:
        sleeper.find_process()
        sleeper.press_keys("4")
        sleeper.wait_for(".prompt button")
        with sleeper.suspended():
            time.sleep(3)
            sleeper.press_while_suspended("4")
        time.sleep(2)
        sleeper.expect(".turn, .score", ["Turn 13 of 24", "21", "19"])
        assert len(sleeper.texts(".market .face:enabled")) == 3, "expected the draft"
        assert sleeper.stored()["match"] == f'"{ON_TURN_13}3"'


def run(case, *arguments):
    with open_browser() as browser:
        case(browser, *arguments)


# The cases mostly wait, so two run at a time.
with ThreadPoolExecutor(2) as pool:
    cases = [wake_after_the_match_has_ended, wake_alone, wake_alone_to_a_press]
    runs = [pool.submit(run, case) for case in cases]
    runs += [pool.submit(run, wake_after_a_match_with_a_friend, it) for it in [False, True]]
    for finished in runs:
        finished.result()
