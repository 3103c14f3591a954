#!/usr/bin/env python3
"""Fills Chromium's storage for real, makes room, and sees which match each tab is left with."""
from listening import ON_TURN_13, ON_TURN_24, open_browser
from tabs import Tab

ONE_WIN = "1 win, 0 losses, 0 draws, best 40"


def make_room(tab):
    tab.click("My pieces")
    tab.remove_pieces(*[f"Piece {number}" for number in range(1, 7)])
    tab.click("Back")


def fail_to_save_low_b(tab):
    tab.play_first_card()
    tab.driver().wait_for("document.body.innerText.includes(`couldn't be saved`)", "a notice")


def give_way_to_another_tab(browser, url, tab):
    fail_to_save_low_b(tab)
    with Tab(browser, url) as other:
        other.click("New match")
        make_room(other)
        other.click("Back to my match")
        other.give_up_for_a_friend()
        other.take_turns(10)
        tab.show()
        tab.expect(".turn", ["Turn 11 of 24"])
        tab.press_keys("a")
        for either in [tab, other]:
            either.reload()
            either.expect(".turn, .own h2", ["Turn 11 of 24", "Amber"])


def play_on_alone(browser, url, tab):
    fail_to_save_low_b(tab)
    tab.click("New match")
    make_room(tab)
    tab.click("Back to my match")
    tab.draft_left_card()
    tab.expect(".turn", ["Turn 15 of 24"])
    tab.reload()
    tab.expect(".turn, .score", ["Turn 15 of 24", "28", "15"])


def end_the_match(browser, url, tab):
    tab.press_keys("22")
    tab.wait_for(".unkept")
    make_room(tab)
    tab.reload()
    tab.expect(".result .score", ["40", "36"])
    tab.click("New match")
    tab.expect(".record", [ONE_WIN])
    tab.click("My pieces")
    tab.expect(".shelf h2", ["Piece 9", "Piece 8", "Piece 7"])


# The tab that makes room stores its ending first, which is the win.
def end_it_in_two_tabs(browser, url, tab):
    tab.press_keys("44")
    tab.wait_for(".unkept")
    with Tab(browser, url) as other:
        other.press_keys("22")
        other.wait_for(".unkept")
        make_room(other)
        other.click("My pieces")
        other.expect(".shelf h2", ["Piece 10", "Piece 9", "Piece 8", "Piece 7"])
        other.click("Back", "New match")
        other.expect(".record", [ONE_WIN])
        tab.expect(".result .score", ["40", "36"])


CASES = {
    give_way_to_another_tab: ON_TURN_13,
    play_on_alone: ON_TURN_13,
    end_the_match: ON_TURN_24,
    end_it_in_two_tabs: ON_TURN_24,
}

with open_browser() as (browser, url):
    for case, match in CASES.items():
        with Tab(browser, url, match, piece_count=8, is_full=True) as tab:
            case(browser, url, tab)
