#!/usr/bin/env python3
"""Fills Chromium's storage for real, makes room, and sees which match each tab is left with."""
from browser import open_browser
from controls import SHELF_TITLES
from saves import LAST_CARD_RINGING, ON_TURN_13, ON_TURN_24
from tab import Tab

ONE_WIN = "1 win, 0 losses, 0 draws, best 40"


def make_room(tab):
    tab.click("My pieces")
    tab.remove_pieces(*[f"Piece {number}" for number in range(1, 7)])
    tab.click("Back")


def fail_to_save_low_b(tab):
    tab.play_first_card()
    tab.wait_until("document.body.innerText.includes(`couldn't be saved`)", "a notice")


def give_way_to_another_tab(tab):
    fail_to_save_low_b(tab)
    with Tab(tab.browser) as other:
        other.click("New match")
        make_room(other)
        other.click("Back to my match")
        other.give_up_for_a_friend()
        other.take_turns(10)
        tab.show()
        tab.expect(".turn", ["Turn 11 of 24"])
        tab.press_keys("a")
        for either in [tab, other]:
            either.reload()
            either.expect(".turn, .own h2", ["Turn 11 of 24", "Amber"])


def play_on_alone(tab):
    fail_to_save_low_b(tab)
    tab.click("New match")
    make_room(tab)
    tab.click("Back to my match")
    tab.draft_left_card()
    tab.expect(".turn", ["Turn 15 of 24"])
    tab.reload()
    tab.expect(".turn, .score", ["Turn 15 of 24", "28", "15"])


def shelve_once_there_is_room(tab):
    tab.wait_for(".unkept")
    tab.click("My pieces")
    tab.expect(SHELF_TITLES, ["Piece 5", "Piece 4", "Piece 3", "Piece 2", "Piece 1"])
    tab.remove_pieces("Piece 1", "Piece 2")
    tab.expect(SHELF_TITLES, ["Piece 6", "Piece 5", "Piece 4", "Piece 3"])


def end_the_match(tab):
    tab.press_keys("22")
    tab.wait_for(".unkept")
    make_room(tab)
    tab.reload()
    tab.expect(".result .score", ["40", "36"])
    tab.click("New match")
    tab.expect(".record", [ONE_WIN])
    tab.click("My pieces")
    tab.expect(SHELF_TITLES, ["Piece 9", "Piece 8", "Piece 7"])


# The tab that makes room stores its ending first, which is the win.
def end_it_in_two_tabs(tab):
    tab.press_keys("44")
    tab.wait_for(".unkept")
    with Tab(tab.browser) as other:
        other.press_keys("22")
        other.wait_for(".unkept")
        make_room(other)
        other.click("My pieces")
        other.expect(SHELF_TITLES, ["Piece 10", "Piece 9", "Piece 8", "Piece 7"])
        other.click("Back", "New match")
        other.expect(".record", [ONE_WIN])
        tab.expect(".result .score", ["40", "36"])


# Each has the saved match, and the number of pieces on the shelf when storage fills.
CASES = {
    give_way_to_another_tab: (ON_TURN_13, 8),
    play_on_alone: (ON_TURN_13, 8),
    shelve_once_there_is_room: (LAST_CARD_RINGING, 5),
    end_the_match: (ON_TURN_24, 8),
    end_it_in_two_tabs: (ON_TURN_24, 8),
}

with open_browser() as browser:
    for case, (match, piece_count) in CASES.items():
        with Tab(browser, match, piece_count, is_full=True) as tab:
            case(tab)
