#!/usr/bin/env python3
"""Whatever a tab is about to store when it's suspended, it undoes nothing when it wakes.

Each case suspends a tab before a timer's write or a press's, and changes the same thing in another
tab. Chromium hands a waking tab its timers and presses before it tells it what others have stored.
"""
import time

from browser import open_browser
from controls import button
from saves import FINISHED, ON_TURN_13, ON_TURN_24
from tab import Tab

# You lead in the match that follows this one.
AS_SECOND = FINISHED.replace("first", "second")


def nothing(_):
    pass


def focus_on(label):
    return lambda tab: tab.evaluate(f"{button(label)}.focus()")


def ask_to_give_up(tab):
    tab.click("New match", "Begin a new match")
    tab.wait_for("dialog.confirm")
    focus_on("Give it up")(tab)


def type_a_title(tab):
    tab.click("My pieces", "Rename Piece 1")
    tab.wait_for(".renaming input:focus")
    tab.call("Input.insertText", text="Rain")


def open_a_link(tab):
    tab.open_link(ON_TURN_24 + "1z")
    focus_on("Keep this piece")(tab)


def play_with_a_friend(tab):
    tab.give_up_for_a_friend()
    tab.take_turns(1)


def play_again(tab):
    tab.click("Play again")
    tab.play_first_card()


def remove_the_piece(tab):
    tab.click("My pieces")
    tab.remove_pieces("Piece 1")


def keep_the_link_and_rename_it(tab):
    open_a_link(tab)
    tab.click("Keep this piece", "Make your own", "My pieces", "Rename Piece 1")
    tab.wait_for(".renaming input:focus")
    tab.call("Input.insertText", text="Rain")
    tab.click("Save")


# Each has a save, what the sleeper does first, what the other tab does, and a key that's pressed in
# the sleeper before it wakes.
CASES = {
    "the computer's play": (ON_TURN_13, lambda tab: tab.take_turns(1), play_with_a_friend, None),
    "the computer's draft": (ON_TURN_13 + "0a1", nothing, play_with_a_friend, None),
    "the last note": (ON_TURN_24, Tab.play_first_card, remove_the_piece, None),
    "a play": (ON_TURN_13, lambda tab: tab.press_keys("1"), play_with_a_friend, "1"),
    "a draft": (ON_TURN_13, Tab.play_first_card, play_with_a_friend, "a"),
    "a new match": (AS_SECOND, focus_on("Play again"), play_again, "Enter"),
    "giving up": (ON_TURN_13, ask_to_give_up, Tab.play_first_card, "Enter"),
    "a title": (FINISHED, type_a_title, remove_the_piece, "Enter"),
    "a link": (ON_TURN_13, open_a_link, keep_the_link_and_rename_it, "Enter"),
}


def undoes_something(browser, match, prepare, change, key):
    with Tab(browser, ON_TURN_13) as sleeper:
        # The case's match may move on by itself, so it's stored only once the process is found.
        sleeper.find_process()
        sleeper.evaluate(f"localStorage.match = JSON.stringify('{match}')")
        sleeper.reload()
        prepare(sleeper)
        time.sleep(0.3)  # What it has already stored is then on its way to the other tab.
        with sleeper.suspended():
            wakes_at = time.monotonic() + 2.5
            with Tab(browser) as other:
                change(other)
                time.sleep(max(0.2, wakes_at - time.monotonic()))
                stored = other.stored()
            if key:
                sleeper.press_while_suspended(key)
        time.sleep(1)
        return sleeper.stored() != stored


with open_browser() as browser:
    harmful = [name for name, case in CASES.items() if undoes_something(browser, *case)]
    assert not harmful, f"a waking tab undid another's work by {', '.join(harmful)}"
