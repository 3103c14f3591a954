#!/usr/bin/env python3
"""Times the opening of a shelf of 500 pieces in the built page."""
from browser import open_browser
from controls import SHELF_TITLES, button
from saves import FINISHED
from tab import Tab

with open_browser() as browser, Tab(browser, FINISHED, piece_count=499) as tab:
    tab.wait_for_button("My pieces")
    tab.evaluate(f"window.start = performance.now(); {button('My pieces')}.click()")
    tab.wait_until(f"document.querySelectorAll('{SHELF_TITLES}').length == 20", "the shelf")
    taken = tab.evaluate("document.body.offsetHeight && performance.now() - start")
    assert taken < 1000, f"the shelf took {taken:.0f} ms to open"
    assert tab.texts(SHELF_TITLES)[:2] == ["Piece 500", "Piece 499"]
