#!/usr/bin/env python3
"""Times a long shelf in the built page, and then fills Chromium's storage for real."""
import hashlib
import json

from listening import FINISHED, open_browser

PLAIN_MOVES = "0a" * 22 + "0z0z"
LAST_CARD_RINGING = "drip-second-23-1a0b0a2b0a2a1a3a2a3c0a2c3a1c1a0b1a0a0a3a3a1b3z1"

TITLES = "[...document.querySelectorAll('.shelf h2')].map(title => title.textContent)"

# Adds text until not one more character fits.
FILL = """
for (let size = 1 << 22, filler = ''; size >= 1; size >>= 1) {
  try { localStorage.filler = filler + 'x'.repeat(size); filler = localStorage.filler } catch {}
}"""


def entry(number):
    played = f"friend-first-{number}-{PLAIN_MOVES}"
    fingerprint = hashlib.sha256(f"{played} false".encode()).hexdigest()[:20]
    value = {"played": played, "is_link": False, "title": ""}
    return f"piece/{number}/{fingerprint}", json.dumps(value, separators=(",", ":"))


def button(label):
    named = f"(it.ariaLabel ?? it.textContent).trim() == {json.dumps(label)}"
    return f"[...document.querySelectorAll('button')].find(it => {named})"


def click(browser, label):
    browser.wait_for(f"!!{button(label)}", label)
    browser.value(f"{button(label)}.click()")


def open_with(browser, url, piece_count, match, is_full=False):
    browser.call("Page.navigate", url=f"{url}/icon.svg")
    browser.wait_for("location.pathname == '/icon.svg'", "the icon")
    stored = dict(map(entry, range(1, piece_count + 1)), match=json.dumps(match))
    browser.value(f"localStorage.clear(); void Object.assign(localStorage, {json.dumps(stored)})")
    if is_full:
        browser.value(FILL)
    browser.call("Page.navigate", url=url)


def milliseconds_to_open_the_shelf(browser):
    browser.wait_for(f"!!{button('My pieces')}", "the finished match")
    browser.value(f"window.start = performance.now(); {button('My pieces')}.click()")
    browser.wait_for(f"{TITLES}.length == 20", "the shelf")
    return browser.value("document.body.offsetHeight && performance.now() - start")


def time_a_long_shelf(browser, url):
    open_with(browser, url, 499, FINISHED)
    taken = milliseconds_to_open_the_shelf(browser)
    assert taken < 1000, f"the shelf took {taken:.0f} ms to open"
    assert browser.value(TITLES)[:2] == ["Piece 500", "Piece 499"]


def make_room_in_full_storage(browser, url):
    open_with(browser, url, 5, LAST_CARD_RINGING, is_full=True)
    browser.wait_for("!!document.querySelector('.unkept')", "word that the piece wasn't kept")
    click(browser, "My pieces")
    browser.wait_for(f"{TITLES}.length == 5", "every older piece")
    for title in ["Piece 1", "Piece 2"]:
        click(browser, f"Remove {title}")
        click(browser, "Remove it")
        browser.wait_for(f"!{TITLES}.includes('{title}')", f"{title} to go")
    browser.wait_for(f"{TITLES}.join() == 'Piece 6,Piece 5,Piece 4,Piece 3'", "the new piece")


if __name__ == "__main__":
    with open_browser() as (browser, url):
        time_a_long_shelf(browser, url)
        make_room_in_full_storage(browser, url)
