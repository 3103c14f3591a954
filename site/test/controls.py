"""The selectors of the page's controls, and the JavaScript that finds one."""
import json

SOUND = "[aria-label=Sound]"
PLAY_OR_PAUSE = ".transport button"
POSITION = "[aria-label=Position]"
LOWER = ".key-buttons button:first-of-type"
HIGHER = ".key-buttons button:last-of-type"
SHOWN_KEY = ".key-buttons output"
SAVE_AS_AUDIO = ".next > button:last-of-type"
STRIP = ".roll"
SHELF_TITLES = ".shelf h2"


def face(name):
    return f".face[aria-label^='{name},']"


def element(selector):
    return f"document.querySelector({json.dumps(selector)})"


def button(label):
    named = f"(it.ariaLabel ?? it.textContent).trim() == {json.dumps(label)}"
    return f"[...document.querySelectorAll('button')].find(it => {named})"
