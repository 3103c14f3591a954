"""What the scripts here share, to play the built page in Chromium and listen to it."""
import contextlib
import functools
import http.server
import json
import os
import shutil
import subprocess
import tempfile
import threading
import time
from pathlib import Path

PATIENCE_SECONDS = 30

# These are the matches of site/src/page_helpers.tests.
BETWEEN_FRIENDS = "friend-first-10-"
ON_TURN_13 = "echo-first-10-1a0a0b2c3c0a3a0a1b0b1b2a"
ON_TURN_24 = "drip-second-23-1a0b0a2b0a2a1a3a2a3c0a2c3a1c1a0b1a0a0a3a3a1b3z"
FINISHED = "echo-first-10-1a0a0b2c3c0a3a0a1b0b1b2a3c1a3a3b3c0c3a3a0a2a0z1z"

# Each is a card's height, in semitones above the lowest one.
LOW_C, LOW_F, MIDDLE_A, HIGH_C = 0, 5, 21, 24


class Browser:
    """Chromium, driven through its debugging pipe. Commands go to the tab in `session`."""

    def __init__(self, profile):
        program = os.environ.get("CHROME_PATH") or os.environ.get("CHROME")
        program = program or shutil.which("chromium") or shutil.which("google-chrome")
        assert program, "Chromium wasn't found"
        flags = ["--headless", "--mute-audio", "--remote-debugging-pipe"]
        flags += ["--disable-background-networking", "--window-size=1280,900"]
        if os.geteuid() == 0:
            flags.append("--no-sandbox")  # Chromium won't start as root with its sandbox.

        # Chromium reads commands from descriptor 3, and answers on descriptor 4.
        redirect = 'exec "$@" 3<&0 4>&1 </dev/null >/dev/null 2>&1'
        command = ["sh", "-c", redirect, "sh", program, *flags, f"--user-data-dir={profile}"]
        self.process = subprocess.Popen(command, stdin=subprocess.PIPE, stdout=subprocess.PIPE)
        self.sent, self.unread, self.session = 0, b"", {}

    def open_tab(self):
        self.session = {}
        target = self.call("Target.createTarget", url="about:blank")
        self.session = self.call("Target.attachToTarget", flatten=True, **target)
        self.call("Page.enable")

    # This doesn't wait for the answer.
    def send(self, method, **params):
        self.sent += 1
        message = {"id": self.sent, "method": method, "params": params, **self.session}
        self.process.stdin.write(json.dumps(message).encode() + b"\0")
        self.process.stdin.flush()

    def call(self, method, **params):
        self.send(method, **params)
        while True:
            while b"\0" not in self.unread:
                more = self.process.stdout.read1()
                assert more, "Chromium has stopped"
                self.unread += more
            text, self.unread = self.unread.split(b"\0", 1)
            reply = json.loads(text)
            if reply.get("id") == self.sent:
                assert "error" not in reply, reply
                return reply["result"]

    def value(self, expression):
        reply = self.call("Runtime.evaluate", expression=expression, returnByValue=True)
        assert "exceptionDetails" not in reply, reply
        return reply["result"].get("value")

    def wait_for(self, expression, what):
        deadline = time.monotonic() + PATIENCE_SECONDS
        while not (found := self.value(expression)):
            assert time.monotonic() < deadline, f"expected {what}"
            time.sleep(0.05)
        return found

    # This is a real press, since a browser allows sound only after one.
    def press(self, selector):
        element = f"document.querySelector({json.dumps(selector)})"
        box = self.wait_for(f"{element}?.getBoundingClientRect().toJSON()", selector)
        place = {"x": box["x"] + box["width"] / 2, "y": box["y"] + box["height"] / 2}
        for kind in ["mousePressed", "mouseReleased"]:
            self.call("Input.dispatchMouseEvent", type=kind, button="left", clickCount=1, **place)

    def press_key(self, key):
        for kind in ["keyDown", "keyUp"]:
            self.call("Input.dispatchKeyEvent", type=kind, key=key)

    def close(self):
        self.process.terminate()
        self.process.wait()


def open_match(browser, url, notation):
    browser.call("Page.bringToFront")
    browser.call("Page.navigate", url=f"{url}/icon.svg")
    browser.wait_for("location.pathname == '/icon.svg'", "the icon")
    browser.value("localStorage.clear()")
    browser.value(f"localStorage.setItem('match', JSON.stringify('{notation}'))")
    browser.call("Page.navigate", url=url)
    browser.press("h1")
    browser.wait_for("ear.moments.length > 2", "a press to start the sound")
    assert browser.value("ear.moments.every(moment => moment.peak == 0)"), "expected silence"


def press_and_hear(browser, selector, heights, at_least):
    browser.value("ear.moments.length = 0")
    browser.press(selector)
    browser.wait_for(f"ear.has({heights}, {at_least})", f"to hear {heights} after {selector}")
    assert browser.value("ear.moments.every(moment => moment.peak < 1)"), "the sound clipped"


def peak(browser, start, end):
    """The peak between these times, in seconds since the latest press or change of the switch."""
    browser.wait_for(f"ear.hasReached({end})", f"{end} seconds to pass")
    return browser.value(f"ear.peak({start}, {end})")


def press_switch(browser):
    browser.press("[aria-label=Sound]")


@contextlib.contextmanager
def other_tab(browser, url):
    """Opens a tab in front of the one that's listened to, and gives a way to press its switch."""
    own = browser.session
    browser.open_tab()
    browser.call("Page.navigate", url=f"{url}/#piece-{FINISHED}")
    browser.wait_for("!!document.querySelector('h1')", "the other tab")
    other, browser.session = browser.session, own

    def press_other_switch(_):
        state = "document.querySelector('[aria-label=Sound]').ariaPressed"
        before = browser.value(state)
        browser.session = other
        browser.call("Page.bringToFront")
        press_switch(browser)
        browser.session = own
        browser.wait_for(f"{state} != '{before}'", "the switch to follow the other tab's")

    yield press_other_switch
    browser.session = other
    browser.call("Page.close")
    browser.session = own
    browser.call("Page.bringToFront")


def face(name):
    return f".face[aria-label^='{name},']"


class Site(http.server.SimpleHTTPRequestHandler):
    def log_message(self, *_):
        pass


@contextlib.contextmanager
def open_browser():
    """Serves the built site, and gives a browser that has the ear, and the site's address."""
    site = functools.partial(Site, directory=os.environ["SITE"])
    server = http.server.ThreadingHTTPServer(("127.0.0.1", 0), site)
    threading.Thread(target=server.serve_forever, daemon=True).start()
    url = f"http://127.0.0.1:{server.server_port}"
    with tempfile.TemporaryDirectory(ignore_cleanup_errors=True) as profile:
        browser = Browser(profile)
        try:
            browser.open_tab()
            browser.call("Page.setBypassCSP", enabled=True)
            ear = Path(__file__).with_name("ear.js").read_text()
            browser.call("Page.addScriptToEvaluateOnNewDocument", source=ear)
            yield browser, url
        finally:
            browser.close()
