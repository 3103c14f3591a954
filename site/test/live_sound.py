#!/usr/bin/env python3
"""Plays the built page in Chromium, and listens to what reaches the loudspeaker.

A page test can see which tones are asked for, but not whether any sound comes out. Each step here
waits for what it should hear, so a slow machine only makes it take longer.
"""
import functools
import http.server
import json
import os
import shutil
import subprocess
import tempfile
import threading
import time
from pathlib import Path

PATIENCE_SECONDS = 30

# These are the matches of site/src/page_helpers.tests.
BETWEEN_FRIENDS = "friend-first-10-"
FINISHED = "echo-first-10-1a0a0b2c3c0a3a0a1b0b1b2a3c1a3a3b3c0c3a3a0a2a0z1z"

# Each is a card's height, in semitones above the lowest one.
LOW_C, LOW_F, MIDDLE_A, HIGH_C = 0, 5, 21, 24


class Browser:
    """One tab of Chromium, driven through its debugging pipe."""

    def __init__(self, profile):
        program = os.environ.get("CHROME_PATH") or os.environ.get("CHROME")
        program = program or shutil.which("chromium") or shutil.which("google-chrome")
        assert program, "Chromium wasn't found"
        flags = ["--headless", "--mute-audio", "--remote-debugging-pipe"]
        flags += ["--disable-background-networking", "--window-size=1280,900"]
        if os.geteuid() == 0:
            flags.append("--no-sandbox")  # Chromium won't start as root with its sandbox.

        # Chromium reads commands from descriptor 3, and answers on descriptor 4.
        redirect = 'exec "$@" 3<&0 4>&1 </dev/null >/dev/null 2>&1'
        command = ["sh", "-c", redirect, "sh", program, *flags, f"--user-data-dir={profile}"]
        self.process = subprocess.Popen(command, stdin=subprocess.PIPE, stdout=subprocess.PIPE)
        self.sent, self.unread, self.session = 0, b"", {}
        target = self.call("Target.createTarget", url="about:blank")
        self.session = self.call("Target.attachToTarget", flatten=True, **target)

    def call(self, method, **params):
        self.sent += 1
        message = {"id": self.sent, "method": method, "params": params, **self.session}
        self.process.stdin.write(json.dumps(message).encode() + b"\0")
        self.process.stdin.flush()
        while True:
            while b"\0" not in self.unread:
                more = self.process.stdout.read1()
                assert more, "Chromium has stopped"
                self.unread += more
            text, self.unread = self.unread.split(b"\0", 1)
            reply = json.loads(text)
            if reply.get("id") == self.sent:
                assert "error" not in reply, reply
                return reply["result"]

    def value(self, expression):
        reply = self.call("Runtime.evaluate", expression=expression, returnByValue=True)
        assert "exceptionDetails" not in reply, reply
        return reply["result"].get("value")

    def wait_for(self, expression, what):
        deadline = time.monotonic() + PATIENCE_SECONDS
        while not (found := self.value(expression)):
            assert time.monotonic() < deadline, f"expected {what}"
            time.sleep(0.05)
        return found

    # This is a real press, since a browser allows sound only after one.
    def press(self, selector):
        element = f"document.querySelector({json.dumps(selector)})"
        box = self.wait_for(f"{element}?.getBoundingClientRect().toJSON()", selector)
        place = {"x": box["x"] + box["width"] / 2, "y": box["y"] + box["height"] / 2}
        for kind in ["mousePressed", "mouseReleased"]:
            self.call("Input.dispatchMouseEvent", type=kind, button="left", clickCount=1, **place)

    def close(self):
        self.process.terminate()
        self.process.wait()


def open_match(browser, url, notation):
    browser.call("Page.navigate", url=f"{url}/icon.svg")
    browser.wait_for("location.pathname == '/icon.svg'", "the icon")
    browser.value(f"localStorage.setItem('match', JSON.stringify('{notation}'))")
    browser.call("Page.navigate", url=url)
    browser.press("h1")
    browser.wait_for("ear.moments.length > 2", "a press to start the sound")
    assert browser.value("ear.moments.every(moment => moment.peak == 0)"), "expected silence"


def press_and_hear(browser, selector, heights, at_least):
    browser.value("ear.moments.length = 0")
    browser.press(selector)
    browser.wait_for(f"ear.has({heights}, {at_least})", f"to hear {heights} after {selector}")
    assert browser.value("ear.moments.every(moment => moment.peak < 1)"), "the sound clipped"


def face(name):
    return f".face[aria-label^='{name},']"


def listen_to_a_match(browser, url):
    open_match(browser, url, BETWEEN_FRIENDS)
    press_and_hear(browser, face("low F"), [LOW_F], at_least=0.03)
    press_and_hear(browser, face("low F"), [LOW_F], at_least=0.1)

    # The F would ring for eight seconds, and the room's echo for four more.
    browser.press("[aria-label=Sound]")
    browser.value("ear.moments.length = 0")
    browser.wait_for("ear.seconds() > 5", "five seconds to pass")
    assert browser.value("ear.peakAt(0.7)") < 0.001, "the page rang on with the sound off"
    assert browser.value("ear.peakAt(4.8)") < 0.0001, "expected silence with the sound off"

    browser.press(face("high G"))
    browser.press(face("middle A"))
    browser.press("[aria-label=Sound]")
    press_and_hear(browser, face("middle A"), [MIDDLE_A], at_least=0.07)


def listen_to_the_playback(browser, url):
    open_match(browser, url, FINISHED)

    # A browser may suspend the sound, as a phone does for a call. The next press has to resume it.
    browser.value("void ear.context.suspend()")
    browser.wait_for("ear.context.state == 'suspended'", "the sound to be suspended")
    press_and_hear(browser, ".transport button", [LOW_C, HIGH_C, LOW_F], at_least=0.1)


def listen_after_sound_was_refused(browser, url):
    open_match(browser, url, FINISHED)
    browser.value("ear.context.suspend(); ear.context.resume = async () => {}; 0")
    browser.wait_for("ear.context.state == 'suspended'", "the sound to be suspended")
    browser.press(".transport button")
    browser.wait_for("document.querySelector('[aria-label=Position]').value >= 3", "the fourth bar")

    # High C was struck in the second bar, and has all but faded by the fourth.
    browser.value("delete ear.context.resume; ear.moments.length = 0")
    browser.press("h1")
    browser.wait_for("ear.seconds() > 1", "the sound to resume")
    assert browser.value(f"ear.mostOf({HIGH_C})") < 0.1, "the missed bars all sounded at once"


class Site(http.server.SimpleHTTPRequestHandler):
    def log_message(self, *_):
        pass


def main():
    site = functools.partial(Site, directory=os.environ["SITE"])
    server = http.server.ThreadingHTTPServer(("127.0.0.1", 0), site)
    threading.Thread(target=server.serve_forever, daemon=True).start()
    url = f"http://127.0.0.1:{server.server_port}"
    with tempfile.TemporaryDirectory(ignore_cleanup_errors=True) as profile:
        browser = Browser(profile)
        try:
            browser.call("Page.enable")
            browser.call("Page.setBypassCSP", enabled=True)
            ear = Path(__file__).with_name("ear.js").read_text()
            browser.call("Page.addScriptToEvaluateOnNewDocument", source=ear)
            listen_to_a_match(browser, url)
            listen_to_the_playback(browser, url)
            listen_after_sound_was_refused(browser, url)
        finally:
            browser.close()


main()
