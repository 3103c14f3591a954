"""One tab of the built page. Every script drives the page through this."""
import contextlib
import json
import os
import signal
import time

from controls import POSITION, button, element
from saves import storage_with

PATIENCE_SECONDS = 30

# Adds text until not one more character fits.
FILL_STORAGE = """
for (let size = 1 << 22, filler = ''; size >= 1; size >>= 1) {
  try { localStorage.filler = filler + 'x'.repeat(size); filler = localStorage.filler } catch {}
}"""


class Tab:
    """Opens in front of the others. Without a match, it leaves what's stored as it is."""

    def __init__(self, browser, match=None, piece_count=0, is_full=False):
        target = browser.call("Target.createTarget", url="about:blank")
        self.browser = browser
        self.session = browser.call("Target.attachToTarget", flatten=True, **target)
        self.call("Page.enable")
        if match is None:
            self.load()
        else:
            self.open_match(match, piece_count, is_full)

    def __enter__(self):
        return self

    def __exit__(self, *_):
        self.call("Page.close")

    # Talking to Chromium

    def call(self, method, **params):
        return self.browser.call(method, self.session, **params)

    def send(self, method, **params):
        """This doesn't wait for an answer, so it suits a tab that's suspended."""
        self.browser.send(method, self.session, **params)

    def evaluate(self, expression):
        reply = self.call("Runtime.evaluate", expression=expression, returnByValue=True)
        assert "exceptionDetails" not in reply, reply
        return reply["result"].get("value")

    def run_on_each_load(self, script):
        self.call("Page.addScriptToEvaluateOnNewDocument", source=script)

    # Opening the page

    def load(self):
        self.call("Page.navigate", url=self.browser.url)
        self.wait_for("main h1")

    def reload(self):
        self.evaluate(f"{element('main')}.remove()")  # The old page mustn't pass for the new.
        self.load()

    def open_match(self, match, piece_count=0, is_full=False):
        """Replaces all that's stored, from an address where the page can't answer with a write."""
        self.show()
        self.call("Page.navigate", url=f"{self.browser.url}/icon.svg")
        self.wait_until("location.pathname == '/icon.svg'", "the icon")
        stored = json.dumps(storage_with(match, piece_count))
        self.evaluate(f"localStorage.clear(); void Object.assign(localStorage, {stored})")
        if is_full:
            self.evaluate(FILL_STORAGE)
        self.load()

    def open_link(self, match):
        self.evaluate(f"location.hash = 'piece-{match}'")
        self.wait_for_button("Keep this piece")

    def show(self):
        self.call("Page.bringToFront")

    # Reading it

    def texts(self, selector):
        found = f"[...document.querySelectorAll({json.dumps(selector)})]"
        return self.evaluate(f"{found}.map(it => it.textContent)")

    def box(self, selector):
        return self.wait_until(f"{element(selector)}?.getBoundingClientRect().toJSON()", selector)

    def stored(self):
        return self.evaluate("({ ...localStorage, filler: undefined })")

    def wait_until(self, expression, what):
        deadline = time.monotonic() + PATIENCE_SECONDS
        while not (found := self.evaluate(expression)):
            assert time.monotonic() < deadline, f"expected {what}"
            time.sleep(0.05)
        return found

    def wait_for(self, selector):
        self.wait_until(f"!!{element(selector)}", selector)

    def wait_for_button(self, label):
        self.wait_until(f"!!{button(label)}", label)

    def wait_for_position(self, bar):
        self.wait_until(f"{element(POSITION)}.value >= {bar}", f"the playback to reach bar {bar}")

    def expect(self, selector, texts, seconds=PATIENCE_SECONDS):
        deadline = time.monotonic() + seconds
        while (found := self.texts(selector)) != texts:
            assert time.monotonic() < deadline, f"expected {texts} in {selector}, not {found}"
            time.sleep(0.05)

    # Pressing things

    def click(self, *labels):
        """Clicks each button from a script, which works out of sight and in a hidden tab too."""
        for label in labels:
            self.wait_for_button(label)
            self.evaluate(f"{button(label)}.click()")

    def press(self, selector):
        """This is a real press of the mouse, since a browser allows sound only after one."""
        box = self.box(selector)
        for kind in ["mousePressed", "mouseReleased"]:
            self.mouse(kind, box["x"] + box["width"] / 2, box["y"] + box["height"] / 2)

    def mouse(self, kind, x, y):
        self.call("Input.dispatchMouseEvent", type=kind, button="left", clickCount=1, x=x, y=y)

    def press_keys(self, keys):
        for key in keys:
            for kind in ["keyDown", "keyUp"]:
                self.call("Input.dispatchKeyEvent", type=kind, key=key)

    def drag_position(self, sweeps):
        """Drags from turn 1 to turn 21, back, and so on, for a second each way, and lets go."""
        box, last = self.box(POSITION), int(self.evaluate(f"{element(POSITION)}.max"))

        def at(bar):
            return box["x"] + 8 + (box["width"] - 16) * bar / last, box["y"] + box["height"] / 2

        self.mouse("mousePressed", *at(0))
        start = time.monotonic()
        for step in range(1, 20 * sweeps + 1):
            time.sleep(max(0, start + step / 20 - time.monotonic()))
            self.mouse("mouseMoved", *at(20 - abs(20 - step % 40)))
        self.mouse("mouseReleased", *at(20))
        assert self.evaluate(f"{element(POSITION)}.value") == "20"

    # Playing

    def move(self, row, keys):
        """On a busy machine a tab may lose time, and then make the move a moment after its keys."""
        self.wait_for(f"{row} .face:enabled")
        self.press_keys(keys)
        self.wait_until(f"!{element(f'{row} .face:enabled')}", "the move")

    def play_first_card(self):
        self.move(".cards:not(.market)", "11")

    def draft_left_card(self):
        self.move(".market", "a")

    def take_turns(self, count):
        for _ in range(count):
            self.play_first_card()
            self.draft_left_card()

    def give_up_for_a_friend(self):
        choice = "[aria-label='A friend']"
        self.click("New match")
        self.wait_for(choice)
        self.evaluate(f"{element(choice)}.click()")
        self.click("Begin a new match", "Give it up")
        self.expect(".turn", ["Turn 1 of 24"])

    def remove_pieces(self, *titles):
        for title in titles:
            self.click(f"Remove {title}", "Remove it")
            self.wait_until(f"!{button(f'Remove {title}')}", f"{title} to go")

    # Suspending it, as a system may

    def find_process(self):
        """Chromium doesn't say which process is a tab's, so this sees which one does some work."""

        def times():
            listed = self.browser.call("SystemInfo.getProcessInfo")["processInfo"]
            return {it["id"]: it["cpuTime"] for it in listed if it["type"] == "renderer"}

        for _ in range(20):
            before = times()
            self.evaluate("for (let i = 0; i < 2e7; i++) Math.random()")
            busy = [it for it, spent in times().items() if spent - before.get(it, 0) > 0.04]
            if len(busy) == 1:
                self.process = busy[0]
                return
        raise AssertionError("expected one busy process")

    @contextlib.contextmanager
    def suspended(self):
        """This needs `find_process` first, which is too slow to leave until the moment comes."""
        os.kill(self.process, signal.SIGSTOP)
        try:
            yield
        finally:
            os.kill(self.process, signal.SIGCONT)

    def press_while_suspended(self, key):
        self.send("Page.bringToFront")
        text = "\r" if key == "Enter" else key
        self.send("Input.dispatchKeyEvent", type="keyDown", key=key, text=text)
        time.sleep(0.1)
