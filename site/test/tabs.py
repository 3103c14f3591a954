"""What the scripts here share, to play in several tabs and to suspend one as a system may."""
import contextlib
import json
import os
import signal
import time

from long_shelf import button, click, open_with


class Tab:
    """One tab of the page, which is opened in front of the others."""

    def __init__(self, browser, url, match=None, piece_count=0, is_full=False):
        browser.open_tab()
        self.browser, self.session, self.url = browser, browser.session, url
        if match is None:
            browser.call("Page.navigate", url=url)
        else:
            open_with(browser, url, piece_count, match, is_full)
        browser.wait_for("!!document.querySelector('main h1')", "the page")

    def __enter__(self):
        return self

    def __exit__(self, *_):
        self.driver().call("Page.close")

    def driver(self):
        self.browser.session = self.session
        return self.browser

    def show(self):
        self.driver().call("Page.bringToFront")

    def click(self, *labels):
        for label in labels:
            click(self.driver(), label)

    def press_keys(self, keys):
        for key in keys:
            self.driver().press_key(key)

    def wait_for(self, selector):
        self.driver().wait_for(f"!!document.querySelector({json.dumps(selector)})", selector)

    def texts(self, selector):
        found = f"[...document.querySelectorAll({json.dumps(selector)})]"
        return self.driver().value(f"{found}.map(it => it.textContent)")

    def expect(self, selector, texts, seconds=30):
        deadline = time.monotonic() + seconds
        while (found := self.texts(selector)) != texts:
            assert time.monotonic() < deadline, f"expected {texts} in {selector}, not {found}"
            time.sleep(0.05)

    def stored(self):
        return self.driver().value("({ ...localStorage, filler: undefined })")

    def reload(self):
        self.driver().value("document.querySelector('main').remove()")
        self.driver().call("Page.navigate", url=self.url)
        self.wait_for("main h1")

    def store_and_reload(self, match):
        self.driver().value(f"localStorage.match = JSON.stringify('{match}')")
        self.reload()

    # On a busy machine a tab may lose time, and then make the move a moment after its keys.
    def move(self, row, keys):
        self.wait_for(f"{row} .face:enabled")
        self.press_keys(keys)
        self.driver().wait_for(f"!document.querySelector('{row} .face:enabled')", "the move")

    def play_first_card(self):
        self.move(".cards:not(.market)", "11")

    def draft_left_card(self):
        self.move(".market", "a")

    def take_turns(self, count):
        for _ in range(count):
            self.play_first_card()
            self.draft_left_card()

    def give_up_for_a_friend(self):
        self.click("New match")
        self.wait_for("[aria-label='A friend']")
        self.driver().value("document.querySelector('[aria-label=\"A friend\"]').click()")
        self.click("Begin a new match", "Give it up")
        self.expect(".turn", ["Turn 1 of 24"])

    def remove_pieces(self, *titles):
        for title in titles:
            self.click(f"Remove {title}", "Remove it")
            self.driver().wait_for(f"!{button(f'Remove {title}')}", f"{title} to go")

    def find_process(self):
        """Chromium doesn't say which process is a tab's, so this sees which one does some work."""

        def times():
            self.browser.session = {}
            listed = self.browser.call("SystemInfo.getProcessInfo")["processInfo"]
            return {it["id"]: it["cpuTime"] for it in listed if it["type"] == "renderer"}

        for _ in range(20):
            before = times()
            self.driver().value("for (let i = 0; i < 2e7; i++) Math.random()")
            busy = [it for it, spent in times().items() if spent - before.get(it, 0) > 0.04]
            if len(busy) == 1:
                self.process = busy[0]
                return
        raise AssertionError("expected one busy process")

    @contextlib.contextmanager
    def suspended(self):
        os.kill(self.process, signal.SIGSTOP)
        try:
            yield
        finally:
            os.kill(self.process, signal.SIGCONT)
