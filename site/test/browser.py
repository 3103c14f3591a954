"""Serves the built site, and starts Chromium. Scripts drive the page through tab.py."""
import contextlib
import functools
import http.server
import json
import os
import shutil
import subprocess
import tempfile
import threading


class Browser:
    """Chromium, driven through its debugging pipe. `url` is the site's address."""

    def __init__(self, profile, url):
        program = os.environ.get("CHROME_PATH") or os.environ.get("CHROME")
        program = program or shutil.which("chromium") or shutil.which("google-chrome")
        assert program, "Chromium wasn't found"
        flags = ["--headless", "--mute-audio", "--remote-debugging-pipe"]
        flags += ["--disable-background-networking", "--window-size=1280,900"]
        if os.geteuid() == 0:
            flags.append("--no-sandbox")  # Chromium won't start as root with its sandbox.

        # Chromium reads commands from descriptor 3, and answers on descriptor 4.
        redirect = 'exec "$@" 3<&0 4>&1 </dev/null >/dev/null 2>&1'
        command = ["sh", "-c", redirect, "sh", program, *flags, f"--user-data-dir={profile}"]
        self.process = subprocess.Popen(command, stdin=subprocess.PIPE, stdout=subprocess.PIPE)
        self.url, self.sent, self.unread = url, 0, b""

    def send(self, method, session=None, **params):
        """Sends a command to a tab's session, or else to the browser, and doesn't wait."""
        self.sent += 1
        message = {"id": self.sent, "method": method, "params": params, **(session or {})}
        self.process.stdin.write(json.dumps(message).encode() + b"\0")
        self.process.stdin.flush()

    def call(self, method, session=None, **params):
        self.send(method, session, **params)
        while True:
            while b"\0" not in self.unread:
                more = self.process.stdout.read1()
                assert more, "Chromium has stopped"
                self.unread += more
            text, self.unread = self.unread.split(b"\0", 1)
            reply = json.loads(text)
            if reply.get("id") == self.sent:
                assert "error" not in reply, reply
                return reply["result"]

    def close(self):
        self.process.terminate()
        self.process.wait()


class Site(http.server.SimpleHTTPRequestHandler):
    def log_message(self, *_):
        pass


@contextlib.contextmanager
def open_browser():
    site = functools.partial(Site, directory=os.environ["SITE"])
    server = http.server.ThreadingHTTPServer(("127.0.0.1", 0), site)
    threading.Thread(target=server.serve_forever, daemon=True).start()
    with tempfile.TemporaryDirectory(ignore_cleanup_errors=True) as profile:
        browser = Browser(profile, f"http://127.0.0.1:{server.server_port}")
        try:
            yield browser
        finally:
            browser.close()
