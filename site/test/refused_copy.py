#!/usr/bin/env python3
"""Has the browser refuse to copy a link, which a page test can't do, and reads the notice."""
import time

from browser import open_browser
from saves import FINISHED
from tab import Tab

with open_browser() as browser, Tab(browser, FINISHED) as tab:
    browser.call("Browser.setPermission", permission={"name": "clipboard-write"}, setting="denied")
    tab.click("Copy a link")
    notice = f"This browser wouldn’t copy the link, which is {browser.url}/#piece-{FINISHED}"
    toast = [notice + "×"]  # It ends with its button to close it.
    tab.expect(".toast", toast)
    time.sleep(20)
    assert tab.texts(".toast") == toast, "the notice went before the link could be copied"
