#!/usr/bin/env python3
"""However many bars are cut short, half a second later the browser works on only one.

A tone costs as much when it's been turned down as when it's heard, and too many leave gaps in the
sound. This counts tones and not gaps, since a busy machine makes those by itself.
"""
import time

from listening import FINISHED, open_browser, open_match
from slider import POSITION, drag

# `waves()` counts the oscillators that haven't stopped, and lead to the loudspeaker.
COUNTER = """window.waves = (() => {
  const [targets, started] = [new Map(), []];
  const after = node => targets.get(node) ?? [];
  const watch = (type, name, note) => {
    const method = type.prototype[name];
    type.prototype[name] = function (...given) {
      note(this, ...given);
      return method.apply(this, given);
    };
  };
  watch(AudioNode, 'connect', (node, next) => targets.set(node, [...after(node), next]));
  watch(AudioNode, 'disconnect', node => targets.delete(node));
  watch(OscillatorNode, 'stop', (node, end) => started.push({ node, end }));
  const isHeard = node => node instanceof AudioDestinationNode || after(node).some(isHeard);
  const isAtWork = ({ node, end }) => end > node.context.currentTime && isHeard(node);
  return () => started.filter(isAtWork).length;
})()"""

# The timer runs in the page, so that a slow machine can't put it before the page's own.
COUNT_SOON = "window.counted = null; setTimeout(() => counted = [waves()], 500)"


def hold_an_arrow_key(browser):
    browser.value(f"{POSITION}.focus()")
    arrow = {"key": "ArrowLeft", "windowsVirtualKeyCode": 37}
    for _ in range(20):
        for kind in ["rawKeyDown", "keyUp"]:
            browser.call("Input.dispatchKeyEvent", type=kind, **arrow)
        time.sleep(0.03)


def press_often(*selectors):
    def press(browser):
        for selector in selectors * 8:
            browser.press(selector)

    return press


WAYS = {
    "dragging": lambda browser: drag(browser, 3),
    "an arrow key": hold_an_arrow_key,
    "the strip": press_often(".roll"),
    "pausing": press_often(".transport button"),
    "changing the key": press_often(".key button:first-of-type", ".key button:last-of-type"),
}


def waves_after(browser, url, way):
    open_match(browser, url, FINISHED)
    browser.press(".roll")
    browser.press(".transport button")
    browser.wait_for("waves() > 0", "the piece to play")
    way(browser)
    browser.value(COUNT_SOON)
    return browser.wait_for("counted", "half a second to pass")[0]


# A bar has a strike of 5 waves, up to 7 hums of 2, 6 answers of 3 and 5 glints of 2.
MOST_IN_A_BAR = 5 + 7 * 2 + 6 * 3 + 5 * 2

with open_browser() as (browser, url):
    browser.call("Page.addScriptToEvaluateOnNewDocument", source=COUNTER)
    counts = {name: waves_after(browser, url, way) for name, way in WAYS.items()}
    assert all(0 < count <= MOST_IN_A_BAR for count in counts.values()), counts
