#!/usr/bin/env python3
"""However many bars are cut short, half a second later the browser works on only one.

A tone costs as much when it's been turned down as when it's heard, and too many leave gaps in the
sound. This counts tones and not gaps, since a busy machine makes those by itself.
"""
import time

from browser import open_browser
from controls import HIGHER, LOWER, PLAY_OR_PAUSE, POSITION, STRIP, element
from listening import ListeningTab
from saves import FINISHED

# `waves()` counts the oscillators that haven't stopped, and lead to the loudspeaker.
COUNTER = """window.waves = (() => {
  const [targets, started] = [new Map(), []];
  const after = node => targets.get(node) ?? [];
  const watch = (type, name, note) => {
    const method = type.prototype[name];
    type.prototype[name] = function (...given) {
      note(this, ...given);
      return method.apply(this, given);
    };
  };
  watch(AudioNode, 'connect', (node, next) => targets.set(node, [...after(node), next]));
  watch(AudioNode, 'disconnect', node => targets.delete(node));
  watch(OscillatorNode, 'stop', (node, end) => started.push({ node, end }));
  const isHeard = node => node instanceof AudioDestinationNode || after(node).some(isHeard);
  const isAtWork = ({ node, end }) => end > node.context.currentTime && isHeard(node);
  return () => started.filter(isAtWork).length;
})()"""

# The timer runs in the page, so that a slow machine can't put it before the page's own.
COUNT_SOON = "window.counted = null; setTimeout(() => counted = [waves()], 500)"


def hold_an_arrow_key(tab):
    tab.evaluate(f"{element(POSITION)}.focus()")
    arrow = {"key": "ArrowLeft", "windowsVirtualKeyCode": 37}
    for _ in range(20):
        for kind in ["rawKeyDown", "keyUp"]:
            tab.call("Input.dispatchKeyEvent", type=kind, **arrow)
        time.sleep(0.03)


def press_often(*selectors):
    def press(tab):
        for selector in selectors * 8:
            tab.press(selector)

    return press


WAYS = {
    "dragging": lambda tab: tab.drag_position(3),
    "an arrow key": hold_an_arrow_key,
    "the strip": press_often(STRIP),
    "pausing": press_often(PLAY_OR_PAUSE),
    "changing the key": press_often(LOWER, HIGHER),
}


def waves_after(tab, way):
    tab.open_match(FINISHED)
    tab.press(STRIP)
    tab.press(PLAY_OR_PAUSE)
    tab.wait_until("waves() > 0", "the piece to play")
    way(tab)
    tab.evaluate(COUNT_SOON)
    return tab.wait_until("counted", "half a second to pass")[0]


# A bar has a strike of 5 waves, up to 7 hums of 2, 6 answers of 3 and 5 glints of 2.
MOST_IN_A_BAR = 5 + 7 * 2 + 6 * 3 + 5 * 2

with open_browser() as browser, ListeningTab(browser) as tab:
    tab.run_on_each_load(COUNTER)
    counts = {name: waves_after(tab, way) for name, way in WAYS.items()}
    assert all(0 < count <= MOST_IN_A_BAR for count in counts.values()), counts
