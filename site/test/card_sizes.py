#!/usr/bin/env python3
"""Measures the type on the built page's cards, which are drawn to scale, on many screens."""
from listening import ON_TURN_13, open_browser
from tabs import Tab

SCREENS = [(640, 280), (800, 304), (667, 331), (844, 340)]

# Gives what's wrong with the table, if anything.
JUDGE = """(() => {
  const all = selector => [...document.querySelectorAll(selector)];
  const boxes = selector => all(selector).map(it => it.getBoundingClientRect());
  const overlap = (a, b) =>
    a.left < b.right && b.left < a.right && a.top < b.bottom && b.top < a.bottom;
  const isOnScreen = it =>
    it.left >= 0 && it.top >= 0 && it.right <= innerWidth && it.bottom <= innerHeight;

  const sizes = all('.face text').map(
    it => parseFloat(getComputedStyle(it).fontSize) * it.getScreenCTM().a
  );
  if (Math.min(...sizes) < 14) return `type of ${Math.min(...sizes).toFixed(1)} pixels`;

  const print = boxes('.face text, .face .turns');
  if (boxes('.hint').some(hint => print.some(it => overlap(hint, it)))) return 'a hint in the way';
  const table = boxes('.dial, .face, .hint, .score, .instruction, .prompt button');
  if (!table.every(isOnScreen)) return 'part of the table off the screen';
})()"""


def faults(tab, moment):
    for width, height in SCREENS:
        metrics = {"width": width, "height": height, "deviceScaleFactor": 1, "mobile": True}
        tab.driver().call("Emulation.setDeviceMetricsOverride", **metrics)
        if fault := tab.driver().value(JUDGE):
            yield f"{width} by {height}, {moment}: {fault}"


with open_browser() as (browser, url), Tab(browser, url, ON_TURN_13) as tab:
    still = [{"name": "prefers-reduced-motion", "value": "reduce"}]
    browser.call("Emulation.setEmulatedMedia", features=still)
    assert len(tab.texts(".face text")) == 11 and "+4" in tab.texts(".hint")
    found = list(faults(tab, "at rest"))
    tab.press_keys("4")
    tab.wait_for(".prompt button")
    found += faults(tab, "with a card lifted")
    tab.press_keys("4")
    tab.wait_for(".market .face:enabled")
    found += faults(tab, "in the draft")
    assert not found, f"{len(found)} faults, such as:\n" + "\n".join(found[:12])
