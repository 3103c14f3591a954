#!/usr/bin/env python3
"""Measures the type on the built page's cards, which are drawn to scale, on many screens."""
from browser import open_browser
from saves import ON_TURN_13
from tab import Tab

# These have both sides of each size at which the layout changes.
WIDTHS = [640, 667, 760, 761, 800, 844, 932, 1000, 1001, 1150, 1151, 1366]
HEIGHTS = [280, 292, 304, 320, 321, 331, 340, 360, 375, 430, 480, 481, 560, 620]
UPRIGHT = [(320, 568), (340, 640), (360, 640), (390, 844), (430, 932)]
SCREENS = [(width, height) for width in WIDTHS for height in HEIGHTS] + UPRIGHT

# Gives what's wrong with the table, if anything.
JUDGE = """(() => {
  const all = selector => [...document.querySelectorAll(selector)];
  const boxes = selector => all(selector).map(it => it.getBoundingClientRect());
  const overlap = (a, b) =>
    a.left < b.right && b.left < a.right && a.top < b.bottom && b.top < a.bottom;
  const isInside = (a, b) =>
    a.left >= b.left && a.top >= b.top && a.right <= b.right && a.bottom <= b.bottom;

  const sizes = all('.face text').map(
    it => parseFloat(getComputedStyle(it).fontSize) * it.getScreenCTM().a
  );
  if (Math.min(...sizes) < 14) return `type of ${Math.min(...sizes).toFixed(1)} pixels`;

  const [cards, pitches, turns] = ['.face', '.face text', '.face .turns'].map(boxes);
  if (!cards.every((card, i) => isInside(pitches[i], card) && isInside(turns[i], card))) {
    return 'print outside its card';
  }
  if (pitches.some((pitch, i) => overlap(pitch, turns[i]))) return 'a pitch over its turns';

  const print = [...pitches, ...turns];
  if (boxes('.hint').some(hint => print.some(it => overlap(hint, it)))) return 'a hint in the way';

  if (innerWidth > 1000 || innerHeight > 480) return;
  const screen = new DOMRect(0, 0, innerWidth, innerHeight);
  const table = boxes('.dial, .face, .hint, .score, .instruction, .prompt button');
  if (!table.every(it => isInside(it, screen))) return 'part of the table off the screen';
})()"""


def faults(tab, moment):
    for width, height in SCREENS:
        metrics = {"width": width, "height": height, "deviceScaleFactor": 1, "mobile": False}
        tab.call("Emulation.setDeviceMetricsOverride", **metrics)
        if fault := tab.evaluate(JUDGE):
            yield f"{width} by {height}, {moment}: {fault}"


with open_browser() as browser, Tab(browser, ON_TURN_13) as tab:
    still = [{"name": "prefers-reduced-motion", "value": "reduce"}]
    tab.call("Emulation.setEmulatedMedia", features=still)
    tab.call("Emulation.setScrollbarsHidden", hidden=True)

    # A touch screen has larger buttons, which leave the table less room.
    tab.call("Emulation.setTouchEmulationEnabled", enabled=True)
    tab.wait_until("matchMedia('(pointer: coarse)').matches", "a touch screen")
    assert len(tab.texts(".face text")) == 11 and "+4" in tab.texts(".hint")
    found = list(faults(tab, "at rest"))
    tab.press_keys("4")
    tab.wait_for(".prompt button")
    found += faults(tab, "with a card lifted")
    tab.press_keys("4")
    tab.wait_for(".market .face:enabled")
    found += faults(tab, "in the draft")
    assert not found, f"{len(found)} faults, such as:\n" + "\n".join(found[:12])
