#!/usr/bin/env python3
"""Moves a piece in the built page, and listens to the loudspeaker and to the saved audio."""
import array
import cmath
import tempfile
import time
import wave
from pathlib import Path

from listening import FINISHED, HIGH_C, LOW_C, LOW_F, MIDDLE_A, PATIENCE_SECONDS
from listening import open_browser, open_match, peak, press_and_hear

LOWER, HIGHER = ".key button:first-of-type", ".key button:last-of-type"
SAVE = ".next > button:last-of-type"


def expect_key(browser, shown):
    browser.wait_for(f"document.querySelector('.key output').textContent == '{shown}'", shown)


def move_it_while_it_plays(browser, url):
    open_match(browser, url, FINISHED)
    browser.press(HIGHER)
    browser.press(HIGHER)
    assert peak(browser, 0, 0.5) == 0, "a press at rest made a sound"
    press_and_hear(browser, ".transport button", [LOW_C + 2, HIGH_C + 2], at_least=0.1)
    press_and_hear(browser, LOWER, [HIGH_C + 1], at_least=0.1)

    # The note that was struck in the old key would ring for four seconds.
    browser.wait_for("ear.hasReached(0.5)", "half a second to pass")
    browser.value("ear.moments.length = 0")
    browser.wait_for("ear.seconds() > 1", "a second to pass")
    assert browser.value(f"ear.mostOf({HIGH_C + 2})") < 0.008, "the old key rang on"
    browser.wait_for(f"ear.has([{LOW_F + 1}], 0.1)", "the piece to play on")


def move_it_over_the_echo_of_a_pause(browser, url):
    open_match(browser, url, FINISHED)
    press_and_hear(browser, ".transport button", [LOW_C], at_least=0.1)
    browser.press(".transport button")
    assert peak(browser, 0.4, 0.5) > 0.005, "expected the pause to leave an echo"
    browser.press(LOWER)
    assert peak(browser, 0.5, 0.7) < 0.001, "the old key's echo rang on"
    assert browser.value("ear.jolt(0, 0.7)") < 0.005, "the echo ended with a click"


def loudest_height(file, bar):
    """The strongest pitch as a bar begins, among all those that a piece can be moved to."""
    rate = file.getframerate()
    file.setpos(bar * rate * 24 // 10)
    left = array.array("h", file.readframes(rate // 5))[::2]

    def strength(height):
        step = 2j * cmath.pi * 130.81 * 2 ** (height / 12) / rate
        return abs(sum(sample * cmath.exp(step * i) for i, sample in enumerate(left)))

    return max(range(-6, 42), key=strength)


def move_it_while_it_is_recorded(browser, url, folder):
    open_match(browser, url, FINISHED)
    browser.call("Page.setDownloadBehavior", behavior="allow", downloadPath=folder)

    # The first bar is held back, so that the press comes during the recording on any machine.
    browser.value("""{
      const held = new Promise(resolve => window.release = resolve);
      const render = OfflineAudioContext.prototype.startRendering;
      OfflineAudioContext.prototype.startRendering = function () {
        return held.then(() => render.call(this));
      };
    }""")
    for button in [HIGHER, HIGHER, SAVE, LOWER]:
        browser.press(button)
    expect_key(browser, "+1")
    assert browser.value(f"document.querySelector('{SAVE}').textContent") == "Recording, 0%"
    browser.value("release()")

    saved = Path(folder, "cards-in-the-cistern.wav")
    deadline = time.monotonic() + 4 * PATIENCE_SECONDS
    while not (saved.exists() and saved.stat().st_size):
        assert time.monotonic() < deadline, "expected the recording"
        time.sleep(0.1)
    with wave.open(str(saved)) as file:
        heights = [loudest_height(file, bar) for bar in range(4)]
    assert heights == [it + 2 for it in [LOW_C, HIGH_C, LOW_F, MIDDLE_A]], heights


with open_browser() as (browser, url), tempfile.TemporaryDirectory() as downloads:
    move_it_while_it_plays(browser, url)
    move_it_over_the_echo_of_a_pause(browser, url)
    move_it_while_it_is_recorded(browser, url, downloads)
