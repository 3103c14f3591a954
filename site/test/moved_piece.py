#!/usr/bin/env python3
"""Moves a piece in the built page, and listens to the loudspeaker and to the saved audio."""
import array
import cmath
import tempfile
import time
import wave
from pathlib import Path

from browser import open_browser
from controls import HIGHER, LOWER, PLAY_OR_PAUSE, SAVE_AS_AUDIO, SHOWN_KEY
from listening import HIGH_C, LOW_C, LOW_F, MIDDLE_A, ListeningTab
from saves import FINISHED
from tab import PATIENCE_SECONDS


def move_it_while_it_plays(tab):
    tab.open_match(FINISHED)
    tab.press(HIGHER)
    tab.press(HIGHER)
    assert tab.peak(0, 0.5) == 0, "a press at rest made a sound"
    tab.press_and_hear(PLAY_OR_PAUSE, [LOW_C + 2, HIGH_C + 2], at_least=0.1)
    tab.press_and_hear(LOWER, [HIGH_C + 1], at_least=0.1)

    # The note that was struck in the old key would ring for four seconds.
    tab.wait_until("ear.hasReached(0.5)", "half a second to pass")
    tab.forget_what_was_heard()
    tab.wait_until("ear.seconds() > 1", "a second to pass")
    assert tab.evaluate(f"ear.mostOf({HIGH_C + 2})") < 0.008, "the old key rang on"
    tab.wait_until(f"ear.has([{LOW_F + 1}], 0.1)", "the piece to play on")


def move_it_over_the_echo_of_a_pause(tab):
    tab.open_match(FINISHED)
    tab.press_and_hear(PLAY_OR_PAUSE, [LOW_C], at_least=0.1)
    tab.press(PLAY_OR_PAUSE)
    assert tab.peak(0.4, 0.5) > 0.005, "expected the pause to leave an echo"
    tab.press(LOWER)
    assert tab.peak(0.5, 0.7) < 0.001, "the old key's echo rang on"
    assert tab.evaluate("ear.jolt(0, 0.7)") < 0.005, "the echo ended with a click"


def loudest_height(file, bar):
    """The strongest pitch as a bar begins, among all those that a piece can be moved to."""
    rate = file.getframerate()
    file.setpos(bar * rate * 24 // 10)
    left = array.array("h", file.readframes(rate // 5))[::2]

    def strength(height):
        step = 2j * cmath.pi * 130.81 * 2 ** (height / 12) / rate
        return abs(sum(sample * cmath.exp(step * i) for i, sample in enumerate(left)))

    return max(range(-6, 42), key=strength)


def move_it_while_it_is_recorded(tab, folder):
    tab.open_match(FINISHED)
    tab.call("Page.setDownloadBehavior", behavior="allow", downloadPath=folder)

    # The first bar is held back, so that the press comes during the recording on any machine.
    tab.evaluate("""{
      const held = new Promise(resolve => window.release = resolve);
      const render = OfflineAudioContext.prototype.startRendering;
      OfflineAudioContext.prototype.startRendering = function () {
        return held.then(() => render.call(this));
      };
    }""")
    for button in [HIGHER, HIGHER, SAVE_AS_AUDIO, LOWER]:
        tab.press(button)
    tab.expect(SHOWN_KEY, ["+1"])
    assert tab.texts(SAVE_AS_AUDIO) == ["Recording, 0%"]
    tab.evaluate("release()")

    saved = Path(folder, "cards-in-the-cistern.wav")
    deadline = time.monotonic() + 4 * PATIENCE_SECONDS
    while not (saved.exists() and saved.stat().st_size):
        assert time.monotonic() < deadline, "expected the recording"
        time.sleep(0.1)
    with wave.open(str(saved)) as file:
        heights = [loudest_height(file, bar) for bar in range(4)]
    assert heights == [it + 2 for it in [LOW_C, HIGH_C, LOW_F, MIDDLE_A]], heights


with open_browser() as browser, tempfile.TemporaryDirectory() as downloads:
    tab = ListeningTab(browser)
    move_it_while_it_plays(tab)
    move_it_over_the_echo_of_a_pause(tab)
    move_it_while_it_is_recorded(tab, downloads)
