"""A tab whose sound can be listened to, by way of ear.js."""
from pathlib import Path

from controls import SOUND, element
from tab import Tab

# Each is a card's height, in semitones above the lowest one.
LOW_C, LOW_F, MIDDLE_A, HIGH_C = 0, 5, 21, 24


class ListeningTab(Tab):
    """It hears each match that's opened in it with `open_match`."""

    def __init__(self, browser):
        super().__init__(browser)
        self.call("Page.setBypassCSP", enabled=True)
        self.run_on_each_load(Path(__file__).with_name("ear.js").read_text())

    def open_match(self, *arguments):
        super().open_match(*arguments)
        self.press("h1")
        self.wait_until("ear.moments.length > 2", "a press to start the sound")
        self.expect_nothing_heard()

    def forget_what_was_heard(self):
        self.evaluate("ear.moments.length = 0")

    def expect_nothing_heard(self):
        assert self.evaluate("ear.moments.every(moment => moment.peak == 0)"), "expected silence"

    def press_and_hear(self, selector, heights, at_least):
        self.forget_what_was_heard()
        self.press(selector)
        self.wait_until(f"ear.has({heights}, {at_least})", f"to hear {heights} after {selector}")
        assert self.evaluate("ear.moments.every(moment => moment.peak < 1)"), "the sound clipped"

    def peak(self, start, end):
        """The peak between these times, in seconds since the latest press or turn of the switch."""
        self.wait_until(f"ear.hasReached({end})", f"{end} seconds to pass")
        return self.evaluate(f"ear.peak({start}, {end})")

    def press_switch_in(self, tab):
        """Presses "Sound" in this tab or another, and waits for this one's switch to change."""
        state = f"{element(SOUND)}.ariaPressed"
        before = self.evaluate(state)
        tab.show()
        tab.press(SOUND)
        self.wait_until(f"{state} != '{before}'", "the switch to change")

    def suspend_sound(self):
        """A browser may do this, as a phone does for a call."""
        self.evaluate("void ear.context.suspend()")
        self.wait_until("ear.context.state == 'suspended'", "the sound to be suspended")
