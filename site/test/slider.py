"""What the scripts share to drag "Position" in the built page."""
import time

POSITION = "document.querySelector('[aria-label=Position]')"


def drag(browser, sweeps, seconds_each=1):
    """Drags from turn 1 to turn 21, back, and so on, and then lets go."""
    box = browser.value(f"{POSITION}.getBoundingClientRect().toJSON()")
    last = int(browser.value(f"{POSITION}.max"))

    def mouse(kind, bar):
        x = box["x"] + 8 + (box["width"] - 16) * bar / last
        place = {"x": x, "y": box["y"] + box["height"] / 2}
        browser.call("Input.dispatchMouseEvent", type=kind, button="left", clickCount=1, **place)

    mouse("mousePressed", 0)
    start = time.monotonic()
    for step in range(1, 20 * sweeps + 1):
        time.sleep(max(0, start + step * seconds_each / 20 - time.monotonic()))
        mouse("mouseMoved", 20 - abs(20 - step % 40))
    mouse("mouseReleased", 20)
    assert browser.value(f"{POSITION}.value") == "20"
