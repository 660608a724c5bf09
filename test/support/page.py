"""The one way that a script drives the built site.

`page.run(code)` calls the helpers in page.js, which set a scene and keep exact time. The other
methods are a person's hands and eyes: they go through the browser, as a real key or click does.
"""
import json
from pathlib import Path

from .chromium import Chromium

LAPTOP, PHONE = (1280, 800), (390, 800)

HELPERS = Path(__file__).with_name("page.js").read_text()

KEY_CODES = {"Tab": 9, "Escape": 27, " ": 32, "ArrowLeft": 37, "ArrowUp": 38}


class Page(Chromium):
    """A first visit, in a browser of its own. `script` runs before the page's code does."""

    def __init__(self, width, height, script="", flags=()):
        super().__init__(width, height, HELPERS + script, flags)

    def __enter__(self):
        super().__enter__()

        # The game's first frame only starts its clock.
        self.run("until(() => $('#stage')).then(() => waitFrames(2))")
        return self

    def watch(self, start, ms, look):
        """Runs the code `start`, and returns what the function `look` saw in each frame after it."""
        return json.loads(self.run(f"{start}; runFor({ms}, {look}).then(JSON.stringify)"))

    def key_down(self, key):
        text = {"text": key} if len(key) == 1 else {}
        self.call("Input.dispatchKeyEvent", type="keyDown", key=key, windowsVirtualKeyCode=KEY_CODES[key], **text)

    def key_up(self, key):
        self.call("Input.dispatchKeyEvent", type="keyUp", key=key, windowsVirtualKeyCode=KEY_CODES[key])

    def type(self, key):
        self.key_down(key)
        self.key_up(key)

    def mouse(self, kind, place, **details):
        self.call("Input.dispatchMouseEvent", type=kind, **place, **details)

    def click(self, place, button="left"):
        for kind in ["mousePressed", "mouseReleased"]:
            self.mouse(kind, place, button=button, clickCount=1)

    def add_touch_screen(self):
        self.call("Emulation.setTouchEmulationEnabled", enabled=True)

    def touch(self, kind, *places):
        self.call("Input.dispatchTouchEvent", type=kind, touchPoints=places)

    def tap(self, place, hold=0):
        self.touch("touchStart", place)
        if hold:
            self.run(f"runFor({hold})")
        self.touch("touchEnd")

    def middle_of(self, selector):
        return self.run(f"middleOf($('{selector}'))")

    def screenshot(self, element=None, margin=0):
        """A PNG in base 64, of the window or of one element, once nothing is fading or sliding."""
        self.run("waitFrames(2).then(() => until(() => !document.getAnimations().length))")
        if element is None:
            return self.call("Page.captureScreenshot")["data"]

        box = self.run(f"{element}.getBoundingClientRect().toJSON()")
        clip = {side: box[side] - margin for side in ["x", "y"]}
        clip |= {side: box[side] + 2 * margin for side in ["width", "height"]}
        return self.call("Page.captureScreenshot", clip={**clip, "scale": 1})["data"]
