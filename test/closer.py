#!/usr/bin/env python3
"""Checks Closer on the built site, where words can be read and two events can share a frame."""
import sys
from concurrent.futures import ThreadPoolExecutor

sys.dont_write_bytecode = True
from support.chromium import Page
from support.words import WATCH

HELPERS = """
window.press = label => $(`button[aria-label="${label}"]`).click()
window.openSheet = number => document.querySelectorAll('[role=tab]')[number - 1].click()
window.key = (key, kind = 'keydown') =>
  $('#stage').dispatchEvent(new KeyboardEvent(kind, { key, bubbles: true }))
window.pointAt = fromCenter => {
  const { x, y, width, height } = $('#stage').getBoundingClientRect()
  const place = { clientX: x + width / 2 + fromCenter, clientY: y + height / 2 }
  $('#stage').dispatchEvent(new PointerEvent('pointermove', { ...place, bubbles: true }))
}
window.words = () => [...$('#plan').words, ...$('#figures').words]
window.aim = () => parseInt(words().find(word => word.text.endsWith(' cm')).text)
window.picture = () => ['#plan', '#rings', '#figures'].map(id => $(id).toDataURL()).join()
"""

LAPTOP, PHONE = (1280, 800), (390, 800)


def the_plan_doubles_and_its_lettering_does_not():
    with Page(*LAPTOP, WATCH + HELPERS) as page:
        page.run("openSheet(4); press('Restart'); press('Pause'); waitFrames(3)")
        before, fonts = page.run("picture()"), []
        for apart in [88, 175]:
            words = {word["text"]: word for word in page.run("words()")}
            assert abs(words["3"]["box"][0] - words["1"]["box"][0] - apart) <= 2, words
            assert ("16" in words) == ("YOUR SEAT" in words) == (apart == 88), words
            fonts.append([words[text]["font"] for text in ["1", "PUDDLE", "YOU", "100 cm"]])
            page.run("key('c'); waitFrames(3)")
        assert fonts[0] == fonts[1], fonts
        assert page.run("picture()") == before, "the plan isn't as it was"


def a_still_mouse_aims_as_far_after_a_step():
    with Page(*LAPTOP, WATCH + HELPERS) as page:
        page.run("openSheet(4); press('Restart'); key('c'); waitFrames(2)")
        page.run("pointAt(-46); key(' '); waitFrames(8)")
        assert page.run("aim()") == 100
        assert page.run("key(' ', 'keyup'); waitFrames(4).then(aim)") == 100
        assert page.run("$('#to-go').textContent") == "15.1 m"


def a_finger_and_an_arrow_aim_this_far(is_closer, by_finger):
    with Page(*PHONE, WATCH + HELPERS) as page:
        page.call("Emulation.setTouchEmulationEnabled", enabled=True)
        page.run(f"openSheet(4); press('Restart'); {int(is_closer)} && key('c'); waitFrames(2)")
        assert page.run("key('ArrowUp'); waitFrames(2).then(aim)") == 110
        page.run("key('ArrowDown')")
        for kind, y in [("touchStart", 400), ("touchMove", 390)]:
            page.call("Input.dispatchTouchEvent", type=kind, touchPoints=[{"x": 60, "y": y}])
        stride = page.run("waitFrames(8).then(aim)")
        assert abs(stride - by_finger) <= 1, stride


def a_foot_lands_on_the_footprint_that_was_last_painted():
    with Page(*LAPTOP, WATCH + HELPERS) as page:
        for change in ["key('c')", "pointAt(200)", "key('ArrowRight')", "key('c'); pointAt(-90)"]:
            page.run("openSheet(4); press('Restart')")
            page.run("$('.closer').ariaPressed === 'true' || key('c'); waitFrames(2)")
            assert page.run("pointAt(-92); key(' '); waitFrames(8).then(aim)") == 50
            page.run(f"{change}; key(' ', 'keyup'); waitFrames(2)")
            assert page.run("$('#to-go').textContent") == "15.6 m", change


def checks():
    yield the_plan_doubles_and_its_lettering_does_not,
    yield a_still_mouse_aims_as_far_after_a_step,
    yield a_finger_and_an_arrow_aim_this_far, True, 124
    yield a_finger_and_an_arrow_aim_this_far, False, 149
    yield a_foot_lands_on_the_footprint_that_was_last_painted,


with ThreadPoolExecutor(2) as pool:
    for running in [pool.submit(*check) for check in checks()]:
        running.result()
