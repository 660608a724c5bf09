#!/usr/bin/env python3
"""Checks Closer on the built site, where words can be read and two events can share a frame."""
import sys
from itertools import combinations

sys.dont_write_bytecode = True
from support.page import LAPTOP, PHONE, Page
from support.runner import run
from support.words import IN_PASSING, WATCH, collide

HELPERS = """
window.pointAt = fromCenter => {
  const { x, y } = middleOf($('#stage'))
  const place = { clientX: x + fromCenter, clientY: y }
  $('#stage').dispatchEvent(new PointerEvent('pointermove', { ...place, bubbles: true }))
}
window.picture = () => painting('#plan', '#rings', '#figures')
window.lettering = () => {
  const { dials, width, height } = $('#figures')
  return { words: words(), fixed: $('#plan').words, dials, width, height }
}
"""


def the_plan_doubles_and_its_lettering_does_not():
    with Page(*LAPTOP, WATCH + HELPERS) as page:
        page.run("restartOn(4); press('Pause'); waitFrames(3)")
        before, fonts = page.run("picture()"), []
        for apart in [88, 175]:
            words = {word["text"]: word for word in page.run("words()")}
            assert abs(words["3"]["box"][0] - words["1"]["box"][0] - apart) <= 2, words
            assert ("16" in words) == ("YOUR SEAT" in words) == (apart == 88), words
            fonts.append([words[text]["font"] for text in ["1", "PUDDLE", "YOU", "100 cm"]])
            page.run("keyDown('c'); waitFrames(3)")
        assert fonts[0] == fonts[1], fonts
        assert page.run("picture()") == before, "the plan isn't as it was"


def a_still_mouse_aims_as_far_after_a_step():
    with Page(*LAPTOP, WATCH + HELPERS) as page:
        page.run("restartOn(4); keyDown('c'); waitFrames(2)")
        page.run("pointAt(-46); keyDown(' '); runFor(800)")
        assert page.run("aim()") == 100
        assert page.run("keyUp(' '); runFor(400).then(aim)") == 100
        assert page.run("toGo()") == 1510


def an_arrow_aims_as_far_as_ever():
    with Page(*PHONE, WATCH + HELPERS) as page:
        for change in ["", "keyDown('c')"]:
            page.run(f"restartOn(4); {change}; waitFrames(2)")
            assert page.run("keyDown('ArrowUp'); waitFrames(2).then(aim)") == 110


# Drags a finger `pixels` toward the altar, and lifts it. Returns the stride that was shown, if
# any, and how many centimeters nearer the seat it left you.
def drag(page, sheet, pixels, moves):
    page.run(f"restartOn({sheet}); waitFrames(2)")
    before, is_turned = page.run("toGo()"), page.size[0] < page.size[1]
    for move in range(moves + 1):
        along = pixels * move / moves
        place = {"x": 250, "y": 250 - along} if is_turned else {"x": 250 + along, "y": 250}
        page.touch("touchMove" if move else "touchStart", place)
    stride = page.run("runFor(800).then(aim)")
    page.touch("touchEnd")
    return stride, before - page.run("waitFrames(1).then(toGo)")


# The distance to go is shown in tenths of a meter.
def a_finger_aims_this_far(size, is_closer, strides):
    with Page(*size, WATCH + HELPERS) as page:
        page.add_touch_screen()
        page.run(f"setCloser({int(is_closer)})")
        for sheet, moves in [(4, 1), (6, 25)]:
            for pixels, expected in strides.items():
                stride, gained = drag(page, sheet, pixels, moves)
                assert stride == expected and abs(gained - (stride or 0)) < 10, (size, sheet, pixels, stride, gained)


def a_foot_lands_on_the_footprint_that_was_last_painted():
    with Page(*LAPTOP, WATCH + HELPERS) as page:
        for change in ["keyDown('c')", "pointAt(200)", "keyDown('ArrowRight')", "keyDown('c'); pointAt(-90)"]:
            page.run("restartOn(4)")
            page.run("setCloser(true); waitFrames(2)")
            assert page.run("pointAt(-92); keyDown(' '); runFor(800).then(aim)") == 50
            page.run(f"{change}; keyUp(' '); waitFrames(2)")
            assert page.run("toGo()") == 1560, change


def margin_round(box, frame):
    return min(box[0], box[1], frame["width"] - box[2], frame["height"] - box[3])


# A slip may touch the edge, but a dial's ink goes 2 pixels past its circle.
def warnings_in(frame):
    slips = [it for it in frame["words"] if "italic" in it["font"]]
    captions = sorted(it["text"] for it in slips if margin_round(it["box"], frame) > -1)
    return captions, sum(margin_round(dial, frame) >= 2 for dial in frame["dials"])


# In a glide, the plan's own words pass under any caption that keeps its place at the edge.
def no_two_words_collide(frames):
    at_rest = [frame for frame, after in zip(frames, frames[1:]) if frame["fixed"] == after["fixed"]]
    assert len(frames) / 2 < len(at_rest) < len(frames) - 1, "the view hardly rested, or never moved"
    for frame in at_rest:
        words = [it for it in frame["words"] if not IN_PASSING.fullmatch(it["text"])]
        collisions = [(a["text"], b["text"]) for a, b in combinations(words, 2) if collide(a, b)]
        assert not collisions, collisions


def every_frame_has_the_same_warnings(size, sheet, ms):
    with Page(*size, WATCH + HELPERS) as page:
        whole, closer = [
            page.watch(f"setCloser({is_closer}); openSheet({sheet}); press('Show me')", ms, "lettering")
            for is_closer in ["false", "true"]
        ]

    assert max(warnings_in(frame)[1] for frame in whole) >= 2, "no two warnings came together"
    for count, (far, near) in enumerate(zip(whole, closer)):
        assert warnings_in(near) == warnings_in(far), (size, sheet, count, warnings_in(near))
    if size in [LAPTOP, PHONE]:
        no_two_words_collide(closer)


def the_floor_does_not_hide_the_focus_mark():
    with Page(*LAPTOP, WATCH + HELPERS) as page:
        page.run("openSheet(6); press('Show me'); keyDown('c')")
        page.run("until(() => toGo() < 1200).then(() => press('Pause'))")
        page.run("waitFrames(4).then(() => $('.toolbar > :last-child').focus())")
        unmarked = page.screenshot("$('#stage')")
        page.type("Tab")
        assert page.screenshot("$('#stage')") != unmarked, "the plan has no focus mark"


def checks():
    yield every_frame_has_the_same_warnings, LAPTOP, 5, 13_000
    yield every_frame_has_the_same_warnings, PHONE, 6, 15_000
    yield every_frame_has_the_same_warnings, (320, 568), 4, 11_000
    yield every_frame_has_the_same_warnings, (740, 340), 3, 8000
    yield the_floor_does_not_hide_the_focus_mark,
    yield the_plan_doubles_and_its_lettering_does_not,
    yield a_still_mouse_aims_as_far_after_a_step,
    yield an_arrow_aims_as_far_as_ever,
    for size in [PHONE, LAPTOP]:
        yield a_finger_aims_this_far, size, False, {10: 110, -26: 74, -100: None}
        yield a_finger_aims_this_far, size, True, {10: 105, -26: 87, -200: None}
    yield a_foot_lands_on_the_footprint_that_was_last_painted,


run(checks())
