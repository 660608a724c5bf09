#!/usr/bin/env python3
"""Checks on the built site that each warning's caption plainly belongs to its own dial."""
import sys
from math import dist

sys.dont_write_bytecode = True
from support.page import LAPTOP, PHONE, Page
from support.runner import run
from support.words import WATCH

HELPERS = """
before('clearRect', pen => pen.canvas.lines = [])
before('beginPath', pen => pen.corners = [])
before('lineTo', (pen, x, y) => pen.corners.push(box(pen, x, y, x, y).slice(0, 2)))
before('stroke', pen => {
  if (pen.strokeStyle === '#ffa840' && pen.corners.length === 2) pen.canvas.lines.push(pen.corners)
})

window.warnings = () => ({ captions: words().filter(word => word.dials), lines: $('#figures').lines })
"""


# Returns the captions and the orange lines of each frame.
def warnings(page, sheet, opener, is_closer, ms):
    return page.watch(f"openSheet({sheet}); setCloser({int(is_closer)}); press('{opener}')", ms, "warnings")


def middle(box):
    return (box[0] + box[2]) / 2, (box[1] + box[3]) / 2


def gap(point, box):
    return dist(point, (min(max(point[0], box[0]), box[2]), min(max(point[1], box[1]), box[3])))


def radius(dial):
    return (dial[2] - dial[0]) / 2


# A source at the edge may show part of its own dial too, but its stand-in comes last.
def dial_of(caption):
    return caption["dials"][-1]


def is_beside(caption, frame):
    def distance(dial):
        return gap(middle(dial), caption["box"]) - radius(dial)

    others = [dial_of(other) for other in frame["captions"] if other is not caption]
    own = distance(dial_of(caption))
    return own <= 20 and all(own < distance(other) for other in others)


def is_joined(caption, frame):
    dial = dial_of(caption)
    return any(
        dist(start, middle(dial)) <= radius(dial) + 1 and gap(end, caption["box"]) <= 1
        for line in frame["lines"]
        for start, end in [line, line[::-1]]
    )


def check_each_caption(frame, where):
    for caption in frame["captions"]:
        assert is_beside(caption, frame) or is_joined(caption, frame), f"{caption['text']} is astray {where}"


def the_cough_and_the_baby_are_told_apart():
    with Page(*PHONE, WATCH + HELPERS) as page:
        frame = warnings(page, 4, "Show me", True, 8000)[-1]
    dials = {caption["text"]: middle(dial_of(caption)) for caption in frame["captions"]}
    assert dials["a tickle in the throat"][0] < 195 < dials["a lip trembles"][0], dials
    check_each_caption(frame, "on sheet 4")


def the_groom_has_his_caption():
    with Page(*PHONE, WATCH + HELPERS) as page:
        frame = warnings(page, 6, "Restart", True, 46_000)[-1]
    assert [caption["text"] for caption in frame["captions"]] == ["the groom skipped lunch"]
    check_each_caption(frame, "on sheet 6")


# By this time, each source has given a warning, but for the groom and the baby on sheet 6.
WARNED_BY = {1: 9000, 2: 8500, 3: 7500, 4: 10_500, 5: 12_500, 6: 13_500}


def no_caption_is_ever_astray(size, is_closer):
    with Page(*size, WATCH + HELPERS) as page:
        for sheet, ms in WARNED_BY.items():
            seen = warnings(page, sheet, "Show me", is_closer, ms)
            assert sum(len(frame["captions"]) for frame in seen) >= 40
            for count, frame in enumerate(seen, 1):
                check_each_caption(frame, f"on sheet {sheet} at {count / 10} s, with {size=} and {is_closer=}")


def checks():
    yield the_cough_and_the_baby_are_told_apart,
    yield the_groom_has_his_caption,
    for size in [LAPTOP, PHONE]:
        for is_closer in [False, True]:
            yield no_caption_is_ever_astray, size, is_closer


run(checks())
