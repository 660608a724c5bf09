#!/usr/bin/env python3
"""Checks on the built site that the whole drawing comes back after the GPU process crashes."""
import sys

sys.dont_write_bytecode = True
from support.page import LAPTOP, PHONE, Page
from support.runner import run

# Without these, a headless Chromium keeps its canvases out of the GPU process.
FLAGS = [
    "--enable-gpu", "--use-gl=angle", "--use-angle=swiftshader", "--enable-unsafe-swiftshader",
    "--ignore-gpu-blocklist", "--enable-gpu-rasterization",
]

HELPERS = """
window.pauseAfterAStep = async () => {
  restartOn(4)
  await step(700)
  await runFor(2300)
  press('Pause')
}
window.restored = 0
addEventListener('contextrestored', () => restored++, true)
window.difference = async (...pngs) => {
  const [one, other] = await Promise.all(pngs.map(png => pixelsOfScreenshot(png)))
  return one.reduce((most, level, at) => Math.max(most, Math.abs(level - other[at])), 0)
}
"""


def picture_and_words(page):
    return page.screenshot("$('#stage')"), page.run("document.body.innerText")


# Chromium paints a long drawing in batches, and where one ends can shade a thin line by up to 14
# levels of 255. A missing wall is out by about 200.
def looks_like(page, picture, words):
    now = picture_and_words(page)
    return now[1] == words and page.run(f"difference('{now[0]}', '{picture}')") <= 24


def reset_the_graphics(page):
    page.run("restored = 0")
    page.call("Browser.crashGpuProcess")
    page.run("until(() => restored === all('canvas').length)")


def a_paused_walk_comes_back_as_it_was(is_closer):
    with Page(*LAPTOP, HELPERS, FLAGS) as page:
        page.run(f"setCloser({int(is_closer)}); pauseAfterAStep()")
        picture, words = picture_and_words(page)
        assert "Paused" in words and "15.1 m" in words and words.count("Row 1:") == 1, words
        reset_the_graphics(page)
        assert looks_like(page, picture, words), f"it isn't as it was, with {is_closer=}"


# `scene` makes the same still picture every time. One that's set while the canvases are lost
# is painted on nothing.
def a_reset_leaves_no_trace(scene, size, is_closer):
    with Page(*size, HELPERS, FLAGS) as page:
        page.run(f"setCloser({int(is_closer)}); {scene}")
        expected = picture_and_words(page)
        reset_the_graphics(page)
        assert looks_like(page, *expected), f"a reset changed {scene}"

        page.run(f"openSheet(1); $('#plan').oncontextlost = () => {{ {scene} }}; waitFrames(3)")
        reset_the_graphics(page)
        assert looks_like(page, *expected), f"a reset lost {scene}"


def checks():
    yield a_reset_leaves_no_trace, "openSheet(6); press('Pause')", (800, 600), False
    yield a_reset_leaves_no_trace, "restartOn(5); press('Pause')", PHONE, False
    yield a_reset_leaves_no_trace, "openSheet(3); press('Show me'); press('Pause')", PHONE, True
    for is_closer in [False, True]:
        yield a_paused_walk_comes_back_as_it_was, is_closer


run(checks())
