#!/usr/bin/env python3
"""Checks on the built site that the whole drawing comes back after the GPU process crashes."""
import sys
from concurrent.futures import ThreadPoolExecutor

sys.dont_write_bytecode = True
from support.chromium import Page

# Without these, a headless Chromium keeps its canvases out of the GPU process.
FLAGS = [
    "--enable-gpu", "--use-gl=angle", "--use-angle=swiftshader", "--enable-unsafe-swiftshader",
    "--ignore-gpu-blocklist", "--enable-gpu-rasterization",
]

HELPERS = """
window.press = label => $(`button[aria-label="${label}"]`).click()
window.key = (key, kind = 'keydown') =>
  $('#stage').dispatchEvent(new KeyboardEvent(kind, { key, bubbles: true }))
window.runFor = async count => { while (count--) await new Promise(requestAnimationFrame) }
window.pauseAfterAStep = async () => {
  document.querySelectorAll('[role=tab]')[3].click()
  press('Restart')
  key(' ')
  await runFor(7)
  key(' ', 'keyup')
  await runFor(23)
  press('Pause')
}
window.restored = 0
addEventListener('contextrestored', () => restored++, true)
"""


def picture_and_words(page):
    page.run("waitFrames(3)")
    return page.call("Page.captureScreenshot")["data"], page.run("document.body.innerText")


def reset_the_graphics(page):
    page.run("restored = 0")
    page.call("Browser.crashGpuProcess")
    page.run("until(() => restored === document.querySelectorAll('canvas').length)")


def a_paused_walk_comes_back_as_it_was(is_closer):
    with Page(1280, 800, HELPERS, FLAGS) as page:
        page.run(f"{int(is_closer)} && key('c'); pauseAfterAStep()")
        picture, words = picture_and_words(page)
        assert "Paused" in words and "15.1 m" in words and words.count("Row 1:") == 1, words
        reset_the_graphics(page)
        after = picture_and_words(page)
        assert after == (picture, words), f"it isn't as it was, with {is_closer=}"


def checks():
    for is_closer in [False, True]:
        yield a_paused_walk_comes_back_as_it_was, is_closer


with ThreadPoolExecutor(2) as pool:
    for running in [pool.submit(*check) for check in checks()]:
        running.result()
