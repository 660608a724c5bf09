#!/usr/bin/env python3
"""Checks on the built site that no click and no tip keeps the keys from the foot."""
import sys

sys.dont_write_bytecode = True
from support.page import LAPTOP, Page
from support.runner import run

HELPERS = """
window.isUnderWay = () => !$('.invitation, .going-over, .stamp-card')

// One place on each thing that a pointer can get at, whatever the page has on it.
window.places = () => {
  const found = new Map()
  for (let y = 2; y < innerHeight; y += 6) {
    for (let x = 2; x < innerWidth; x += 6) {
      const element = document.elementFromPoint(x, y)
      if (!element.closest('svg, button > *') && !found.has(element)) {
        found.set(element, [element.outerHTML.slice(0, 70), { x, y }])
      }
    }
  }
  return [...found.values()].filter(([name]) => !name.startsWith('<canvas'))
}
"""


# Returns how many centimeters it gained.
def stride(page, hold=900, meanwhile=lambda: None):
    before = page.run("toGo()")
    page.key_down(" ")
    page.run(f"runFor({hold})")
    meanwhile()
    page.key_up(" ")
    return before - page.run("waitFrames(1).then(toGo)")


def begin(page):
    page.run("restartOn(4)")
    assert stride(page, hold=400) == 100


def the_keys_work_the_foot(page, where):
    if page.run("$('.banner')?.textContent.startsWith('Paused')"):
        page.type(" ")
    page.type("ArrowLeft")
    assert stride(page) == 90, f"an arrow or Space did nothing after {where}"


def any_click_leaves_the_keys_with_the_foot(how):
    with Page(800, 600, HELPERS) as page:
        if how == "finger":
            page.add_touch_screen()
        begin(page)
        page.run("until(() => $('.notes li'))")
        tried = 0
        for name, place in page.run("places()"):
            begin(page)
            if how == "finger":
                page.tap(place)
            else:
                page.click(place, button=how)
            if page.run("waitFrames(1).then(() => !!$('dialog'))"):
                page.click({"x": 2, "y": 2})
                page.run("waitFrames(1)")
            if page.run("isUnderWay()"):
                the_keys_work_the_foot(page, f"a {how} click on {name}")
                tried += 1
        assert tried > 20, tried


def escape_works_under_any_tip():
    with Page(*LAPTOP, HELPERS) as page:
        for place in page.run("all('[data-tip]').map(middleOf)"):
            page.run("restartOn(4)")

            def escape_under_the_tip():
                page.mouse("mouseMoved", place)
                page.run("until(() => $('[role=tooltip]')?.checkVisibility())")
                page.type("Escape")

            assert stride(page, meanwhile=escape_under_the_tip) == 0, f"a step was taken under the tip at {place}"


# A finger holds a foot up without taking the focus.
def escape_works_wherever_the_focus_is():
    with Page(*LAPTOP, HELPERS) as page:
        page.add_touch_screen()
        page.run("restartOn(4); waitFrames(1)")
        for _ in range(10):
            page.type("Tab")
            page.touch("touchStart", {"x": 400, "y": 300})
            page.run("runFor(600)")
            page.type("Escape")
            page.touch("touchMove", {"x": 420, "y": 300})
            page.touch("touchEnd")
            assert page.run("waitFrames(1).then(toGo)") == 1610, page.run("document.activeElement.outerHTML")


def turn_the_wheel(page, bar):
    page.mouse("mouseWheel", bar, deltaX=0, deltaY=-40)


def drag_the_bar(page, bar):
    page.mouse("mouseMoved", bar)
    for kind, up in [("mousePressed", 0), ("mouseMoved", 20), ("mouseMoved", 40), ("mouseReleased", 40)]:
        wait_for_the_screen(page)
        page.mouse(kind, bar | {"y": bar["y"] - up}, button="left", clickCount=1)


def tab_there_and_press_up(page, _):
    for _ in range(3):
        page.type("Tab")
    page.type("ArrowUp")


# Chromium scrolls on another thread, which only knows of what has been put on the screen.
def wait_for_the_screen(page):
    page.run("waitFrames(1)")
    page.screenshot()


def the_notes_still_scroll(scroll):
    with Page(800, 600, HELPERS) as page:
        begin(page)
        page.run("until(() => $('.notes li')).then(() => $('.notes ol').style.height = '200px')")
        wait_for_the_screen(page)
        box = page.run("$('.notes').getBoundingClientRect().toJSON()")
        assert page.run("$('.notes').scrollTop") == 0
        scroll(page, {"x": box["right"] - 7, "y": box["bottom"] - 30})
        page.run("until(() => $('.notes').scrollTop < 0)")
        if scroll is not tab_there_and_press_up:
            the_keys_work_the_foot(page, scroll.__name__)


def checks():
    for how in ["left", "middle", "right", "finger"]:
        yield any_click_leaves_the_keys_with_the_foot, how
    yield escape_works_under_any_tip,
    yield escape_works_wherever_the_focus_is,
    for scroll in [turn_the_wheel, drag_the_bar, tab_there_and_press_up]:
        yield the_notes_still_scroll, scroll


run(checks(), at_once=3)
