#!/usr/bin/env python3
"""Checks on the built site what a page test can't see."""
import sys

sys.dont_write_bytecode = True
from support.page import LAPTOP, PHONE, Page
from support.runner import run

HELPERS = """
window.hasRings = () => pixelsOf([$('#rings')]).some(level => level > 0)

// Compares a screenshot with the three canvases, wherever they add up to an opaque color.
window.compare = async png => {
  const { x, y } = $('#stage').getBoundingClientRect(), { width, height } = $('#plan')
  const seen = await pixelsOfScreenshot(png, { x: Math.round(x), y: Math.round(y), width, height })
  const painted = pixelsOf([$('#plan'), $('#rings'), $('#figures')])
  let opaque = 0, wrong = 0
  for (let i = 0; i < painted.length; i += 4) {
    if (painted[i + 3] < 255) continue
    opaque++

    // Each of the two blends may be rounded either way.
    if ([i, i + 1, i + 2].some(at => Math.abs(seen[at] - painted[at]) > 2)) wrong++
  }
  return { opaque, wrong }
}
"""


def the_screen_shows_what_the_canvases_hold(width, height):
    with Page(width, height, HELPERS) as page:
        page.run("restartOn(6); waitFrames(2)")
        for moment in ["hasRings()", "$('.hushed') && hasRings()"]:
            page.run(f"until(() => {moment}).then(() => runFor(2000)).then(() => press('Pause'))")
            found = page.run(f"compare('{page.screenshot()}')")
            assert found["opaque"] > 50_000 and found["wrong"] == 0, (width, moment, found)
            page.run("press('Pause')")


COUNT_TONES = """
window.tones = 0
const start = OscillatorNode.prototype.start
OscillatorNode.prototype.start = function (when) {
  if (this.context.state === 'running') tones++
  start.call(this, when)
}
"""


def press_by(hand, page, selector):
    if hand == "finger":
        page.add_touch_screen()
        page.tap(page.middle_of(selector), hold=200)
    elif hand == "mouse":
        page.click(page.middle_of(selector))
    else:
        page.run(f"$('{selector}').focus()")
        page.type(" ")


def the_first_walk_can_be_heard(hand, selector):
    with Page(*PHONE, COUNT_TONES) as page:
        press_by(hand, page, selector)
        page.run("until(() => tones > 0 || $('.stamp'))")
        assert page.run("tones") > 0, f"there was no sound after a press by {hand} on {selector}"


# A pause stops the clock at the moment by which a step would have been judged. So if the canvases
# were showing that moment, pausing doesn't change them.
IS_UP_TO_DATE = """
window.isUpToDate = async () => {
  await waitFrames(3)
  await until(hasRings)
  const before = painting('#rings', '#figures')
  press('Pause')
  await waitFrames(3)
  return painting('#rings', '#figures') === before
}
"""

HISTORIES = {
    "slipping in": "",
    "a demonstration": "press('Show me'); await waitFrames(3); press('Restart')",
    "a change of sheet": "openSheet(4); await waitFrames(3); press('Restart')",
    "a stamp": "await until(() => $('.stamp')); $('.stamp-card button').click()",
    "a pause": "press('Pause'); await waitFrames(3); press('Pause')",
}


def a_step_is_judged_by_the_moment_that_is_shown(history):
    with Page(*PHONE, HELPERS + IS_UP_TO_DATE) as page:
        page.run("press('Restart'); waitFrames(3)")
        page.run(f"(async () => {{ {HISTORIES[history]} }})()")
        assert page.run("isUpToDate()"), f"the picture is behind the clock after {history}"


# Windows opens a context menu as the button comes up, and other systems as it goes down.
def a_right_click_puts_the_foot_back(menu_on_up, first_up, last_up):
    with Page(800, 600, flags=[f"--blink-settings=showContextMenuOnMouseUp={menu_on_up}"]) as page:
        page.click(page.middle_of("#stage"))
        place, held = page.middle_of("#stage"), 0
        for button in ["left", "right", first_up, last_up]:
            bit = 1 if button == "left" else 2
            held ^= bit
            kind = "mousePressed" if held & bit else "mouseReleased"
            page.mouse(kind, place, button=button, buttons=held)
            page.run("runFor(400)")
        assert page.run("toGo()") == 1140, f"a step was taken, with {menu_on_up=} and {first_up=}"


def the_plan_is_marked_while_it_has_the_focus(width, height):
    with Page(width, height, HELPERS) as page:
        page.run("restartOn(6); runFor(1000).then(() => press('Pause'))")
        page.run("waitFrames(2).then(() => $('.toolbar > :last-child').focus())")
        unmarked = page.screenshot("$('#stage')")
        page.type("Tab")
        assert page.run("document.activeElement.id") == "stage", "Tab stops short of the plan"
        assert page.screenshot("$('#stage')") != unmarked, "the plan has no focus mark"

        png = page.screenshot()
        assert page.run(f"compare('{png}')")["wrong"] == 0, "the mark hides some of the drawing"
        page.type("Tab")
        assert page.screenshot("$('#stage')") == unmarked, "the mark outlasts the focus"


def only_the_keyboard_brings_the_mark(hand, selector):
    with Page(*PHONE) as page:
        press_by(hand, page, selector)
        page.run("waitFrames(2)")
        is_marked = page.run("getComputedStyle($('#stage'), '::before').content !== 'none'")
        assert is_marked == (hand == "key"), f"{is_marked=} after a press by {hand} on {selector}"


def the_clock_turns_red_with_ten_seconds_left():
    read = "waitFrames(1).then(() => [$('#clock').textContent, getComputedStyle($('#clock')).color])"
    with Page(*LAPTOP, "stopTheClock()") as page:
        page.run("restartOn(1); runFor(49_900)")
        assert page.run(read) == ["11 s", "rgb(255, 255, 255)"], page.run(read)
        page.run("runFor(100)")
        assert page.run(read) == ["10 s", "rgb(255, 138, 122)"], page.run(read)


def checks():
    yield the_clock_turns_red_with_ten_seconds_left,
    yield the_screen_shows_what_the_canvases_hold, *LAPTOP
    yield the_screen_shows_what_the_canvases_hold, *PHONE
    for history in HISTORIES:
        yield a_step_is_judged_by_the_moment_that_is_shown, history
    for hand in ["finger", "mouse", "key"]:
        for selector in ["#stage", ".invitation button"]:
            yield the_first_walk_can_be_heard, hand, selector
            yield only_the_keyboard_brings_the_mark, hand, selector
    for menu_on_up in ["false", "true"]:
        yield a_right_click_puts_the_foot_back, menu_on_up, "right", "left"
        yield a_right_click_puts_the_foot_back, menu_on_up, "left", "right"
    for size in [LAPTOP, PHONE, (480, 320)]:
        yield the_plan_is_marked_while_it_has_the_focus, *size


run(checks())
