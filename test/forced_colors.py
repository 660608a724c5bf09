#!/usr/bin/env python3
"""Checks screenshots of the built site in a light and a dark high-contrast theme."""
import sys

sys.dont_write_bytecode = True
from support.page import LAPTOP, PHONE, Page
from support.runner import run

HELPERS = """
// The clock keeps still between runs, so that a leg can be seen in mid-stretch.
stopTheClock()
window.holdAFullStride = () => {
  press('Restart')
  aimFromTheStart(150)
  keyDown(' ')
}

// Gives a screenshot's brightness at each pixel, as contrast is worked out from it.
window.brightnessOf = async png => {
  const data = await pixelsOfScreenshot(png)
  const linear = at => ((data[at] / 255 + 0.055) / 1.055) ** 2.4
  return (x, y) => {
    const at = 4 * (Math.floor(y) * innerWidth + Math.floor(x))
    return 0.05 + 0.2126 * linear(at) + 0.7152 * linear(at + 1) + 0.0722 * linear(at + 2)
  }
}
window.contrast = (a, b) => Math.max(a / b, b / a)

// The stretches of the chart that stand out from the paper, in ms from its left end.
window.blocks = () => {
  const { x, width, bottom } = $('.chart').getBoundingClientRect(), found = [[0, 0]]
  for (let along = 0; along < width; along++) {
    if (contrast(seen(x + along, bottom - 9), seen(1, 1)) < 4.5) found.push([along + 1, along + 1])
    found.at(-1)[1] = along + 1
  }
  return found.filter(([from, to]) => to - from > 4).map(ends => ends.map(it => it * 6000 / width))
}
window.marksOnTheScale = () => all('.cue').filter(cue => {
  const { x, bottom } = cue.getBoundingClientRect()
  return contrast(seen(x + 1, bottom - 3), seen(1, 1)) >= 4.5
}).length

// A control's ground is its commonest brightness, and its ink is whatever stands out most.
window.faceOf = control => {
  const { x, y, width, height } = control.getBoundingClientRect(), counts = new Map()
  for (let down = 7; down < height - 7; down++) {
    for (let along = 6; along < width - 6; along++) {
      const level = seen(x + along, y + down)
      counts.set(level, (counts.get(level) ?? 0) + 1)
    }
  }
  const ground = [...counts].sort((a, b) => b[1] - a[1])[0][0]
  return {
    name: control.ariaLabel ?? control.textContent,
    isOn: (control.ariaPressed ?? control.ariaSelected) === 'true',
    ink: Math.max(...[...counts.keys()].map(level => contrast(level, ground))),
    ground: contrast(ground, seen(1, 1)),
  }
}

// Every word and mark is in an element with no other in it, or else is a control's own.
window.marks = () => all(`${$('dialog') ? 'dialog' : 'main'} :not(:has(*), canvas, [aria-disabled=true])`)
window.strengthOf = mark => {
  const { left, top, right, bottom } = mark.getBoundingClientRect()
  let most = 1
  for (let y = Math.max(top - 1, 0); y < Math.min(bottom + 1, innerHeight); y++) {
    for (let x = Math.max(left - 1, 0); x < Math.min(right + 1, innerWidth); x++) {
      most = Math.max(most, contrast(seen(x, y), bare(x, y)))
    }
  }
  return [mark.outerHTML.slice(0, 80), most]
}
"""


def set_theme(page, theme):
    features = {"forced-colors": "active", "prefers-color-scheme": theme} if theme else {}
    page.call("Emulation.setEmulatedMedia", features=[{"name": k, "value": v} for k, v in features.items()])


def look(page, name="seen"):
    page.run(f"brightnessOf('{page.screenshot()}').then(found => {{ window.{name} = found }})")


def the_chart_has_a_block(page, start, end):
    look(page)
    blocks = page.run("blocks()")
    assert len(blocks) == 1 and abs(blocks[0][0] - start) < 30 and abs(blocks[0][1] - end) < 30, blocks


def the_chances_and_the_sounds_are_shown(theme):
    with Page(*LAPTOP, HELPERS) as page:
        set_theme(page, theme)
        page.run("runFor(100).then(holdAFullStride).then(() => runFor(1000))")
        the_chart_has_a_block(page, 2944 - 1000, 3792 - 1000)
        assert page.run("marksOnTheScale()") == 14 + 4

        # This chart runs from 3 s before the step, which is at 0.7 s.
        page.run("goOverAStep()")
        the_chart_has_a_block(page, 2944 + 2300, 3700 + 2300)


def each_control_can_be_read_and_shows_whether_it_is_on(theme):
    with Page(*LAPTOP, HELPERS) as page:
        set_theme(page, theme)
        page.run("press('Restart')")
        for change in ["", "openSheet(4); for (const tool of all('[aria-pressed]')) tool.click()"]:
            page.run(change)
            look(page)
            for face in page.run("all('header button, .closer').map(faceOf)"):
                assert face["ink"] >= 4.5 and (face["ground"] >= 3) == face["isOn"], (theme, face)


# How far each mark stands out from what's there without it.
def strengths(page, theme):
    set_theme(page, theme)
    look(page)
    page.run("for (const mark of marks()) mark.style.opacity = 0")
    look(page, "bare")
    page.run("for (const mark of marks()) mark.style.opacity = ''")
    return page.run("marks().map(strengthOf)")


SCENES = {
    "a rehearsal": "openSheet(6)",
    "a stride": "holdAFullStride(); keyDown('c')",
    "going over a walk": "goOverAStep()",
    "the Key": "press('Key')",
}


def no_mark_fades(scene, size):
    with Page(*size, HELPERS) as page:
        page.run("runFor(100)")
        page.run(SCENES[scene])
        usual = strengths(page, None)
        assert sum(strength >= 3 for _, strength in usual) > 20, usual
        for theme in ["light", "dark"]:
            for (name, before), (_, after) in zip(usual, strengths(page, theme), strict=True):
                assert after >= min(before, 3), f"{name} fades to {after:.1f} in {scene}, in the {theme} theme"


# The canvases keep their pale inks, which are lost on white.
def the_plan_has_its_own_floor():
    with Page(*LAPTOP, HELPERS) as page:
        page.run("restartOn(4)")
        pictures = set()
        for theme in ["light", "dark"]:
            set_theme(page, theme)
            pictures.add(page.screenshot("$('#stage')", margin=-1))
        assert len(pictures) == 1, "the theme shows through the plan"


def checks():
    yield the_plan_has_its_own_floor,
    for scene in SCENES:
        yield no_mark_fades, scene, LAPTOP
    yield no_mark_fades, "a stride", PHONE
    for theme in ["light", "dark"]:
        yield the_chances_and_the_sounds_are_shown, theme
        yield each_control_can_be_read_and_shows_whether_it_is_on, theme


run(checks())
