#!/usr/bin/env python3
"""Checks that the plan's lettering can be read, by watching where the built site puts each word."""
import json
import sys
from itertools import combinations

sys.dont_write_bytecode = True
from support.chromium import Page
from support.runner import run
from support.words import IN_PASSING, WATCH, collide

PLAY = """
const key = (kind, key) => $('#stage').dispatchEvent(new KeyboardEvent(kind, { key, bubbles: true }))

// Plays for `frames` tenths of a second, with a full stride landing at each of `strides`. Returns
// the words of each frame.
window.play = async (sheet, strides, frames) => {
  document.querySelectorAll('[role=tab]')[sheet - 1].click()
  $('button[aria-label=Restart]').click()
  for (let i = 0; i < 5; i++) key('keydown', innerWidth > innerHeight ? 'ArrowRight' : 'ArrowUp')
  const seen = []
  for (let frame = 1; frame <= frames; frame++) {
    key('keydown', ' ')
    await new Promise(requestAnimationFrame)
    if (strides.includes(frame)) key('keyup', ' ')
    seen.push([...$('#plan').words, ...$('#figures').words])
  }
  return JSON.stringify(seen)
}
"""

LAPTOP, PHONE = (1280, 800), (390, 800)


def play(page, sheet, strides, frames):
    seen = json.loads(page.run(f"play({sheet}, {strides}, {frames})"))
    return [[it for it in words if not IN_PASSING.fullmatch(it["text"])] for words in seen]


def these_can_be_read(size, cases):
    with Page(*size, WATCH + PLAY) as page:
        for sheet, strides, frames, texts in cases:
            words = play(page, sheet, strides, frames)[-1]
            for text in texts:
                word = [it for it in words if it["text"] == text][-1]
                others = [it["text"] for it in words if collide(it, word)]
                assert not others, f"{text} collides with {others} on sheet {sheet}"


# How many sources each sheet has, and a frame by which they've all sounded.
SOURCES = {1: (2, 90), 2: (3, 85), 3: (4, 75), 4: (4, 105), 5: (4, 125), 6: (6, 645)}


def no_two_words_collide(size):
    with Page(*size, WATCH + PLAY) as page:
        for sheet, (sources, frames) in SOURCES.items():
            standing = play(page, sheet, [], frames)
            texts = {it["text"] for words in standing for it in words}
            captions = texts - {it["text"] for it in standing[0]}
            assert len(captions) == 2 * sources, f"sheet {sheet} only has the captions {captions}"

            stamping = play(page, sheet, list(range(7, 110, 11)), 110)
            assert [it["text"] for it in stamping[-1]].count("2") == 2, f"sheet {sheet} has no second tag"

            pairs = (pair for words in standing + stamping for pair in combinations(words, 2))
            collisions = {(a["text"], b["text"]) for a, b in pairs if collide(a, b)}
            assert not collisions, f"on sheet {sheet}, these collide: {sorted(collisions)}"


def checks():
    for size in [LAPTOP, PHONE]:
        yield no_two_words_collide, size
        yield these_can_be_read, size, [(5, [], 75, ["HESTER", "ah… ah…"]), (3, [7, 18], 40, ["1", "2"])]

    # A turned plan doesn't name its tower.
    yield these_can_be_read, LAPTOP, [(1, [], 90, ["TOWER", "DONG"]), (2, [], 30, ["TOWER", "DONG"])]


run(checks())
