#!/usr/bin/env python3
"""Checks what the plan's lettering says and that it can be read, by watching where the built site puts each word."""
import sys
from itertools import combinations

sys.dont_write_bytecode = True
from support.page import LAPTOP, PHONE, Page
from support.runner import run
from support.words import IN_PASSING, WATCH, collide


# Plays for `ms`, with a full stride landing at each of `strides`. Returns the words of each frame.
def play(page, sheet, strides, ms):
    start = f"restartOn({sheet}); aimFromTheStart(150); keyDown(' ')"
    look = f"now => {{ if ({strides}.includes(now)) keyUp(' '); keyDown(' '); return words() }}"
    seen = page.watch(start, ms, look)
    return [[it for it in words if not IN_PASSING.fullmatch(it["text"])] for words in seen]


def these_can_be_read(size, cases):
    with Page(*size, WATCH) as page:
        for sheet, strides, ms, texts in cases:
            words = play(page, sheet, strides, ms)[-1]
            for text in texts:
                word = [it for it in words if it["text"] == text][-1]
                others = [it["text"] for it in words if collide(it, word)]
                assert not others, f"{text} collides with {others} on sheet {sheet}"


# How many sources each sheet has, and a time by which they've all sounded.
SOURCES = {1: (2, 9000), 2: (3, 8500), 3: (4, 7500), 4: (4, 10_500), 5: (4, 12_500), 6: (6, 64_500)}


def no_two_words_collide(size):
    with Page(*size, WATCH) as page:
        for sheet, (sources, ms) in SOURCES.items():
            standing = play(page, sheet, [], ms)
            texts = {it["text"] for words in standing for it in words}
            captions = texts - {it["text"] for it in standing[0]}
            assert len(captions) == 2 * sources, f"sheet {sheet} only has the captions {captions}"

            stamping = play(page, sheet, list(range(700, 11_000, 1100)), 11_000)
            assert [it["text"] for it in stamping[-1]].count("2") == 2, f"sheet {sheet} has no second tag"

            pairs = (pair for words in standing + stamping for pair in combinations(words, 2))
            collisions = {(a["text"], b["text"]) for a, b in pairs if collide(a, b)}
            assert not collisions, f"on sheet {sheet}, these collide: {sorted(collisions)}"


def lettered_after(page, ms):
    return page.run(f"runFor({ms}).then(() => $('#figures').words.map(word => word.text))")


def the_shoe_has_a_word_for_each_stride():
    noises = {50: "eep", 60: "squik", 90: "squik", 100: "squeeak", 130: "squeeak", 140: "SKWEEERK"}
    with Page(*LAPTOP, WATCH + "stopTheClock()") as page:
        for stride, noise in noises.items():
            page.run(f"restartOn(1); aimFromTheStart({stride}); step(700)")
            assert [it for it in lettered_after(page, 300) if it in noises.values()] == [noise], stride
            assert [it for it in lettered_after(page, 500) if it in noises.values()] == [], stride


def a_remark_leaves_the_plan_and_its_tag_stays():
    remark = "Shoes not to specification."
    with Page(*LAPTOP, WATCH + "stopTheClock()") as page:
        page.run("restartOn(1); aimFromTheStart(150); step(700)")
        assert remark in lettered_after(page, 5800)
        later = lettered_after(page, 100)
        assert remark not in later and "1" in later, later
        assert page.run("$('.notes em').textContent") == remark


def an_aim_behind_you_stops_at_the_end_of_the_aisle():
    with Page(*LAPTOP, WATCH) as page:
        assert page.run("restartOn(1); aimFromTheStart(-150); runFor(100).then(aim)") == 90


def checks():
    yield the_shoe_has_a_word_for_each_stride,
    yield a_remark_leaves_the_plan_and_its_tag_stays,
    yield an_aim_behind_you_stops_at_the_end_of_the_aisle,
    for size in [LAPTOP, PHONE]:
        yield no_two_words_collide, size
        yield these_can_be_read, size, [(5, [], 7500, ["HESTER", "ah… ah…"]), (3, [700, 1800], 4000, ["1", "2"])]

    # A turned plan doesn't name its tower.
    yield these_can_be_read, LAPTOP, [(1, [], 9000, ["TOWER", "DONG"]), (2, [], 3000, ["TOWER", "DONG"])]


run(checks())
