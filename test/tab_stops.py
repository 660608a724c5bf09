#!/usr/bin/env python3
"""Checks on the built site that wherever the Tab key stops, the screen shows it."""
import sys

sys.dont_write_bytecode = True
from support.page import Page
from support.runner import run


def every_stop_of_the_tab_key_is_marked(opener):
    with Page(800, 600) as page:
        page.run(opener)
        page.run("press('Pause'); window.stops = []")
        while True:
            page.type("Tab")
            if page.run("stops.includes(document.activeElement)"):
                break
            if page.run("stops.unshift(document.activeElement); stops[0] !== document.body"):
                focused = page.screenshot("stops[0]", 4)
                name = page.run("stops[0].blur(); stops[0].id || stops[0].textContent")
                assert page.screenshot("stops[0]", 4) != focused, f"{name} has no focus mark"
        assert page.run("stops.includes($('#stage'))")


def checks():
    for opener in ["openSheet(1)", "press('Restart')", "goOverAStep()"]:
        yield every_stop_of_the_tab_key_is_marked, opener


run(checks())
