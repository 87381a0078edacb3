#!/usr/bin/env python3
"""Picks Undo from the browser's own menu, and checks that it does what the page's button does."""
import sys

sys.dont_write_bytecode = True

from chromium import open_tab, serve_site

NAMES = "[...document.querySelectorAll('.slip h3')].map(it => it.textContent)"

with serve_site() as site, open_tab(*site) as tab:
    sample = tab.evaluate(NAMES)
    tab.rename(2, "Greta")
    renamed = tab.evaluate(NAMES)
    tab.click("Add a patroller")
    tab.wait_until(f"{NAMES}.length == 7")

    for expected in [renamed, sample]:
        tab.call("Input.dispatchKeyEvent", type="rawKeyDown", commands=["undo"])
        tab.settle()
        assert tab.evaluate(NAMES) == expected, tab.evaluate(NAMES)
