#!/usr/bin/env python3
"""Clicks and taps as a hand does, at one spot on the screen, in a window that has scroll bars."""
import json
import sys
import time

sys.dont_write_bytecode = True

from chromium import open_tab, serve_site


def labeled(label):
    return f"document.querySelector('[aria-label=\"{label}\"]')"


def start_over(tab, width, height, is_phone=False):
    tab.call("Emulation.setDeviceMetricsOverride",
             width=width, height=height, deviceScaleFactor=1, mobile=is_phone)
    tab.call("Storage.clearDataForOrigin", origin=tab.address.rstrip("/"), storageTypes="all")
    tab.load()


def middle_of(tab, element):
    tab.evaluate(f"{element}.scrollIntoView({{ block: 'nearest' }})")
    tab.settle()
    box = tab.evaluate(f"{element}.getBoundingClientRect().toJSON()")
    return box["x"] + box["width"] / 2, box["y"] + box["height"] / 2


def mouse(tab, event, x, y):
    tab.call("Input.dispatchMouseEvent", type=event, x=x, y=y, button="left", clickCount=1)


def click(tab, x, y):
    mouse(tab, "mousePressed", x, y)
    time.sleep(0.1)
    mouse(tab, "mouseReleased", x, y)


def tap(tab, x, y):
    tab.call("Input.dispatchTouchEvent", type="touchStart", touchPoints=[{"x": x, "y": y}])
    time.sleep(0.1)
    tab.call("Input.dispatchTouchEvent", type="touchEnd", touchPoints=[])


def chain(number, lap="sweep"):
    return f"[...document.querySelectorAll('#chain-{lap}-{number} > li')].map(it => it.textContent)"


def has_chain(number, legs, lap="sweep"):
    return f"{chain(number, lap)}.join() == {json.dumps(','.join(legs))}"


def check_cleos_cross(tab):
    for width, name, below in [(1280, "Maria Fernandez", 6), (1152, None, 0)]:
        print(f"Cleo's × at {width}", flush=True)
        start_over(tab, width, 720)
        if name:
            tab.rename(1, name)
        x, y = middle_of(tab, labeled("Remove The Gully from Cleo’s route"))
        click(tab, x, y + below)
        tab.wait_until(has_chain(3, ["Headwall", "Gap: Bowl Floor to Creek Bridge", "Home Run"]))
        assert tab.evaluate(chain(4)) == ["Cornice", "Ore Chute", "Prospector", "Home Run"]


def check_bashirs_controls(tab):
    outcomes = {
        "Remove Sundog from Bashir’s route":
            has_chain(2, ["Skyline", "Gap: The Saddle to Midway Hut", "Main Street"]),
        "Add an early lap for Bashir": has_chain(2, ["Tea Road", "Main Street"], lap="early"),
        "Bashir’s lift": f"{labeled('Bashir’s lift')}.ariaExpanded == 'true'",
    }
    for width, height, name, press in [
        (1200, 800, None, click),
        (1366, 768, "Christopher Anderson", click),
        (360, 740, "Christopher Anderson", click),
        (360, 740, "Christopher Anderson", tap),
    ]:
        for label, outcome in outcomes.items():
            print(f"{label} at {width}, by a {press.__name__}", flush=True)
            is_phone = width == 360
            start_over(tab, width, height, is_phone)
            if not is_phone:
                tab.click("Add an early lap for Anouk")
                tab.wait_until("document.querySelector('.lap.early') != null")
            if name:
                tab.rename(1, name)
            press(tab, *middle_of(tab, labeled(label)))
            tab.wait_until(outcome)


with serve_site() as site, open_tab(*site) as tab:
    check_cleos_cross(tab)
    check_bashirs_controls(tab)
