#!/usr/bin/env python3
"""Clicks and taps as a hand does, at one spot on the screen, in a window that has scroll bars."""
import json
import sys
import time

sys.dont_write_bytecode = True

from chromium import open_tab, serve_site
from page import activate, control, edit, open_sample, rename

CONTROLS = "[...document.querySelectorAll('.editor :is(button, input, .lap, .map)')]"
PLACES = f"{CONTROLS}.map(it => it.getBoundingClientRect()).map(it => [it.x, it.y])"

# Which of the controls would get a click on their middle.
WITHIN_REACH = f"""{CONTROLS}.map(it => {{
    const box = it.getBoundingClientRect()
    return it.contains(document.elementFromPoint(box.x + box.width / 2, box.y + box.height / 2))
}})"""


def start_over(tab, width, height):
    tab.resize(width, height)
    open_sample(tab)


def middle_of(tab, element):
    tab.evaluate(f"{element}.scrollIntoView({{ block: 'nearest' }})")
    tab.settle()
    box = tab.evaluate(f"{element}.getBoundingClientRect().toJSON()")
    return box["x"] + box["width"] / 2, box["y"] + box["height"] / 2


def mouse(tab, event, x, y):
    tab.call("Input.dispatchMouseEvent", type=event, x=x, y=y, button="left", clickCount=1)


def click(tab, x, y):
    mouse(tab, "mousePressed", x, y)
    time.sleep(0.1)
    mouse(tab, "mouseReleased", x, y)


def tap(tab, x, y):
    tab.call("Input.dispatchTouchEvent", type="touchStart", touchPoints=[{"x": x, "y": y}])
    time.sleep(0.1)
    tab.call("Input.dispatchTouchEvent", type="touchEnd", touchPoints=[])


def chain(number, lap="sweep"):
    return f"[...document.querySelectorAll('#chain-{lap}-{number} > li')].map(it => it.textContent)"


def has_chain(number, legs, lap="sweep"):
    return f"{chain(number, lap)}.join() == {json.dumps(','.join(legs))}"


def check_cleos_cross(tab):
    for width, name, below in [(1280, "Maria Fernandez", 6), (1152, None, 0)]:
        print(f"Cleo's × at {width}", flush=True)
        start_over(tab, width, 720)
        if name:
            rename(tab, 1, name)
        x, y = middle_of(tab, control("Remove The Gully from Cleo’s route"))
        click(tab, x, y + below)
        tab.wait_until(has_chain(3, ["Headwall", "Gap: Bowl Floor to Creek Bridge", "Home Run"]))
        assert tab.evaluate(chain(4)) == ["Cornice", "Ore Chute", "Prospector", "Home Run"]


def check_bashirs_controls(tab):
    outcomes = {
        "Remove Sundog from Bashir’s route":
            has_chain(2, ["Skyline", "Gap: The Saddle to Midway Hut", "Main Street"]),
        "Add an early lap for Bashir": has_chain(2, ["Tea Road", "Main Street"], lap="early"),
        "Bashir’s lift": f"{control('Bashir’s lift')}.ariaExpanded == 'true'",
    }
    for width, height, name, press in [
        (1200, 800, None, click),
        (1366, 768, "Christopher Anderson", click),
        (360, 740, "Christopher Anderson", click),
        (360, 740, "Christopher Anderson", tap),
    ]:
        for label, outcome in outcomes.items():
            print(f"{label} at {width}, by a {press.__name__}", flush=True)
            start_over(tab, width, height)
            if width != 360:
                edit(tab, "Add an early lap for Anouk")
            if name:
                rename(tab, 1, name)
            press(tab, *middle_of(tab, control(label)))
            tab.wait_until(outcome)


def check_press(tab, element):
    """A click is only sure of its control if nothing moves while the button is down."""
    x, y = middle_of(tab, element)
    before = tab.evaluate(PLACES)
    mouse(tab, "mousePressed", x, y)
    tab.settle()
    assert tab.evaluate(PLACES) == before, f"a press on {element} moves a control"

    # Letting go elsewhere leaves the plan as it is.
    mouse(tab, "mouseReleased", 0, 0)


def check_that_presses_move_nothing(tab):
    start_over(tab, 1280, 720)
    edit(tab, "Add an early lap for Anouk", "Add an early lap for Dmitri")
    edit(tab, "Remove Headwall from Cleo’s route")
    for number, name in enumerate(["W" * 30, "", "Christopher Anderson", "Al"], start=1):
        rename(tab, number, name)

    for width in range(320, 1800, 120):
        print(f"a press on each lap at {width}", flush=True)
        tab.resize(width, 720)
        for at in range(8):
            check_press(tab, f"document.querySelectorAll('.lap > :first-child')[{at}]")

    for step in ["Open or close runs", "Rehearse", "Edit routes"]:
        activate(tab, step)
        for width in [360, 1280]:
            print(f"a press on each control of “{step}” at {width}", flush=True)
            tab.resize(width, 720)
            for at in range(tab.evaluate(f"{CONTROLS}.length")):
                check_press(tab, f"{CONTROLS}[{at}]")


def check_that_tooltips_take_no_clicks(tab):
    for at in range(4):
        start_over(tab, 1280, 720)
        x, y = middle_of(tab, f"document.querySelectorAll('.lap [data-tip]')[{at}]")
        before = tab.evaluate(WITHIN_REACH)
        tab.call("Input.dispatchMouseEvent", type="mouseMoved", x=x, y=y)
        tab.wait_until("document.querySelector('[role=tooltip]')?.checkVisibility()")
        tab.settle()
        assert tab.evaluate(WITHIN_REACH) == before, f"row {at + 1}'s tooltip is in the way"


with serve_site() as site, open_tab(*site) as tab:
    check_cleos_cross(tab)
    check_bashirs_controls(tab)
    check_that_presses_move_nothing(tab)
    check_that_tooltips_take_no_clicks(tab)
