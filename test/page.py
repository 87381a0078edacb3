"""Works the sweep's page and reads it back, for the scripts beside this file."""
import json

FORM = "document.querySelector('.form').textContent"


def open_sample(tab):
    tab.clear_storage()
    tab.load()


def control(label):
    """Gives a script that finds the control with this label."""
    controls = "[...document.querySelectorAll('button, [aria-label]')]"
    return f"{controls}.find(it => (it.ariaLabel ?? it.innerText) == {json.dumps(label)})"


def activate(tab, *labels):
    """Works each control in turn, with no pointer. clicks.py has a real one."""
    event = "new MouseEvent('click', { bubbles: true })"
    for label in labels:
        tab.wait_until(f"{control(label)} != null")
        tab.evaluate(f"{control(label)}.dispatchEvent({event})")
        tab.settle()


def edit(tab, *labels):
    """Works each control in turn, and waits for it to change the form."""
    for label in labels:
        before = tab.evaluate(FORM)
        activate(tab, label)
        tab.wait_until(f"{FORM} != {json.dumps(before)}")


def flip_runs(tab, *runs):
    """Opens each closed run or closes each open one, and goes back to the routes."""
    activate(tab, "Open or close runs")
    edit(tab, *[f"{run} is open" for run in runs])
    activate(tab, "Edit routes")


def rope_off_cutoff(tab):
    """From the sample, this has Finn ski Tea Road, Cutoff and Home Run early."""
    flip_runs(tab, "Cutoff")
    edit(tab, "Add an early lap for Finn")


def rename(tab, number, name):
    field = control(f"Name of patroller {number}")
    tab.evaluate(f"{field}.focus(); {field}.select()")
    tab.call("Input.insertText", text=name)
    tab.settle()


def without_spaces(text):
    return "".join(text.split())
