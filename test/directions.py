#!/usr/bin/env python3
"""Gives the crew Hebrew and Arabic names, and reads each line as it's drawn, from left to right."""
import re
import sys

sys.dont_write_bytecode = True

from chromium import open_tab, serve_site
from page import activate, control, flip_runs, rename, rope_off_cutoff, without_spaces

# Gives each block of text, as its visible characters with the middle of each.
BLOCKS = """selector => {
    const blocks = new Map(), range = new Range()
    const texts = document.createTreeWalker(document.body, NodeFilter.SHOW_TEXT)
    for (let text; text = texts.nextNode();) {
        let block = text.parentElement
        if (!block.closest(selector)) continue
        if (!block.checkVisibility({ visibilityProperty: true })) continue
        while (getComputedStyle(block).display == 'inline') block = block.parentElement
        if (!blocks.has(block)) blocks.set(block, [])
        for (let at = 0; at < text.length; at++) {
            range.setStart(text, at)
            range.setEnd(text, at + 1)
            const { x, y, width, height } = range.getBoundingClientRect()
            if (!/[\\s\\p{Cf}]/u.test(text.data[at])) {
                blocks.get(block).push([text.data[at], x + width / 2, y + height / 2])
            }
        }
    }
    return [...blocks.values()]
}"""


def lines_of(block):
    """Gives each line's places in the block, in the order that they're drawn from the left."""
    lines = []
    for at, (_, _, y) in enumerate(block):
        if at == 0 or y - block[at - 1][2] > 6:
            lines.append([])
        lines[-1].append(at)
    return [sorted(line, key=lambda at: block[at][1]) for line in lines]


def drawn(tab, selector):
    blocks = tab.evaluate(f"({BLOCKS})('{selector}')")
    return ["".join(block[at][0] for line in lines_of(block) for at in line) for block in blocks]


def check_the_early_lap(tab):
    cleo, dmitri, finn = "עומר", "ليلى", "דנה"
    rope_off_cutoff(tab)
    for number, name in [(6, finn), (3, cleo), (4, dmitri)]:
        rename(tab, number, name)

    # From the left, such a name is met at its last letter.
    cleo, dmitri, finn = cleo[::-1], dmitri[::-1], finn[::-1]
    for media in ["print", "screen"]:
        tab.set_media(media)
        for selector, line in [
            (".early-lap p:first-child", f"Early lap: {finn}, 15:39 to 15:54"),
            (".early-lap p:last-child",
             f"Radio {cleo}, {dmitri} and {finn} when the early lap is down."),
            ("#slip-1 .stop:last-child .awaited", f"for Bashir, {cleo}, {dmitri}, Esme and {finn}"),
        ]:
            assert drawn(tab, selector) == [without_spaces(line)], (media, drawn(tab, selector))


def check_each_line(tab):
    """Each name is drawn from right to left, and all else from left to right."""
    headings = tab.texts(".slip h3")
    names = "|".join(re.escape(without_spaces(it)) for it in headings)
    for block in tab.evaluate(f"({BLOCKS})('body')"):
        text = "".join(char for char, _, _ in block)
        order = [(at, 0) for at in range(len(text))]
        for name in re.finditer(names, text):
            for at in range(*name.span()):
                order[at] = (name.start(), -at)
        for line in lines_of(block):
            assert line == sorted(line, key=order.__getitem__), f"this is out of order: {text}"


def check_everywhere(tab):
    # A name that ends in a mark or a number is out of order even among Latin words.
    names = ["שרה!", "علي 2", "נועה", "נועה", "مريم.", "יוסי ב׳ 3"]
    activate(tab, "Back to yesterday’s plan")
    for number, name in enumerate(names, start=1):
        rename(tab, number, name)
    assert tab.evaluate("document.querySelectorAll('.route input:dir(rtl)').length") == len(names)

    activate(tab, *[f"Add an early lap for {name}" for name in names[:2]])
    flip_runs(tab, "Skyline", "Home Run", "Meadow")
    for who, lap in [(0, "early lap"), (0, "route"), (4, "route")]:
        activate(tab, f"Edit {names[who]}’s {lap}")
        check_each_line(tab)

    activate(tab, "Rehearse")
    slider = control("Minutes into the sweep")
    for minute in range(-20, 28, 4):
        tab.evaluate(f"{slider}.value = {minute}")
        tab.evaluate(f"{slider}.dispatchEvent(new Event('input', {{ bubbles: true }}))")
        tab.settle()
        check_each_line(tab)

    # This leaves gaps, notices of a dropped run and a new lift, and runs that are roped.
    activate(tab, "Edit routes", f"Edit {names[5]}’s route")
    activate(tab, "The Gully on the map", "Open or close runs")
    assert tab.evaluate("document.querySelectorAll('.toast').length") == 2
    check_each_line(tab)
    activate(tab, "Edit routes", f"Take {names[4]} off the sweep", "Undo")
    for media in ["screen", "print"]:
        tab.set_media(media)
        check_each_line(tab)


with serve_site() as site, open_tab(*site) as tab:
    tab.resize(1280, 720)
    check_the_early_lap(tab)
    check_everywhere(tab)
