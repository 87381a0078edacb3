#!/usr/bin/env python3
"""Prints the built page to PDF, on A4 and on US Letter, and reads what's on each sheet."""
import json
import re
import sys
from collections import Counter

sys.dont_write_bytecode = True

from chromium import open_tab, serve_site
from page import FORM, activate, edit, flip_runs, open_sample, rope_off_cutoff, without_spaces
from pdf import BLACK, WHITE, read_pages

PAPERS = {"A4": (8.27, 11.69), "Letter": (8.5, 11)}
BOTH_THEMES = ("light", "dark")

# With nothing but Prospector closed, these leave a gap, a closed run in use and unswept runs.
ROUTES = [
    ("summit_chair", ["skyline", "larch_glade", "meadow"]),
    ("summit_chair", ["cornice", "ore_chute", "prospector", "home_run"]),
    ("raven_chair", ["wingtip", "lantern", "main_street"]),
    ("larch_tow", ["tea_road", "snowshoe", "meadow"]),
    ("summit_chair", ["headwall", "the_gully", "home_run"]),
]
LONGEST_ROUTE = ("summit_chair", ["skyline", "keyhole", "lantern", "cutoff", "home_run"])
WEST_SIDE = ("summit_chair", ["skyline", "high_road", "tea_road", "snowshoe", "meadow"])
NAMES = "Anouk Dmitri Esme Finn Cleo Greta Hugo Ines Jo Kai Sam Sam".split() + ["", "W" * 30]


def load_plan(tab, crew_size, routes, closed, early_lap=None, early_from=0):
    crew = [
        {"name": name, "route": {"lift": lift, "runs": runs}}
        for name, (lift, runs) in zip(NAMES[:crew_size], routes * crew_size)
    ]
    if early_lap:
        lift, runs = early_lap
        for patroller in crew[early_from:]:
            patroller["early_lap"] = {"lift": lift, "runs": runs}
    plan = {"crew": crew, "closed": closed, "start": "16:00:00"}
    logbook = json.dumps({"plan": plan, "earlier": plan, "edited_on": None})
    tab.clear_storage()
    tab.evaluate(f"localStorage.setItem('logbook', {json.dumps(logbook)})")
    tab.load()


def load_troubled_plan(tab, crew_size):
    load_plan(tab, crew_size, ROUTES, closed=["prospector"])

    # An edit gets a slip stamped.
    edit(tab, "Remove Meadow from Finn’s route")
    tab.wait_until("document.querySelector('.stamp') != null")
    assert len(tab.texts(".slip")) == crew_size


def folded(text):
    """Paper has its own line breaks, and sets some words in capitals."""
    return without_spaces(text).casefold()


def words_on(page):
    return folded("".join(mark.text for mark in page))


def in_flow(words):
    """Leaves out the times and stamps, which are drawn out of turn."""
    return re.sub(r"\d\d:\d\d|newroute", "", words)


def print_and_check(tab, inches):
    """Checks what has to hold of any printout, and gives its pages."""
    pages = read_pages(tab.print_to_pdf(inches))
    marks = [mark for page in pages for mark in page]

    printed, preview = Counter(words_on(marks)), Counter(folded(tab.evaluate(FORM)))
    assert printed == preview, f"the paper lacks {preview - printed}, and adds {printed - preview}"

    for slip in tab.texts(".slip"):
        is_whole = any(in_flow(folded(slip)) in in_flow(words_on(page)) for page in pages)
        assert is_whole, f"no page has all of this slip: {slip}"

    for mark in marks:
        assert mark.ground and {mark.ink, mark.ground.color} == {BLACK, WHITE}, f"faint: {mark}"
        assert mark.opacity == 1, f"see-through: {mark}"
        assert mark.size >= 6.5, f"too small: {mark}"

    return pages


def print_each(tab, title, themes=("light",)):
    """Prints and checks the form in each theme on each paper, and gives each printout's pages."""
    found = []
    for theme in themes:
        tab.set_theme(theme)
        for paper, inches in PAPERS.items():
            print(f"{title}, {theme} theme, {paper}", flush=True)
            found.append(print_and_check(tab, inches))
    return found


def check_sample(pages):
    assert len(pages) == 1, "the sample should fit on one sheet"
    assert folded("Unswept: none") in words_on(pages[0])
    assert folded("for Bashir off Sundog for Finn off Tea Road") in words_on(pages[0])


def check_warnings(page):
    warnings = """
        Unswept: 5 open runs on nobody’s slip
        High Road    The Saddle to Larch Top
        Sundog       The Saddle to Midway Hut
        Keyhole      The Saddle to Bowl Floor
        Last Light   Old Mine to Base
        Cutoff       Midway Hut to Creek Bridge
        Mend before the sweep
        Anouk has a gap from The Saddle to Larch Top.
        Dmitri is sent down Prospector, which is closed.
        Finn has a gap from Beaver Pond to Base.
    """
    assert folded(warnings) in words_on(page), "the first page should have the warnings"

    # The unswept box is headed in white on a black band, and only the title is larger.
    banner = next(mark for mark in page if mark.text.startswith("UNSWEPT"))
    assert banner.ground.color == BLACK and banner.ground.right - banner.ground.left > 480, banner
    assert [mark.text for mark in page if mark.size > banner.size + 0.1] == ["CLOSING SWEEP"]


def check_trouble_above(pages):
    """The sample, with Skyline and Prospector closed and Keyhole open."""
    leaders_part = """
        Unswept: 1 open run on nobody’s slip
        Keyhole      The Saddle to Bowl Floor
        No open way from a lift to High Road, Sundog and Keyhole.
        No open way to the base from Ore Chute.
        Close them, or open a way.
        Mend before the sweep
        Anouk is sent down Skyline, which is closed.
        Bashir is sent down Skyline, which is closed.
        Dmitri is sent down Prospector, which is closed.
    """
    assert folded(leaders_part) in words_on(pages[0]), "the first page should have the warnings"

    cleos_slip = """
        Wait Bowl Floor     for Esme off Wingtip
        Unswept above: Keyhole
        ◆ The Gully
        Wait Creek Bridge   for Dmitri off Prospector
        Dmitri may not get here. Radio the leader.
        ● Home Run
        Wait Base           for Anouk, Bashir, Dmitri, Esme and Finn
        Anouk, Bashir and Dmitri may not get here. Radio the leader.
    """
    assert any(folded(cleos_slip) in in_flow(words_on(page)) for page in pages)


def check_early_lap(pages):
    leaders_part = """
        Early lap: Bashir and Esme, 15:22 to 15:48
        Roped: High Road 15:26, Larch Glade 15:31, Tea Road 15:31, Snowshoe 15:37 and Meadow 15:42
        Shut the Larch T-bar to guests by 15:25.
        Radio Bashir and Esme when the early lap is down.
    """
    assert folded(leaders_part) in words_on(pages[0]), "the first page should have the early lap"

    # On both slips, one lap is headed black on white, and the other white on black.
    marks = [mark for page in pages for mark in page if mark.text.startswith(("FIRST", "THEN"))]
    headings = [(mark.text, mark.ground.color) for mark in marks]
    assert headings == [("FIRST: EARLY LAP", WHITE), ("THEN: SWEEP", BLACK)] * 2, headings


def check_hold(pages):
    leaders_part = """
        Early lap: Finn, 15:39 to 15:54
        Roped: Cutoff 15:45
        Radio Cleo, Dmitri and Finn when the early lap is down.
    """
    assert folded(leaders_part) in words_on(pages[0]), "the first page should say whom to radio"
    assert sum(words_on(page).count(folded("Hold until")) for page in pages) == 3


def check_keep_off(pages):
    leaders_part = """
        Close them, or open a way.
        Keep guests off the Summit Chair. Every way down from it is closed or roped.
        Keep guests off the Raven Chair. Every way down from it is closed or roped.
        Keep guests off the Larch T-bar. Every way down from it is closed or roped.
        Mend before the sweep
    """
    assert folded(leaders_part) in words_on(pages[0]), "the first page should have the lifts"


def check_warnings_stand_out(tab):
    """A slip's warnings are bold and have a black bar beside them, unlike its waits."""
    def looks(selector):
        return set(tab.evaluate(f"""
            [...document.querySelectorAll('{selector}')].map(it => getComputedStyle(it))
                .map(it => [it.fontWeight, it.borderLeftWidth, it.borderLeftColor].join(' '))
        """))

    tab.set_media("print")
    assert looks(".caution") == {"700 6px rgb(0, 0, 0)"}
    assert looks(".awaited") == {"400 0px rgb(0, 0, 0)"}


def the_print_button_prints(tab):
    tab.evaluate("window.print = () => { window.hasPrinted = true }")
    activate(tab, "Print")
    tab.wait_until("window.hasPrinted")


def the_sample_fits_on_one_sheet(tab):
    for pages in print_each(tab, "the sample", BOTH_THEMES):
        check_sample(pages)


def faults_are_on_the_first_page(tab):
    # Crews of several sizes bring the foot of a page to different parts of a slip.
    for crew_size in [6, 10, 14]:
        load_troubled_plan(tab, crew_size)
        for pages in print_each(tab, f"crew: {crew_size} with faults", BOTH_THEMES):
            assert len(pages) > 1, "this plan is meant to need a page break"
            check_warnings(pages[0])


def slips_warn_of_trouble_above(tab):
    flip_runs(tab, "Skyline", "Prospector", "Keyhole")
    for pages in print_each(tab, "trouble above", BOTH_THEMES):
        check_trouble_above(pages)
    check_warnings_stand_out(tab)


def slips_full_of_warnings_stay_whole(tab):
    # Everyone waits for everyone, and is warned of everyone, at every stop below the first.
    for crew_size in [3, 4, 6, 10, 14]:
        load_plan(tab, crew_size, [LONGEST_ROUTE], closed=["skyline"])
        print_each(tab, f"crew: {crew_size} on one route")


def the_early_lap_is_printed(tab):
    edit(tab, "Take Anouk off the sweep", "Take Finn off the sweep")
    edit(tab, "Add an early lap for Bashir", "Add an early lap for Esme")
    for pages in print_each(tab, "two on an early lap", BOTH_THEMES):
        check_early_lap(pages)


def slips_with_two_laps_stay_whole(tab):
    # Everyone has two of the longest routes, with and without warnings at every stop.
    for crew_size in [2, 3, 4, 6, 10]:
        for closed in [[], ["skyline"]]:
            load_plan(tab, crew_size, [LONGEST_ROUTE], closed, early_lap=WEST_SIDE)
            print_each(tab, f"crew: {crew_size} on two laps, closed: {closed}", ["dark"])


def the_hold_is_printed(tab):
    rope_off_cutoff(tab)
    for pages in print_each(tab, "three who hold"):
        check_hold(pages)


def slips_without_the_hold_stay_whole(tab):
    # The waits alone make these slips too tall for one column, and only the last has the hold.
    load_plan(tab, 14, [LONGEST_ROUTE], [], ("larch_tow", ["larch_glade", "meadow"]), early_from=13)
    assert len(tab.texts(".hold")) == 1
    print_each(tab, "crew: 14 on one route, and one holds")


def lifts_with_no_way_down_are_on_the_first_page(tab):
    flip_runs(tab, "Main Street", "Meadow", "Home Run")
    for pages in print_each(tab, "no way down"):
        check_keep_off(pages)

    # These make the boxes above and below the lifts' lines about as tall as they can be.
    closed = ["main_street", "meadow", "home_run", "last_light"]
    load_plan(tab, 14, [("summit_chair", [])], closed)
    for pages in print_each(tab, "no way down, and nothing swept"):
        check_keep_off(pages)


with serve_site() as site, open_tab(*site) as tab:
    for test in [
        the_print_button_prints,
        the_sample_fits_on_one_sheet,
        faults_are_on_the_first_page,
        slips_warn_of_trouble_above,
        slips_full_of_warnings_stay_whole,
        the_early_lap_is_printed,
        slips_with_two_laps_stay_whole,
        the_hold_is_printed,
        slips_without_the_hold_stay_whole,
        lifts_with_no_way_down_are_on_the_first_page,
    ]:
        open_sample(tab)
        test(tab)
