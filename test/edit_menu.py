#!/usr/bin/env python3
"""Picks Undo from the browser's own menu, and checks that it does what the page's button does."""
import sys

sys.dont_write_bytecode = True

from chromium import open_tab, serve_site
from page import FORM, edit, rename


def edit_twice(tab, button):
    """Types a name and then presses a button, and gives the form before, between and after."""
    forms = [tab.evaluate(FORM)]
    rename(tab, 2, "Greta")
    forms.append(tab.evaluate(FORM))
    edit(tab, button)
    forms.append(tab.evaluate(FORM))
    assert len(set(forms)) == 3
    return forms


def form_after_undo(tab):
    tab.call("Input.dispatchKeyEvent", type="rawKeyDown", commands=["undo"])
    tab.settle()
    return tab.evaluate(FORM)


with serve_site() as site, open_tab(*site) as tab:
    sample, renamed, _ = edit_twice(tab, "Remove Cornice from Dmitri’s route")
    assert form_after_undo(tab) == renamed
    assert form_after_undo(tab) == sample

    # A change of crew makes the fields afresh, and then the browser offers no Undo.
    *_, with_a_new_row = edit_twice(tab, "Add a patroller")
    assert not tab.evaluate("document.queryCommandEnabled('undo')")
    assert form_after_undo(tab) == with_a_new_row
