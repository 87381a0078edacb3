#!/usr/bin/env python3
"""Kills the browser a few seconds after some edits, and checks that the sheet comes back."""
import json
import sys
import time

sys.dont_write_bytecode = True

from chromium import open_tab, serve_site
from page import FORM, edit

with serve_site() as site:
    with open_tab(*site) as tab:
        # Chromium writes the first change to disk promptly, and holds the later ones back.
        for name in ["Anouk", "Bashir", "Cleo", "Dmitri"]:
            edit(tab, f"Take {name} off the sweep")
            tab.wait_until(f"!{FORM}.includes('{name}')")
            time.sleep(3)
        sheet = tab.evaluate(FORM)
        tab.kill_browser()

    with open_tab(*site) as tab:
        tab.wait_until(f"{FORM} == {json.dumps(sheet)}")
