#!/usr/bin/env python3
"""Checks that a link which the browser won't copy is shown whole on a phone, and is selected."""
import sys

sys.dont_write_bytecode = True
from probing import survey

report = survey("refused_clipboard.js")
for seed, press in zip([1782, 4294967295], report["presses"], strict=True):
    link = f"{report['origin']}/index.html?drill={seed}"
    assert press == {
        "shown": link,
        "selected": [link, link],
        "says_copied": False,
        "is_in_sight": True,
        "scrolls_sideways": False,
        "is_save_kept": True,
    }, press
