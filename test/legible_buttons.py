#!/usr/bin/env python3
"""Checks that buttons' words stand out from their backgrounds."""
import sys

sys.dont_write_bytecode = True
from probing import LEAST_CONTRAST, survey

faint = []
for scheme in ["light", "dark"]:
    flag = f"--blink-settings=preferredColorScheme={int(scheme == 'light')}"
    report = survey("legible_buttons.js", flag)
    assert report["scheme"] == scheme, report
    faint += [
        f"In {scheme} mode, {label!r} has a contrast of {contrast:.2f}."
        for label, contrast in report["buttons"].items()
        if contrast < LEAST_CONTRAST
    ]
sys.exit("\n".join(faint) or None)
