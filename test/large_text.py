#!/usr/bin/env python3
"""Checks the banner and the papers at larger font sizes, which a page test can't set."""
import sys

sys.dont_write_bytecode = True
from probing import survey

faults = []
for size in [16, 24]:
    report = survey("large_text.js", f"--blink-settings=defaultFontSize={size}")
    assert report["fontSize"] == f"{size}px", report
    faults += [f"At font size {size}, {fault}." for fault in report["faults"]]
sys.exit("\n".join(faults) or None)
