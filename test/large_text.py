#!/usr/bin/env python3
"""Checks the banner and the papers at larger font sizes, which a page test can't set."""
import sys

sys.dont_write_bytecode = True
from probing import survey

TOUCH = ",primaryPointerType=2,availablePointerTypes=2"  # A finger gets larger words and buttons.

faults = []
for size, is_touch in [(16, False), (16, True), (20, True), (24, False), (24, True)]:
    report = survey("large_text.js", f"--blink-settings=defaultFontSize={size}{TOUCH * is_touch}")
    assert (report["fontSize"], report["isTouch"]) == (f"{size}px", is_touch), report
    faults += [
        f"At font size {size}{' by touch' * is_touch}, {fault}, at widths {widths}."
        for fault, widths in report["faults"].items()
    ]
sys.exit("\n".join(faults) or None)
