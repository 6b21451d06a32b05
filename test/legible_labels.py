#!/usr/bin/env python3
"""Checks in every frame that the depth and the diagrams' letters can be read."""
import sys

sys.dont_write_bytecode = True
from probing import survey

LABELS = {f"{1900 * tenths:,} m" for tenths in range(1, 10)} | {f"{letter}." for letter in "abcdefghijklm"}

faults = []
for window in ["500,900", "1280,900"]:
    report = survey("legible_labels.js", f"--window-size={window}")
    assert set(report["seen"]) >= LABELS, report
    faults += [f"In a window of {window}: {fault}" for fault in report["faults"]]
sys.exit("\n".join(faults) or None)
