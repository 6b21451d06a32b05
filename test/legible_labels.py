#!/usr/bin/env python3
"""Checks that the depth can be read, in every frame, in a narrow window and a wide one."""
import sys

sys.dont_write_bytecode = True
from probing import survey

LABELS = {f"{1900 * tenths:,} m" for tenths in range(1, 10)}

faults = []
for window in ["500,900", "1280,900"]:
    report = survey("legible_labels.js", f"--window-size={window}")
    assert set(report["seen"]) >= LABELS, report
    faults += [f"In a window of {window}: {fault}" for fault in report["faults"]]
sys.exit("\n".join(faults) or None)
