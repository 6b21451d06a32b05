#!/usr/bin/env python3
"""Checks that the Chronicle still works with about as many tellings as a browser will store."""
import sys

sys.dont_write_bytecode = True
from probing import survey

report = survey("many_tellings.js")
print(report["milliseconds"])
assert report["rows"] == ["Telling 20001"] and report["kept"] == 20000, report
