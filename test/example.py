#!/usr/bin/env python3
"""Checks that README.md's example runs, and has the rows that its sample shows."""
import json
import pathlib
import subprocess
import sys

sys.dont_write_bytecode = True
import harness

EXAMPLE = pathlib.Path(__file__).resolve().parent.parent / "example"


def has_both(picture):
    rows = [(row["plate"], row["status"], row.get("at")) for row in picture["arrivals"]]
    return rows == [("KCB456B", "coming", None), ("KDA123A", "loading", "Kencom")]


feed = subprocess.Popen([sys.executable, EXAMPLE / "feed.py", str(harness.FEED_PORTS[0])])
try:
    with harness.running_keeper(json.loads((EXAMPLE / "nairobi.json").read_text())):
        harness.wait_for_picture("hurlingham", has_both)
finally:
    feed.kill()
    feed.wait()
