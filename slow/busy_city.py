#!/usr/bin/env python3
"""Runs test/busy.py's check for two minutes, with a display at each of the city's 3,150 stops.

    stet release -o out/minibus-board && PROGRAM=$PWD/out/minibus-board PORT=7400 slow/busy_city.py
"""
import os
import resource
import sys
import tempfile

sys.dont_write_bytecode = True
sys.path.insert(0, os.path.join(os.path.dirname(os.path.abspath(__file__)), "..", "test"))
from busy import Load, copes_with

_, most_files = resource.getrlimit(resource.RLIMIT_NOFILE)
resource.setrlimit(resource.RLIMIT_NOFILE, (most_files, most_files))
load = Load(
    "every stop", displays=3150, refresh="1s", seconds=120, interval=10, oldest=20, longest_wait=20
)
with tempfile.TemporaryDirectory() as folder:
    os.chdir(folder)
    sys.exit(not copes_with(load))
