#!/usr/bin/env python3
"""Checks that the built program, $PROGRAM, keeps a display lit while others flood it with input.

This takes real sockets, since a simulated one never has input faster than it's read.
"""
import json
import os
import sys
import threading
from datetime import datetime

sys.dont_write_bytecode = True
import harness

FLOODERS = 24
REFRESHES = 10
NOISE_BYTES = 8 << 20


def flood(connection):
    with open("noise", "rb") as noise:
        try:
            while True:
                os.sendfile(connection.fileno(), noise.fileno(), 0, NOISE_BYTES)
        except ConnectionError:
            pass


with open("noise", "wb") as file:
    file.write(b"x" * NOISE_BYTES)

with harness.running_keeper({**harness.town("46"), "routes": []}, "--refresh", "1s"):
    pictures = map(json.loads, harness.display("town").makefile())
    last = next(pictures)
    for _ in range(FLOODERS):
        # sendfile needs a socket that has no timeout.
        flooder = harness.display("town", patience=None)
        threading.Thread(target=flood, args=[flooder], daemon=True).start()

    for _ in range(REFRESHES):
        picture = next(pictures)
        issued, expired = map(datetime.fromisoformat, [picture["issued_at"], last["expires_at"]])
        blank = issued - expired
        assert blank.total_seconds() <= 0, f"the display was blank for {blank}"
        last = picture
