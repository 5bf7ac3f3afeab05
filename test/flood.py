#!/usr/bin/env python3
"""Checks that the built program, $PROGRAM, keeps a display lit while others flood it with input.

This takes real sockets, since a simulated one never has input faster than it's read.
"""
import json
import os
import socket
import subprocess
import threading
from datetime import datetime

PORT = int(os.environ["PORT"])
FLOODERS = 24
REFRESHES = 10
NOISE_BYTES = 8 << 20


def display():
    connection = socket.create_connection(("127.0.0.1", PORT))
    connection.sendall(b"town\n")
    return connection


def flood(connection):
    with open("noise", "rb") as noise:
        try:
            while True:
                os.sendfile(connection.fileno(), noise.fileno(), 0, NOISE_BYTES)
        except ConnectionError:
            pass


with open("town.json", "w") as file:
    json.dump({"stops": [{"id": "town", "name": "Town", "lat": 0, "lon": 0}], "routes": []}, file)
with open("noise", "wb") as file:
    file.write(b"x" * NOISE_BYTES)

keeper = subprocess.Popen(
    [os.environ["PROGRAM"], "town.json", "--listen", f"127.0.0.1:{PORT}", "--refresh", "1s",
     "--feed", f"127.0.0.1:{PORT + 1}"],
    stderr=subprocess.PIPE,
)
try:
    while b"displays can connect" not in (logged := keeper.stderr.readline()):
        assert logged, "it didn't start"

    quiet = display()
    quiet.settimeout(60)
    pictures = map(json.loads, quiet.makefile())
    last = next(pictures)
    for _ in range(FLOODERS):
        threading.Thread(target=flood, args=[display()], daemon=True).start()

    for _ in range(REFRESHES):
        picture = next(pictures)
        issued, expired = map(datetime.fromisoformat, [picture["issued_at"], last["expires_at"]])
        blank = issued - expired
        assert blank.total_seconds() <= 0, f"the display was blank for {blank}"
        last = picture
finally:
    keeper.kill()
    keeper.wait()
