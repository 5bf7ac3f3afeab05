#!/usr/bin/env python3
"""Checks that the built program, $PROGRAM, reads its feeds when it has more to do than it has time for.

One feed has the city's 10,000 minibuses, which drive at 6 m/s. This takes the real program, since
work takes no time in a simulation.
"""
import json
import os
import selectors
import socket
import subprocess
import sys
import threading
import time
from dataclasses import dataclass
from datetime import datetime, timezone

sys.dont_write_bytecode = True
from city import LINES, MINIBUSES, PORT, STOPS, network, position

SPEED = 6        # m/s
WATCHED = 9500   # The stop that's this far along line 0 has all of that line's minibuses ahead.
PATIENCE = 60    # seconds


@dataclass
class Load:
    name: str
    displays: int
    refresh: str
    seconds: int = 10    # how long it lasts
    interval: int = 4    # seconds between a minibus's reports
    oldest: int = 9      # the most seconds that a position may be older than its picture
    longest_wait: int = 8  # the most seconds between a display's pictures


def report(plate, when, line, metres):
    lat, lon = position(line, metres)
    stamp = datetime.fromtimestamp(when, timezone.utc).isoformat()
    return f'{{"plate":"{plate}","time":"{stamp}","lat":{lat},"lon":{lon},"route":"{line}"}}\n'


def metres_along(minibus, seconds):
    return 700 + minibus // LINES * 100 + SPEED * seconds


def drive(feed, start, interval):
    """Sends each minibus's reports as they're due, after two that get it matched."""
    def send(reports):
        feed.sendall("".join(
            report(f"KDA{n}", start + at, n % LINES, metres_along(n, at)) for n, at in reports
        ).encode())

    send((n, at) for at in (-25, -1) for n in range(MINIBUSES))
    sent = 0
    while True:
        due = int((time.time() - start) * MINIBUSES / interval)
        send((n % MINIBUSES, n * interval / MINIBUSES) for n in range(sent, due))
        sent = due
        time.sleep(0.02)


def in_background(work, *arguments):
    """Runs until the keeper has gone."""
    def run():
        try:
            work(*arguments)
        except OSError:
            pass

    threading.Thread(target=run, daemon=True).start()


def display(stop_id):
    connection = socket.create_connection(("127.0.0.1", PORT))
    connection.sendall(f"{stop_id}\n".encode())
    return connection


def age(picture, start):
    """Returns the age in seconds of the oldest position, or none if a minibus is missing."""
    if len(picture["arrivals"]) != len(range(0, MINIBUSES, LINES)):
        return None
    now = datetime.fromisoformat(picture["issued_at"]).timestamp() - start
    return max(
        (metres_along(int(row["plate"][3:]), now) - (WATCHED - row["metres"])) / SPEED
        for row in picture["arrivals"]
    )


def watch(load, start, watched, others):
    """Reads all the displays for as long as the load lasts, and checks the watched one's rows."""
    waiting = selectors.DefaultSelector()
    for connection in [watched, *others]:
        waiting.register(connection, selectors.EVENT_READ)
    begun = time.monotonic()
    heard = {connection: begun for connection in [watched, *others]}
    unfinished, oldest, longest_wait = b"", 0, 0
    while time.monotonic() < begun + load.seconds:
        for key, _ in waiting.select(1):
            received, now = key.fileobj.recv(1 << 20), time.monotonic()
            assert received, f"{load.name}: a display was disconnected"
            longest_wait = max(longest_wait, now - heard[key.fileobj])
            heard[key.fileobj] = now
            if key.fileobj is watched:
                *lines, unfinished = (unfinished + received).split(b"\n")
                ages = [age(json.loads(line), start) for line in lines]
                assert None not in ages, f"{load.name}: a minibus lost its row"
                oldest = max([oldest, *ages])

    longest_wait = max(longest_wait, time.monotonic() - min(heard.values()))
    print(f"{load.name}: positions up to {oldest:.1f} s old, pictures {longest_wait:.1f} s apart")
    return oldest <= load.oldest and longest_wait <= load.longest_wait


def copes_with(load):
    with open("city.json", "w") as file:
        json.dump(network(), file)

    socket.setdefaulttimeout(PATIENCE)
    server = socket.create_server(("127.0.0.1", PORT + 1))
    keeper = subprocess.Popen(
        [os.environ["PROGRAM"], "city.json", "--listen", f"127.0.0.1:{PORT}",
         "--refresh", load.refresh, "--feed", f"127.0.0.1:{PORT + 1}"],
        stderr=subprocess.DEVNULL,
    )
    try:
        feed = server.accept()[0]
        start = time.time()
        in_background(drive, feed, start, load.interval)
        while True:
            with display(f"s0-{WATCHED}") as glance:
                seen = age(json.loads(glance.makefile().readline()), start)
            if seen is not None and seen <= load.interval + 1:
                break
            assert time.time() < start + PATIENCE, "the minibuses were never listed"
            time.sleep(0.2)

        stops = [f"s{n % LINES}-{n // LINES % STOPS * 500}" for n in range(load.displays)]
        return watch(load, start, display(f"s0-{WATCHED}"), [display(stop) for stop in stops])
    finally:
        keeper.kill()
        keeper.wait()
        server.close()


LOADS = [
    Load("many displays", displays=800, refresh="100ms"),
]

if __name__ == "__main__":
    sys.exit(not all([copes_with(load) for load in LOADS]))
