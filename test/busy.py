#!/usr/bin/env python3
"""Checks that the built program, $PROGRAM, reads its feeds even when it's overloaded.

One feed has the city's 10,000 minibuses, which drive at 6 m/s. This takes the real program, since
work takes no time in a simulation.
"""
import json
import selectors
import sys
import threading
import time
from dataclasses import dataclass
from datetime import datetime

sys.dont_write_bytecode = True
import harness
from city import LINES, MINIBUSES, STOPS, network, position

SPEED = 6        # m/s
WATCHED = 9500   # The stop that's this far along line 0 has all of that line's minibuses ahead.


@dataclass
class Load:
    name: str
    displays: int
    refresh: str
    crowd: int = 0          # A second feed has so many minibuses loading for every display's stop.
    floods: bool = False    # That feed sends them over and over, as fast as it can.
    is_noisy: bool = False  # The displays send input as fast as they can.
    seconds: int = 9        # how long it lasts
    interval: int = 4       # seconds between a minibus's reports
    oldest: int = 9         # the most seconds that a position may be older than its picture
    longest_wait: int = 8   # the most seconds between a display's pictures


def report(plate, when, line, metres):
    return harness.report(plate, when, position(line, metres), str(line))


def metres_along(minibus, seconds):
    return 700 + minibus // LINES * 100 + SPEED * seconds


def drive(feed, start, interval):
    """Sends each minibus's reports as they're due, after two that get it matched."""
    def send(reports):
        feed.sendall(b"".join(
            report(f"KDA{n}", start + at, n % LINES, metres_along(n, at)) for n, at in reports
        ))

    send((n, at) for at in (-25, -1) for n in range(MINIBUSES))
    sent = 0
    while True:
        due = int((time.time() - start) * MINIBUSES / interval)
        send((n % MINIBUSES, n * interval / MINIBUSES) for n in range(sent, due))
        sent = due
        time.sleep(0.02)


def crowd(feed, load):
    lines = b"".join(report(f"KDB{n}", time.time(), 1, 0) for n in range(load.crowd))
    feed.sendall(lines)
    while load.floods:
        feed.sendall(lines)


def make_noise(displays):
    noise = b"x" * (1 << 18)
    waiting = selectors.DefaultSelector()
    for connection in displays:
        waiting.register(connection, selectors.EVENT_WRITE)
    while True:
        for key, _ in waiting.select():
            key.fileobj.send(noise)


def in_background(work, *arguments):
    """Runs until the keeper has gone."""
    def run():
        try:
            work(*arguments)
        except OSError:
            pass

    threading.Thread(target=run, daemon=True).start()


def age(picture, start):
    """Returns the age in seconds of the oldest position, or none if a minibus is missing."""
    if len(picture["arrivals"]) != len(range(0, MINIBUSES, LINES)):
        return None
    now = datetime.fromisoformat(picture["issued_at"]).timestamp() - start
    return max(
        (metres_along(int(row["plate"][3:]), now) - (WATCHED - row["metres"])) / SPEED
        for row in picture["arrivals"]
    )


def watch(load, start, watched, others):
    """Reads all the displays for as long as the load lasts, and checks the watched one's rows."""
    waiting = selectors.DefaultSelector()
    for connection in [watched, *others]:
        waiting.register(connection, selectors.EVENT_READ)
    begun = time.monotonic()
    heard = {connection: begun for connection in [watched, *others]}
    unfinished, oldest, longest_wait = b"", 0, 0
    while time.monotonic() < begun + load.seconds:
        for key, _ in waiting.select(1):
            received, now = key.fileobj.recv(1 << 20), time.monotonic()
            assert received, f"{load.name}: a display was disconnected"
            longest_wait = max(longest_wait, now - heard[key.fileobj])
            heard[key.fileobj] = now
            if key.fileobj is watched:
                *lines, unfinished = (unfinished + received).split(b"\n")
                ages = [age(json.loads(line), start) for line in lines]
                assert None not in ages, f"{load.name}: a minibus lost its row"
                oldest = max([oldest, *ages])

    longest_wait = max(longest_wait, time.monotonic() - min(heard.values()))
    print(f"{load.name}: positions up to {oldest:.1f} s old, pictures {longest_wait:.1f} s apart")
    return oldest <= load.oldest and longest_wait <= load.longest_wait


def copes_with(load):
    options = "--refresh", load.refresh, "--rows", "100"
    with harness.feed_servers() as servers, harness.running_keeper(network(), *options):
        feed, second_feed = harness.accept_feeds(servers)
        start = time.time()
        in_background(drive, feed, start, load.interval)
        in_background(crowd, second_feed, load)

        def has_caught_up(picture):
            oldest = age(picture, start)
            return oldest is not None and oldest <= load.interval + 1

        harness.wait_for_picture(f"s0-{WATCHED}", has_caught_up)
        watched = harness.display(f"s0-{WATCHED}")
        others = [
            harness.display("s1-500" if load.crowd else f"s{n % LINES}-{n // LINES % STOPS * 500}")
            for n in range(load.displays)
        ]
        if load.is_noisy:
            in_background(make_noise, others)
        return watch(load, start, watched, others)


LOADS = [
    Load("many displays", displays=800, refresh="100ms"),
    Load("huge pictures", displays=50, refresh="100ms", crowd=30_000),
    Load("noisy displays", displays=200, refresh="1s", is_noisy=True),
    Load("a feed that floods", displays=300, refresh="1s", crowd=20, floods=True, longest_wait=3),
]

if __name__ == "__main__":
    sys.exit(not all([copes_with(load) for load in LOADS]))
