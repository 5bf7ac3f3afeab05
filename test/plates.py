#!/usr/bin/env python3
"""Checks that the built program, $PROGRAM, takes only 50,000 of a feed's 300,000 made-up plates."""
import sys
import time

sys.dont_write_bytecode = True
import harness

MADE_UP = 300_000
LIMIT = harness.MOST_PLATES
PATIENCE = 80  # seconds, which is less than a report stays fresh


def report(number, east):
    return harness.report(f"KDA{number}", time.time(), harness.east_of_town(east))


def wait_until_loading(numbers):
    expected = {(f"KDA{number}", "loading") for number in numbers}

    def is_right(picture):
        rows = picture["arrivals"]
        assert len(rows) <= LIMIT, f"{len(rows)} minibuses are listed"
        return {(row["plate"], row["status"]) for row in rows} == expected

    harness.wait_for_picture("market", is_right, PATIENCE)


with harness.feed_servers() as servers, harness.running_keeper(harness.town("46")):
    feed_a, feed_b = harness.accept_feeds(servers, PATIENCE)

    # The last line takes the first minibus off the road, so a known plate still counts.
    feed_a.sendall(b"".join(report(number, 20) for number in range(MADE_UP)) + report(0, -500))
    wait_until_loading(range(1, LIMIT))
    [skipped] = harness.logged("skipped a line (1 so far)")
    assert f":{harness.FEED_PORTS[0]}" in skipped and "plate" in skipped, skipped

    feed_b.sendall(report(LIMIT, 20))
    wait_until_loading(range(1, LIMIT + 1))
