#!/usr/bin/env python3
"""Checks the rows of the built program, $PROGRAM, when 100,000 minibuses are waiting at one stop.

Each feed has its 50,000, with the longest plates and route name. One's stand beyond the stop's
point, and the other's short of it.
"""
import sys

sys.dont_write_bytecode = True
import harness


def wait_for_rows(stop_id, distances):
    expected = [
        ("waiting", "market", metres) for metres in distances for _ in range(harness.MOST_PLATES)
    ]
    harness.wait_for_picture(stop_id, lambda picture: expected == [
        (row["status"], row.get("at"), row["metres"]) for row in picture["arrivals"]
    ])


with harness.feed_servers() as servers, harness.running_keeper(harness.town(harness.LONGEST_ROUTE)):
    feeds = harness.accept_feeds(servers)
    for feed, letter, place in zip(feeds, "SB", (980, 1020)):
        harness.fill_to_limits(feed, letter, [(65, place - 200), (61, place), (0, place)])

    wait_for_rows("market", [0, 20])
    wait_for_rows("fork", [980, 1020])
