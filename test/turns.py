#!/usr/bin/env python3
"""Checks the warnings of the built program, $PROGRAM, when both its feeds are at every limit.

One feed's 50,000 minibuses turn short, and the other's 50,000 are loading. All have the longest
plates and route name.
"""
import sys

sys.dont_write_bytecode = True
import harness

OUT_AND_BACK = [(25, 1200), (20, 1300), (15, 1400), (10, 1500), (5, 1200), (0, 1100)]


def wait_for_warning(stop_id, warning):
    expected = [("loading", warning)] * harness.MOST_PLATES
    harness.wait_for_picture(stop_id, lambda picture: expected == [
        (row["status"], row.get("may_turn")) for row in picture["arrivals"]
    ])


with harness.feed_servers() as servers, harness.running_keeper(harness.town(harness.LONGEST_ROUTE)):
    turning, loading = harness.accept_feeds(servers)
    harness.fill_to_limits(turning, "T", OUT_AND_BACK)
    harness.fill_to_limits(loading, "L", [(0, 20)])

    wait_for_warning("fork", {"after": "market", "turned": 10, "of": 10})
    wait_for_warning("market", None)
