#!/usr/bin/env python3
"""Checks that a feed that makes up 300,000 plates gets only 50,000 into the built program, $PROGRAM."""
import json
import os
import socket
import subprocess
import time
from datetime import datetime, timezone

PORT = int(os.environ["PORT"])
MADE_UP = 300_000
LIMIT = 50_000
PATIENCE = 80  # seconds, which is less than a report stays fresh


def stop(name, east):
    return {"id": name, "name": name, "lat": 0, "lon": east / 111_195}


def report(number, east):
    now = datetime.now(timezone.utc).isoformat()
    fields = {"plate": f"KDA{number}", "time": now, "lat": 0, "lon": east / 111_195}
    return json.dumps(fields).encode() + b"\n"


def wait_until_loading(numbers):
    expected = {(f"KDA{number}", "loading") for number in numbers}
    deadline = time.monotonic() + PATIENCE
    while time.monotonic() < deadline:
        with socket.create_connection(("127.0.0.1", PORT), PATIENCE) as display:
            display.sendall(b"market\n")
            arrivals = json.loads(display.makefile().readline())["arrivals"]
        assert len(arrivals) <= LIMIT, f"{len(arrivals)} minibuses are listed"
        if {(arrival["plate"], arrival["status"]) for arrival in arrivals} == expected:
            return
        time.sleep(0.5)
    raise AssertionError("the display never listed the right minibuses")


with open("town.json", "w") as file:
    route = {"name": "46", "path": [{"stop": "town"}, {"stop": "market"}]}
    json.dump({"stops": [stop("town", 0), stop("market", 1000)], "routes": [route]}, file)

socket.setdefaulttimeout(PATIENCE)
servers = [socket.create_server(("127.0.0.1", PORT + n)) for n in (1, 2)]
with open("log", "w") as log:
    keeper = subprocess.Popen(
        [os.environ["PROGRAM"], "town.json", "--listen", f"127.0.0.1:{PORT}",
         "--feed", f"127.0.0.1:{PORT + 1}", "--feed", f"127.0.0.1:{PORT + 2}"],
        stderr=log,
    )
try:
    feed_a, feed_b = (server.accept()[0] for server in servers)

    # The last line takes the first minibus off the road, so a known plate still counts.
    feed_a.sendall(b"".join(report(number, 20) for number in range(MADE_UP)) + report(0, -500))
    wait_until_loading(range(1, LIMIT))
    with open("log") as log:
        [skipped] = [line for line in log if "skipped a line (1 so far)" in line]
    assert f":{PORT + 1}" in skipped and "plate" in skipped, skipped

    feed_b.sendall(report(LIMIT, 20))
    wait_until_loading(range(1, LIMIT + 1))
finally:
    keeper.kill()
    keeper.wait()
