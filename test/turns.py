#!/usr/bin/env python3
"""Checks the warnings of the built program, $PROGRAM, when both its feeds are at every limit.

One feed's 50,000 minibuses turn short, and the other's 50,000 are loading. All have the longest
plates and route name.
"""
import json
import os
import socket
import subprocess
import time
from datetime import datetime, timezone

PORT = int(os.environ["PORT"])
MINIBUSES = 50_000
ROUTE = "R" * 200
PATIENCE = 60  # seconds, which is less than these reports stay fresh


def stop(name, east):
    return {"id": name, "name": name, "lat": 0, "lon": east / 111_195}


def reports(letter, places):
    """Yields each minibus's lines, which are dated 5 s apart and end now."""
    for number in range(MINIBUSES):
        plate, now = f"{letter}{number:031}", time.time()
        for step, east in enumerate(places, 1 - len(places)):
            when = datetime.fromtimestamp(now + step * 5, timezone.utc).isoformat()
            fields = {"plate": plate, "time": when, "lat": 0, "lon": east / 111_195, "route": ROUTE}
            yield json.dumps(fields).encode() + b"\n"


def wait_for_warning(stop_id, warning):
    deadline = time.monotonic() + PATIENCE
    while time.monotonic() < deadline:
        with socket.create_connection(("127.0.0.1", PORT), PATIENCE) as display:
            display.sendall(f"{stop_id}\n".encode())
            arrivals = json.loads(display.makefile().readline())["arrivals"]
        rows = [(arrival["status"], arrival.get("may_turn")) for arrival in arrivals]
        if rows == [("loading", warning)] * MINIBUSES:
            return
        time.sleep(0.5)
    raise AssertionError(f"{stop_id} never had the right warnings")


with open("town.json", "w") as file:
    stops = [stop("town", 0), stop("market", 1000), stop("fork", 2000)]
    route = {"name": ROUTE, "path": [{"stop": each["id"]} for each in stops]}
    json.dump({"stops": stops, "routes": [route]}, file)

socket.setdefaulttimeout(PATIENCE)
servers = [socket.create_server(("127.0.0.1", PORT + n)) for n in (1, 2)]
keeper = subprocess.Popen(
    [os.environ["PROGRAM"], "town.json", "--listen", f"127.0.0.1:{PORT}",
     "--feed", f"127.0.0.1:{PORT + 1}", "--feed", f"127.0.0.1:{PORT + 2}"],
    stderr=subprocess.DEVNULL,
)
try:
    turning, loading = (server.accept()[0].makefile("wb") for server in servers)
    out_and_back = [1200, 1300, 1400, 1500, 1200, 1100]
    for feed, letter, places in (turning, "T", out_and_back), (loading, "L", [20]):
        feed.writelines(reports(letter, places))
        feed.flush()

    wait_for_warning("fork", {"after": "market", "turned": 10, "of": 10})
    wait_for_warning("market", None)
finally:
    keeper.kill()
    keeper.wait()
