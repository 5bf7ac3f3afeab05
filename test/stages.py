#!/usr/bin/env python3
"""Checks the rows of the built program, $PROGRAM, when 100,000 minibuses are waiting at one stop.

Each feed has its 50,000, with the longest plates and route name. One's stand beyond the stop's
point, and the other's short of it.
"""
import json
import os
import socket
import subprocess
import time
from datetime import datetime, timezone

PORT = int(os.environ["PORT"])
MINIBUSES = 50_000
ROUTE = "R" * 200
PATIENCE = 60  # seconds, which is less than these reports stay fresh


def stop(name, east):
    return {"id": name, "name": name, "lat": 0, "lon": east / 111_195}


def reports(letter, place):
    """Yields each minibus's lines, as it drives up to the place and stands there until now."""
    for number in range(MINIBUSES):
        plate, now = f"{letter}{number:031}", time.time()
        for age, east in (65, place - 200), (61, place), (0, place):
            when = datetime.fromtimestamp(now - age, timezone.utc).isoformat()
            fields = {"plate": plate, "time": when, "lat": 0, "lon": east / 111_195, "route": ROUTE}
            yield json.dumps(fields).encode() + b"\n"


def wait_for_rows(stop_id, distances):
    expected = [("waiting", "market", metres) for metres in distances for _ in range(MINIBUSES)]
    deadline = time.monotonic() + PATIENCE
    while time.monotonic() < deadline:
        with socket.create_connection(("127.0.0.1", PORT), PATIENCE) as display:
            display.sendall(f"{stop_id}\n".encode())
            arrivals = json.loads(display.makefile().readline())["arrivals"]
        if [(row["status"], row.get("at"), row["metres"]) for row in arrivals] == expected:
            return
        time.sleep(0.5)
    raise AssertionError(f"{stop_id} never had the right rows")


with open("town.json", "w") as file:
    stops = [stop("town", 0), stop("market", 1000), stop("fork", 2000)]
    route = {"name": ROUTE, "path": [{"stop": each["id"]} for each in stops]}
    json.dump({"stops": stops, "routes": [route]}, file)

socket.setdefaulttimeout(PATIENCE)
servers = [socket.create_server(("127.0.0.1", PORT + n)) for n in (1, 2)]
keeper = subprocess.Popen(
    [os.environ["PROGRAM"], "town.json", "--listen", f"127.0.0.1:{PORT}",
     "--feed", f"127.0.0.1:{PORT + 1}", "--feed", f"127.0.0.1:{PORT + 2}"],
    stderr=subprocess.DEVNULL,
)
try:
    for server, letter, place in zip(servers, "SB", (980, 1020)):
        feed = server.accept()[0].makefile("wb")
        feed.writelines(reports(letter, place))
        feed.flush()

    wait_for_rows("market", [0, 20])
    wait_for_rows("fork", [980, 1020])
finally:
    keeper.kill()
    keeper.wait()
