"""A made-up feed for nairobi.json, with one minibus loading and one driving. It runs for 2 minutes.

usage: python3 feed.py PORT
"""
import json
import socket
import sys
import time
from datetime import datetime, timezone

KENCOM = (-1.2859, 36.8250)
SERENA = (-1.2880, 36.8150)
VALLEY_ROAD = (-1.2925, 36.8060)
SECONDS = 120


def report(plate, when, lat, lon):
    stamp = datetime.fromtimestamp(when, timezone.utc).isoformat()
    return json.dumps({"plate": plate, "time": stamp, "lat": lat, "lon": lon}) + "\n"


def reports(start, second):
    driving = [a + (b - a) * second / SECONDS for a, b in zip(SERENA, VALLEY_ROAD)]
    when = start + second
    return (report("KDA 123A", when, *KENCOM) + report("KCB 456B", when, *driving)).encode()


with socket.create_server(("127.0.0.1", int(sys.argv[1]))) as server:
    server.settimeout(SECONDS)
    keeper, _ = server.accept()
    start = time.time()

    # A minibus is listed once it has driven 100 m, so the feed begins with where it was earlier.
    keeper.sendall(reports(start, -15))
    for second in range(SECONDS):
        try:
            keeper.sendall(reports(start, second))
        except ConnectionError:
            break
        time.sleep(1)
