"""A made-up feed for nairobi.json, with one minibus loading and one driving. It runs for 2 minutes.

usage: python3 feed.py PORT
"""
import json
import socket
import sys
import time
from datetime import datetime, timezone

KENCOM = (-1.2859, 36.8250)
SERENA = (-1.2880, 36.8150)
VALLEY_ROAD = (-1.2925, 36.8060)
SECONDS = 120


def report(plate, lat, lon):
    now = datetime.now(timezone.utc).isoformat()
    return json.dumps({"plate": plate, "time": now, "lat": lat, "lon": lon}) + "\n"


with socket.create_server(("127.0.0.1", int(sys.argv[1]))) as server:
    server.settimeout(SECONDS)
    keeper, _ = server.accept()
    for second in range(SECONDS):
        driving = [a + (b - a) * second / SECONDS for a, b in zip(SERENA, VALLEY_ROAD)]
        try:
            keeper.sendall((report("KDA 123A", *KENCOM) + report("KCB 456B", *driving)).encode())
        except ConnectionError:
            break
        time.sleep(1)
