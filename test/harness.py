"""Starts the built program, $PROGRAM, and plays its feeds and displays, for the scripts here."""
import json
import os
import socket
import subprocess
import time
from contextlib import contextmanager
from datetime import datetime, timezone

HOST = "127.0.0.1"
PORT = int(os.environ["PORT"])
FEED_PORTS = PORT + 1, PORT + 2
PATIENCE = 60  # seconds, which is less than a report stays fresh
METRES_PER_DEGREE = 111_195

# The program's limits on one feed.
MOST_PLATES = 50_000
LONGEST_ROUTE = "R" * 200


@contextmanager
def feed_servers():
    """Listens as both feeds. Without this, the keeper finds them down."""
    first, second = (socket.create_server((HOST, port)) for port in FEED_PORTS)
    with first, second:
        for server in first, second:
            server.settimeout(PATIENCE)
        yield first, second


def accept_feeds(servers, patience=PATIENCE):
    """Returns each feed's connection from the keeper."""
    feeds = [server.accept()[0] for server in servers]
    for feed in feeds:
        feed.settimeout(patience)
    return feeds


@contextmanager
def running_keeper(network, *options):
    """Gives the keeper's process once displays can connect, and kills it afterward."""
    with open("network.json", "w") as file:
        json.dump(network, file)

    feeds = [word for port in FEED_PORTS for word in ("--feed", f"{HOST}:{port}")]
    command = [os.environ["PROGRAM"], "network.json", "--listen", f"{HOST}:{PORT}", *feeds]
    with open("log", "w") as log:
        keeper = subprocess.Popen([*command, *options], stderr=log)
    try:
        deadline = time.monotonic() + PATIENCE
        while not logged("displays can connect"):
            assert keeper.poll() is None and time.monotonic() < deadline, "it didn't start"
            time.sleep(0.02)
        yield keeper
    finally:
        keeper.kill()
        keeper.wait()


def logged(text):
    """Returns the lines of the keeper's log that have this text."""
    with open("log") as log:
        return [line for line in log if text in line]


def east_of_town(metres):
    return 0, metres / METRES_PER_DEGREE


def town(route):
    """Returns a network whose one route runs east, by three stops that are 1 km apart."""
    stops = []
    for number, name in enumerate(["town", "market", "fork"]):
        lat, lon = east_of_town(number * 1000)
        stops.append({"id": name, "name": name, "lat": lat, "lon": lon})
    path = [{"stop": stop["id"]} for stop in stops]
    return {"stops": stops, "routes": [{"name": route, "path": path}]}


def report(plate, when, position, route=None):
    """Returns a feed's line. It's built by hand, since some scripts need thousands a second."""
    stamp = datetime.fromtimestamp(when, timezone.utc).isoformat()
    lat, lon = position
    name = f',"route":"{route}"' if route else ""
    return f'{{"plate":"{plate}","time":"{stamp}","lat":{lat},"lon":{lon}{name}}}\n'.encode()


def fill_to_limits(feed, letter, trip):
    """Sends the most minibuses that a feed may, with the longest plates and route name.

    Each makes the same trip, which lists each report's age in seconds and its metres east of Town.
    """
    with feed.makefile("wb") as lines:
        for number in range(MOST_PLATES):
            plate, now = f"{letter}{number:031}", time.time()
            for age, east in trip:
                lines.write(report(plate, now - age, east_of_town(east), LONGEST_ROUTE))


def display(stop_id, patience=PATIENCE):
    connection = socket.create_connection((HOST, PORT), patience)
    connection.sendall(f"{stop_id}\n".encode())
    return connection


def wait_for_picture(stop_id, is_right, patience=PATIENCE):
    """Looks at a stop again and again, until its picture is right."""
    deadline = time.monotonic() + patience
    while time.monotonic() < deadline:
        with display(stop_id, patience) as glance, glance.makefile() as lines:
            if is_right(json.loads(lines.readline())):
                return
        time.sleep(0.2)
    raise AssertionError(f"{stop_id} never had the right picture")
