#!/usr/bin/env python3
"""Runs the built program, $PROGRAM, at the size of a city, over real sockets.

Two feeds each report the same 10,000 minibuses, on 300 routes, to 800 displays.
"""
import asyncio
import json
import math
import os
import signal
import time
from datetime import datetime, timezone

LINES = 150          # Each has a route out from the centre and a route back.
STOPS = 21           # on each line, 500 m apart, with a bend every 50 m
MINIBUSES = 10_000
DISPLAYS = 800       # This fits under the usual limit of 1,024 open files.
PORT = int(os.environ["PORT"])
PATIENCE = 100       # seconds


def position(line, metres):
    angle = 2 * math.pi * line / LINES
    degrees = (1000 + metres) / 111_195
    return -1.286 + degrees * math.sin(angle), 36.825 + degrees * math.cos(angle)


def network():
    stops, routes = [], []
    for line in range(LINES):
        path = []
        for metres in range(0, (STOPS - 1) * 500 + 1, 50):
            lat, lon = position(line, metres)
            if metres % 500:
                path.append({"bend": [lat, lon]})
            else:
                name = f"s{line}-{metres}"
                stops.append({"id": name, "name": name, "lat": lat, "lon": lon})
                path.append({"stop": name})
        routes += [{"name": str(line), "path": path}, {"name": str(line), "path": path[::-1]}]
    return {"stops": stops, "routes": routes}


def whereabouts(minibus, step):
    """Returns its line, and how far out it is. The first on each line is loading."""
    place, line = divmod(minibus, LINES)
    return line, 0 if place == 0 else 505 + place * 100 + step * 150


def report(minibus, step, plate, start):
    line, metres = whereabouts(minibus, step)
    lat, lon = position(line, metres)
    when = datetime.fromtimestamp(start + (step - 2) * 5, timezone.utc).isoformat()
    fields = {"plate": plate.format(minibus), "time": when, "lat": lat, "lon": lon}
    return json.dumps(fields | {"route": str(line)}) + "\n"


def expected(line, stop_metres):
    """The plates and statuses that a stop should show, the nearest first."""
    places = [(whereabouts(n, 2)[1], n) for n in range(line, MINIBUSES, LINES)]
    return [
        (f"KDA{n}", "coming" if metres else "loading")
        for metres, n in sorted(places, reverse=True)
        if metres <= stop_metres
    ]


async def display(number):
    line, stop_metres = number % LINES, 2000 + number // LINES * 1500
    reader, writer = await asyncio.open_connection("127.0.0.1", PORT, limit=1 << 22)
    writer.write(f"s{line}-{stop_metres}\n".encode())
    while True:
        picture = json.loads(await reader.readline())
        shown = [(arrival["plate"], arrival["status"]) for arrival in picture["arrivals"]]
        assert len(dict(shown)) == len(shown), picture
        if shown == expected(line, stop_metres):
            return writer.close()


async def feed(port, plate, start):
    text = "".join(report(n, step, plate, start) for step in range(3) for n in range(MINIBUSES))

    async def serve(_, writer):
        writer.write(text.encode())
        await writer.drain()
        writer.close()

    return await asyncio.start_server(serve, "127.0.0.1", port)


async def main():
    with open("city.json", "w") as file:
        json.dump(network(), file)

    start = time.time()
    feeds = [await feed(PORT + 1, "KDA {}", start), await feed(PORT + 2, "kda-{}", start)]
    keeper = await asyncio.create_subprocess_exec(
        os.environ["PROGRAM"], "city.json", "--listen", f"127.0.0.1:{PORT}", "--refresh", "5s",
        "--feed", f"127.0.0.1:{PORT + 1}", "--feed", f"127.0.0.1:{PORT + 2}",
        stderr=asyncio.subprocess.PIPE,
    )
    try:
        while b"displays can connect" not in (logged := await keeper.stderr.readline()):
            assert logged, "it didn't start"
        await asyncio.gather(*(display(number) for number in range(DISPLAYS)))
        print(f"every display was right after {time.time() - start:.1f} s")
        keeper.send_signal(signal.SIGTERM)
        assert await keeper.wait() == 0
    finally:
        if keeper.returncode is None:
            keeper.kill()
        for server in feeds:
            server.close()


if __name__ == "__main__":
    asyncio.run(asyncio.wait_for(main(), PATIENCE))
