#!/usr/bin/env python3
"""Runs the built program, $PROGRAM, at the size of a city, over real sockets.

Two feeds each report the same 10,000 minibuses, on 300 routes, to 800 displays.
"""
import asyncio
import json
import math
import signal
import sys
import time

sys.dont_write_bytecode = True
import harness

LINES = 150          # Each has a route out from the centre and a route back.
STOPS = 21           # on each line, 500 m apart, with a bend every 50 m
MINIBUSES = 10_000
DISPLAYS = 800       # This fits under the usual limit of 1,024 open files.
PATIENCE = 100       # seconds


def position(line, metres):
    angle = 2 * math.pi * line / LINES
    degrees = (1000 + metres) / harness.METRES_PER_DEGREE
    return -1.286 + degrees * math.sin(angle), 36.825 + degrees * math.cos(angle)


def network():
    stops, routes = [], []
    for line in range(LINES):
        path = []
        for metres in range(0, (STOPS - 1) * 500 + 1, 50):
            lat, lon = position(line, metres)
            if metres % 500:
                path.append({"bend": [lat, lon]})
            else:
                name = f"s{line}-{metres}"
                stops.append({"id": name, "name": name, "lat": lat, "lon": lon})
                path.append({"stop": name})
        routes += [{"name": str(line), "path": path}, {"name": str(line), "path": path[::-1]}]
    return {"stops": stops, "routes": routes}


def whereabouts(minibus, step):
    """Returns its line, and how far out it is. The first on each line is loading."""
    place, line = divmod(minibus, LINES)
    return line, 0 if place == 0 else 505 + place * 100 + step * 150


def report(minibus, step, plate, start):
    line, metres = whereabouts(minibus, step)
    when = start + (step - 2) * 5
    return harness.report(plate.format(minibus), when, position(line, metres), str(line))


def expected(line, stop_metres):
    """The plates and statuses that a stop should show, the nearest first."""
    places = [(whereabouts(n, 2)[1], n) for n in range(line, MINIBUSES, LINES)]
    return [
        (f"KDA{n}", "coming" if metres else "loading")
        for metres, n in sorted(places, reverse=True)
        if metres <= stop_metres
    ]


async def display(number):
    line, stop_metres = number % LINES, 2000 + number // LINES * 1500
    reader, writer = await asyncio.open_connection(harness.HOST, harness.PORT, limit=1 << 22)
    writer.write(f"s{line}-{stop_metres}\n".encode())
    while True:
        picture = json.loads(await reader.readline())
        shown = [(arrival["plate"], arrival["status"]) for arrival in picture["arrivals"]]
        assert len(dict(shown)) == len(shown), picture
        if shown == expected(line, stop_metres):
            return writer.close()


async def feed(server, plate, start):
    """Sends all its reports and hangs up, each time that the keeper connects."""
    lines = b"".join(report(n, step, plate, start) for step in range(3) for n in range(MINIBUSES))

    async def serve(_, writer):
        writer.write(lines)
        await writer.drain()
        writer.close()

    return await asyncio.start_server(serve, sock=server)


async def main(servers):
    start = time.time()
    first = await feed(servers[0], "KDA {}", start)
    second = await feed(servers[1], "kda-{}", start)
    try:
        with harness.running_keeper(network(), "--refresh", "5s") as keeper:
            await asyncio.gather(*(display(number) for number in range(DISPLAYS)))
            print(f"every display was right after {time.time() - start:.1f} s")
            keeper.send_signal(signal.SIGTERM)
            assert await asyncio.to_thread(keeper.wait) == 0
    finally:
        first.close()
        second.close()


if __name__ == "__main__":
    with harness.feed_servers() as listening:
        asyncio.run(asyncio.wait_for(main(listening), PATIENCE))
