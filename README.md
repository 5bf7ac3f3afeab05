# Minibus Arrival Board Keeper
Keeps stop displays honest for minibuses that have no timetable. It follows several operators'
position feeds, matches each minibus to a route, learns recent travel times, and sends each stop's
display a range of minutes for whatever is really on its way.

## Running it
Build it, and start it with the example's made-up feed:

    stet release -o out/minibus-board
    python3 example/feed.py 7501 &
    out/minibus-board example/nairobi.json --feed 127.0.0.1:7501 --listen 127.0.0.1:7400

Then play a display, in another terminal. The driving minibus appears once it has covered 100 m.

    bash -c 'exec 3<>/dev/tcp/127.0.0.1/7400; echo hurlingham >&3; head -n 3 <&3'

Give `--feed` once for each operator. `--refresh 5s` changes the refresh from 10 s, and `--rows 4`
sends only the four nearest minibuses. It exits with 2 for a mistake in the options or the network,
1 if it can't listen, and 0 after SIGTERM.

**The network** is a JSON file like example/nairobi.json. Each route is one direction, and its path
lists its stops and the road's bends, to within 75 m. Its first stop is its terminus, whose loading
area reaches 120 m, or that stop's `terminus_metres`.

**A feed** is a TCP server that sends a report on each line. `route` is optional. A feed that's
silent for a minute is reconnected, so an idle one should send blank lines.

    {"plate":"KDA 123A","time":"2027-01-08T09:00:00+03:00","lat":-1.288,"lon":36.815,"route":"46"}

**A display** connects, sends its stop's id on a line, and keeps the connection open. It gets a line
of JSON at once and at each refresh. Each replaces the last, and the display has to blank it at
`expires_at`, three refreshes later, so it needs a clock. This one is spread over several lines:

    {"stop":"Hurlingham","issued_at":"2027-01-08T06:00:00.000Z","expires_at":"2027-01-08T06:00:30.000Z",
     "arrivals":[{"status":"coming","plate":"KCB456B","routes":[{"name":"46","to":"Kawangware"}],
                  "metres":1935,"min_minutes":2,"max_minutes":13}]}

| `status` | The minibus is | With |
|-|-|-|
| `coming` | moving along the route | `min_minutes` and `max_minutes`, from `issued_at` |
| `loading` | filling up at its terminus | `at`, the stop's name |
| `near` | driving by, into or out of a terminus, where it may yet stop to load | `at` |
| `waiting` | standing at a stop along the way | `at` |
| `held_up` | standing between stops | |

Arrivals come nearest first. NOTES.md has the exact distances and times.

## What's proved
These are about the picture that's made for a stop, and the state that it's made from.
- No plate is listed twice. That two spellings of a plate become one is only tested.
- A minibus whose last position is in any terminus's loading area has no countdown, and nor does
  any other that's not classed as moving. Telling standing from moving, and that creeping just
  outside the area isn't leaving, are only tested.
- A minibus is listed exactly when its last report is at most 90 s old (or 15 s ahead), it isn't
  parked, it's matched, and the stop is still ahead on each route that it's matched to.
- Unless it's loading or parked, a minibus stays matched to a route only if its latest position is on
  that road and isn't a turn back, and its progress there is the furthest that it has been seen.
  Placing a position along a road, and choosing among routes, are only tested.
- Once a report is taken in, that minibus's last position is at least as new as it.
- A picture expires at the time it's made plus the lifetime that it's given.

## What's only tested
Everything else: reading reports, learning travel times, the ranges, `--rows`, the JSON that's sent,
refreshes, reconnecting, and that a broken feed or a stuck display holds up no other. The ranges
have been tried on simulated traffic, and not on real traces. Indexes and arithmetic that the
compiler couldn't prove safe are checked at run time.

src/passengers.tests checks the displays against where a minibus really is, src/main.tests runs the
whole program on a simulated network, and test/city.py runs the built one with 10,000 minibuses, 300
routes and 800 displays.
