# Minibus Arrival Board Keeper
Nairobi's minibuses have no timetable. They leave when they're full, and may turn back before the
end of the route. This program keeps the displays at their stops honest. It follows several
operators' position feeds, matches each minibus to a route, and learns recent travel times. It then
sends each stop's display a range of minutes for whatever is really on its way.

A minibus that two feeds report is listed once, and one that's still loading gets no countdown. One
that has passed the stop, turned back or stopped reporting is gone at the next refresh. The program
has only been tried on simulated traffic, so its distances and times are estimates.

## Try it
Build it, and start it with the example's made-up feed, which runs for two minutes:

    stet build -o tmp/minibus-board
    python3 example/feed.py 7501 &
    tmp/minibus-board example/nairobi.json --feed 127.0.0.1:7501 --listen 127.0.0.1:7400

It logs `displays can connect on port 7400`, and then that the feed is `connected`, perhaps after
one `refused`. Now play the display at Hurlingham, in another terminal:

    bash -c 'exec 3<>/dev/tcp/127.0.0.1/7400; echo hurlingham >&3; head -n 3 <&3'

That prints three pictures, 10 s apart, each on one line. Each has one minibus that's getting
nearer, and one that's loading at Kencom. Your times, metres and minutes will differ a little:

    {"stop":"Hurlingham",
     "issued_at":"2027-01-08T20:10:07.922942Z","expires_at":"2027-01-08T20:10:37.922942Z",
     "arrivals":[
      {"status":"coming","plate":"KCB456B","routes":[{"name":"46","to":"Kawangware"}],
       "metres":2112,"min_minutes":3,"max_minutes":14},
      {"status":"loading","plate":"KDA123A","routes":[{"name":"46","to":"Kawangware"}],
       "metres":3267,"at":"Kencom"}]}

Stop the keeper with Ctrl-C.

## Running it
`stet release -o out/minibus-board` proves and tests the program, and makes the build to ship. Give
it `--feed` once for each operator. `--refresh 5s` changes the refresh from 10 s, and `--rows 4`
sends only the four nearest minibuses. It exits with 2 for a mistake in the options or the network,
with 1 if it can't listen, and with 0 after SIGTERM.

**The network** is a JSON file like example/nairobi.json. Each route is one direction, and its path
lists its stops and the road's bends, to within 75 m. Its first stop is its terminus, whose loading
area reaches 120 m, or that stop's `terminus_metres`.

**A feed** is a TCP server that sends a report on each line. `route` is optional, and is a string or
a number of digits alone, such as `111`. A line is skipped if its plate has over 32 letters and
digits, or its route has over 200 bytes. A feed that's silent for a minute is reconnected, so an
idle one should send blank lines.

    {"plate":"KDA 123A","time":"2027-01-08T09:00:00+03:00","lat":-1.288,"lon":36.815,"route":"46"}

**A display** connects, sends its stop's id on a line, and keeps the connection open. It gets a
picture at once and at each refresh, with the nearest minibus first. Each picture replaces the last.
The display has to blank it at `expires_at`, three refreshes later, so it needs a clock.

| `status` | The minibus is | The row also has |
|-|-|-|
| `coming` | moving along the route | `min_minutes` and `max_minutes`, from `issued_at` |
| `loading` | filling up at its terminus | `at`, the stop's name |
| `near` | driving by, into or out of a terminus, or standing at another route's | `at` |
| `waiting` | standing at a stop along the way, or just beyond its point | `at` |
| `held_up` | standing between stops | |

**A warning** on a row says that minibuses have lately been turning back before this stop. A row of
any status can have one, and other rows have no such field.

    "may_turn":{"after":"Fork","turned":2,"of":3}

Here 2 of the last 3 minibuses turned short of this stop, the earliest of them after Fork, and the
other one got here. NOTES.md has the exact rules for this and for everything else.

## Limits
### A passenger may not see a minibus that's coming
- One that pulls up beyond a stop's point may be missing there for a minute, until it's `waiting`.
  It stays missing if it isn't matched, if a feed has it over 100 m beyond, or if it's at its own
  last stop.
- It also stays missing if it's nearer to another stop, such as the one across the road. The stops
  ahead then have it `waiting` at that other stop, even if its route doesn't call there.
- The same goes for a stop that's by any route's terminus. If no feed names the minibus's route,
  standing there makes it `loading` for the route that begins there, and takes it off its own.
- Falling back 75 m is a turn, even at a stop. So a minibus that overshoots and backs up that far is
  unlisted until it drives on, and after 100 m it's listed as going the other way.
- One that queues just outside a loading area, and off the route's road, is on no display.
- One wild position that looks like a turn can hide a minibus, or list it as going the other way.
  That's brief if it's moving, but for one that's standing, it lasts until it drives on.
- A turn that only a quiet feed saw still stands, so a standing minibus stays unlisted.
- A minibus can be missing for a few reports after the tip of a dead end or a hairpin bend, and for
  more if it's slow.
- One that's first seen in a dead end that both directions serve, or that moves there during a
  silence of over 3 minutes, is listed for both inside it, and at neither's later stops until it's
  out. Wild positions as it turns in can give it the wrong direction until then.

### A passenger may see the wrong place or status
- The stop at the tip of a dead end can still list a minibus just after it has started back.
- A minibus that's first seen at a hairpin bend can briefly be listed as going the other way, with a
  countdown at stops that it has passed.
- When its trackers disagree, standing can take 3½ minutes to show. Until then the minibus looks
  like one that's crawling, and keeps its countdown.
- A countdown starts a report or two after a minibus is clear of a terminus, even one that it only
  drove through, and up to 90 s later if a feed that had it there goes silent. Wild positions that
  look like a departure are taken for one.
- A minibus that leaves one terminus, and is soon stuck in traffic beside another, can be shown as
  `loading` at the first, or `near` it.
- One position that's over 40 m out unparks a minibus. At a terminus, it's then `loading` for
  another hour.

### A passenger may get a misleading range
- Ranges leave out waits at stops, even those that every minibus makes.
- Ranges ignore a jam until a minibus has got through it, even while others are `held_up` in it.
- Positions can't tell a rest from a jam. A halt of up to 15 minutes between stops is learned as
  traffic, and widens that leg's ranges. Moving up by over 40 m, or a position that's as far out,
  begins a new halt.

### A passenger may miss a warning, or get a false one
- A turn is learned only if the minibus had plainly been driving the route, and is seen 300 m back
  along it within 5 minutes. One that goes silent, stops to load or goes home by another street is
  missed, and so is a turn near either end of a route or on a stretch that it uses twice.
- Warnings don't say which crews turn, or at what time of day.
- Several wild positions, or one that's 300 m or more ahead, can be taken for turning short.
- With no route name, a turn or a wild position may count on every route that shares the road. So
  crews that finish a short route, and run a little past its last stop, can cause a warning on a
  longer one.
- On a ring, a minibus that reports seldom can be counted as turning short when it finishes a lap.

### An operator should know
- Feeds and displays use plain TCP with no sign-in, so they belong on a private network. A display
  that sends a byte now and then can hold a connection without naming its stop.
- A made-up minibus on a real road is taken for a real one. It's listed, can push real ones out of
  `--rows`, and can cause a warning or crowd one out.
- Only the plate shows that two reports are of one minibus, so "KDA 120A" and "KDA 12OA", with a
  letter O, are two rows.
- Route names have to agree exactly. A feed's "46a" for route 46A hides the minibus, with nothing in
  the log. A second feed with its own word in `route`, such as "Super Metro", takes the minibus off
  the displays at each of its reports.
- Feeds aren't ranked. A tracker that's far behind may hide a minibus briefly, and a turn may be
  noticed one report late. Trackers that are stuck, or over 500 m apart, can hide or misplace it.
- After a feed's last new position for a minibus, that minibus may be missing or misplaced for 90 s,
  and until its next report. Two feeds that pass on one tracker can do this too, since only the
  first copy of a report is a new position.
- The program works on one core. If there isn't time for everything, reports are still taken in,
  and refreshes come later. A display is blank from `expires_at` until its next picture, so choose a
  `--refresh` that leaves time. A feed that floods gets about as much time as all the displays
  together, so it can delay refreshes that already take over half the time.
- Nothing is saved. After a restart, minibuses are matched, and times and turns learned, afresh.

## What's proved
These rules hold for every network, whatever came before, from a report that has been read to a
stop's picture, before `--rows` and the JSON. They leave out late reports, and new plates from a
feed that's at its limit, except where they name them. src/promises.stet has the exact terms.

- **Who is listed.** No plate is listed twice, or while its newest report is over 90 s old or 15 s
  ahead. Otherwise a picture has exactly the minibuses that the keeper takes to be in service, and
  on their way to the stop or pulled up there. Only those that it takes to be moving have a
  countdown.
- **Loading.** A minibus that's reported in a loading area has no countdown until one feed has twice
  put it over 100 m outside, with no nearer report in between. For 90 s after a feed has it there,
  no other feed can give it one.
- **Passing.** A report that's beyond a stop, or off the road, takes the minibus off that stop for
  that route, unless it's in the route's own loading area, or is `waiting` at most 100 m beyond. For
  90 s after a report beyond the stop, no other feed can bring it back, except as so `waiting`.
- **Waiting.** A minibus that's `waiting` at a stop has a row there if it's reporting and matched,
  the keeper has it at most 100 m beyond, and all its routes call there and go on. At or beyond the
  point, that row has `metres` 0 and no warning.
- **Turning back.** When one feed's reports fall back 75 m along a route, at once or slowly, the
  minibus is taken off that route's displays, except as `loading`. How long it stays off is only
  tested.
- **Late reports.** A report is late if its minibus has a fresh one that's at least as new. By
  itself it moves no minibus, puts none on a display and takes none off.
- **Quiet feeds.** However far along the keeper has a minibus, some feed has put it that far whose
  last new position is at most 90 s older than the minibus's latest report.
- **Made-up plates.** However many plates other feeds make up, a minibus stays listed, and its own
  feed's reports of it are still taken. No feed was first to report over 50,000 of the minibuses
  that are remembered.
- **Reports.** None is lost, or changes another minibus's position or routes. An accepted one is
  within the limits on a plate and a route, and isn't at latitude 0, longitude 0.
- **Warnings.** Unless it's waiting at or beyond the point, a minibus has one exactly when, on one
  of its routes, the stop remembers two or more turns of the last hour that it isn't over 100 m
  beyond. `turned` and `of` count each plate once, on a route that has the most.
- **False turns.** A turn can begin only on a route that the minibus has been seen to advance along.
  From a fresh start, one wild position can't do that for one that's otherwise standing or going the
  other way. A report in a route's last stop's loading area calls off a turn on it that doesn't
  count yet.
- **Expiry.** A picture expires after the lifetime that it's given.
- **No crashes.** Taking in a report, making a picture and forgetting minibuses can't panic. Every
  index and sum in the program's own code is safe, except that a feed's count of skipped lines is
  checked at run time. That doesn't cover the libraries for sockets, options and writing JSON.

The proofs take on trust where a latitude and longitude lie along a road. Where a route uses a road
twice, turning back isn't proved, and "beyond" means on both passes. Turning back slowly, and the
90 s after passing, are proved for a route whose name and destination no other has. A minibus that's
silent for 35 minutes is forgotten, and with it that it was loading.

## What's only tested
The proofs mostly say when a minibus must be off a display. Everything else is only tested:
- A minibus that's really on its way is matched to the right route and direction, and has the right
  status and `metres`. The limits above have cases where it isn't.
- Travel times are learned, long halts are left out, and the ranges hold.
- The turns and arrivals that a stop remembers are what crews really did. A warning names the right
  stop, is for the right call, and changes no row's order or minutes.
- Reports are read correctly, and the right route name counts.
- Displays are refreshed, a picture's lifetime is three refreshes, and feeds are reconnected.
- A broken feed or a stuck or noisy display holds up no other, and busy displays hold up no feed.

## Finding your way around
A report passes through these modules of src/, from top to bottom:

| Modules | What they do |
|-|-|
| main, feeds, rota | Read the options and the feeds, and share time with the displays. |
| reports, network, geometry | Parse a report, and place it among the stops and roads. |
| keeper, fleet | Hold all the minibuses, and what their trips have taught. |
| vehicles, fixes | Take one minibus on to its next position. Start at `Vehicle.observe`. |
| signs, sightings, witnesses | Remember what each feed has said of it, for 90 s. |
| termini, halts, activities | Decide whether it's at a terminus or standing, and so its status. |
| runs, tracks | Follow it along each road that it's on, and notice when it turns. |
| reversals, dead_ends, matching | Choose the routes that it may be serving. |
| stopwatch, travel_times | Time its legs, and estimate ranges. |
| journeys, short_turns, warnings | Find which stops it reached or turned short of, and warn. |
| board, stages, displays | Make a stop's picture, and send it. |

src/promises.stet, src/specs/ and src/proofs/ are only for `stet prove`, and are never run.

`stet test` runs the .tests files, which share the town in src/town.tests and the helpers in
src/replays.tests. With `--scripts` it also runs the scripts in test/, which share test/harness.py,
and try the built program at the size of a city and at its limits. slow/busy_city.py is run by hand.
