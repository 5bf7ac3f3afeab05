# Minibus Arrival Board Keeper
Keeps stop displays honest for minibuses that have no timetable. It follows several operators'
position feeds, matches each minibus to a route, learns recent travel times, and sends each stop's
display a range of minutes for whatever is really on its way.

## Running it
Build it, and start it with the example's made-up feed:

    stet release -o out/minibus-board
    python3 example/feed.py 7501 &
    out/minibus-board example/nairobi.json --feed 127.0.0.1:7501 --listen 127.0.0.1:7400

Then play a display, in another terminal. The driving minibus appears once it has covered 100 m.

    bash -c 'exec 3<>/dev/tcp/127.0.0.1/7400; echo hurlingham >&3; head -n 3 <&3'

Give `--feed` once for each operator. `--refresh 5s` changes the refresh from 10 s, and `--rows 4`
sends only the four nearest minibuses. It exits with 2 for a mistake in the options or the network,
1 if it can't listen, and 0 after SIGTERM.

**The network** is a JSON file like example/nairobi.json. Each route is one direction, and its path
lists its stops and the road's bends, to within 75 m. Its first stop is its terminus, whose loading
area reaches 120 m, or that stop's `terminus_metres`.

**A feed** is a TCP server that sends a report on each line. `route` is optional, and is a string or
a number of digits alone, such as `111`. A line is skipped if its plate has over 32 letters and
digits, or its route over 200 bytes. A feed that's silent for a minute is reconnected, so an idle
one should send blank lines.

    {"plate":"KDA 123A","time":"2027-01-08T09:00:00+03:00","lat":-1.288,"lon":36.815,"route":"46"}

**A display** connects, sends its stop's id on a line, and keeps the connection open. It gets a line
of JSON at once and at each refresh. Each replaces the last, and the display has to blank it at
`expires_at`, three refreshes later, so it needs a clock. This one is spread over several lines:

    {"stop":"Hurlingham","issued_at":"2027-01-08T06:00:00.000Z","expires_at":"2027-01-08T06:00:30.000Z",
     "arrivals":[{"status":"coming","plate":"KCB456B","routes":[{"name":"46","to":"Kawangware"}],
                  "metres":1935,"min_minutes":2,"max_minutes":13}]}

| `status` | The minibus is | With |
|-|-|-|
| `coming` | moving along the route | `min_minutes` and `max_minutes`, from `issued_at` |
| `loading` | filling up at its terminus | `at`, the stop's name |
| `near` | driving by, into or out of a terminus, or standing at another route's | `at` |
| `waiting` | standing at a stop along the way | `at` |
| `held_up` | standing between stops | |

Arrivals come nearest first. A minibus that's `waiting` at a stop is on that stop's own display,
even if it stands a little beyond the stop's point. Once it has come as far as the point, its
`metres` is 0 and it has no warning. NOTES.md has the exact distances and times.

**A warning** says that minibuses have lately been turning back before this stop. A row of any
status can have one, and other rows have no such field. It changes nothing else in the message.

    "may_turn":{"after":"Fork","turned":2,"of":3}

Here 2 of 3 minibuses turned short of this stop, the earliest of them after Fork, and the other one
got here. Each route's stops remember the last 10 minibuses for an hour, each by its latest outcome.
A turn is left out of both numbers once the listed minibus is over 100 m beyond its place, and it
takes two turns to warn. A turn counts if one feed had seen the minibus make three advances of 100 m
along the route, and two reports in a row from one feed then have it 300 m back, within 5 minutes.

These aren't learned:
- A minibus that goes silent, or leaves the road for good, even if it goes home by another street.
- A real turn after fewer than three advances. They're counted again whenever the minibus falls back
  75 m, leaves the road, ends a trip, jumps or is silent for over 3 minutes.
- A turn within `terminus_metres` plus 100 m of either end of a route, or on a stretch that a route
  uses twice.
- A turn after which it takes over 5 minutes to get 300 m back, such as by stopping to load, or in
  which it jumps, is silent for over 3 minutes, or is matched to the route again.
- A minibus that leaves the road and is then seen in its last stop's loading area. It didn't turn
  short, but it isn't counted as getting there either.
- A turn on one route if, before that counts, the minibus is seen off its road and on another route
  that it had been matched to. It's taken to have been serving the other.
- Which crews turn, or at what time of day.
- Anything from before a restart.

## Limits
- Feeds and displays use plain TCP with no sign-in, so they belong on a private network.
- It works on one core. If there isn't time for everything, reports are still taken in as they
  arrive, and refreshes come later. A display is blank from `expires_at` until its next picture, so
  choose a `--refresh` that leaves time. A feed that floods gets about as much time as all the
  displays together, so it can delay refreshes that already take over half the time.
- The plate is the only thing by which two reports are known to be of one minibus.
- The distances and times are estimates, and stand until there are real traces.
- A countdown starts a report or two after a minibus is clear of a terminus, even one that it only
  drove through, and up to 90 s later if a feed that had it there goes silent.
- A minibus that pulls up beyond a stop's point may be missing from that stop in its first minute
  there, since it isn't `waiting` yet. It stays missing if it isn't matched, if a feed has it over
  100 m beyond, if it's nearer to another stop, or if it's by any route's terminus or at its own
  last stop.
- A minibus that's first seen in a dead end that both directions serve, or that moves there during a
  silence of over 3 minutes, is listed for both inside it, and at neither's later stops until it's
  out. Wild positions as it turns in can give it the wrong direction until then.
- Positions can't tell a rest from a jam. A halt of up to 15 minutes between stops is learned as
  traffic, and widens that leg's ranges. After a longer one, the trip over that leg isn't learned.
  Moving up by over 40 m, or a position that's as far out, begins a new halt.
- Feeds aren't ranked. A tracker that's far behind may hide a minibus briefly, and a turn may be
  noticed one report late.
- After a feed's last new position for a minibus, that minibus may be missing or misplaced for 90 s,
  and until its next report. Two feeds that pass on one tracker can do this too, since only the
  first copy of a report is a new position.
- A turn that only a quiet feed saw still stands. So a minibus that's standing stays unlisted until
  it drives on, even if the turn was a wild position.
- When trackers disagree, standing can take 3½ minutes to show. Until then the minibus looks like
  one that's crawling, and keeps its countdown.
- Trackers that are over 500 m apart, or stuck, can hide a minibus or show it in the wrong place.
- Wild positions that look like a departure are taken for one. One that looks like a turn can
  hide a minibus, or list it as going the other way. That's brief if it's moving, but for one that's
  standing, it lasts until it drives on.
- Positions alone can't always tell a wild one from a turn. Several wild positions, or one that's
  300 m or more ahead, can still be taken for turning short.
- With no route name, a turn may count on every route that the minibus is matched to. So can a wild
  position on a shared road, and reaching one route's last stop calls off only that route's turn.
- A made-up minibus on a real road is taken for a real one. Such minibuses are listed, can push real
  ones out of `--rows`, and can cause a warning or crowd one out.

## What's proved
These hold for every network, whatever came before. They begin at a report that has been read, and
end at a stop's picture, before `--rows` and the JSON that's sent. src/promises.stet states the
first eight. "Reported" leaves out late reports, and new plates from a feed that's at its limit.

Most of them say when a minibus must be off a display. That one which is really on its way is
listed, in the right place and direction, is only tested, and REVIEWS.md has cases where it isn't.

- **Loading.** Once a minibus is reported in a loading area, it has no countdown until one feed has
  twice put it over 100 m outside, with no nearer report in between. For 90 s after a feed has it
  there, no other feed can give it one.
- **Passing.** A report that's beyond a stop, or off the road, takes the minibus off that stop for
  that route, unless it's in the route's own loading area. For 90 s after a report beyond the stop,
  no other feed can bring it back. But if that was at most 100 m beyond, it may be listed as
  `waiting` at that stop, with `metres` 0.
- **Waiting at my stop.** A minibus that's `waiting` there never has two rows there, or a countdown.
  It does have a row if it's reporting and matched, all its routes call there and go on, and the
  keeper has it at most 100 m beyond the point. At or beyond the point, that row has `metres` 0 and
  no warning.
- **Turning back.** If a minibus's next report is from the same feed, and 75 m back along a route,
  that takes it off the route's displays, except as `loading`. A smaller step back doesn't return it
  to a stop that it had just passed, except as `waiting` there, from less than 135 m beyond.
- **Turning back slowly.** If one feed's reports fall back 75 m in smaller steps, it's taken off for
  that route at some point on the way, except as `loading`, whatever other feeds say. How long it
  stays off after either kind of turn is only tested.
- **Silence.** A minibus isn't listed once its newest report is over 90 s old.
- **Late reports.** A report is late if its minibus has a fresh one that's at least as new. By
  itself it moves no minibus, puts none on a display, keeps none there longer and takes none off.
  What its route name does at the next report is only tested.
- **Quiet feeds.** However far along a route the keeper has a minibus, some feed has put it that far
  whose last new position is at most 90 s older than the minibus's latest report. That it's listed
  again once a feed has gone quiet, and in which direction, is only tested.
- **Made-up plates.** However many other plates the other feeds report, a minibus stays in the
  pictures that it's in, and its own feed's newer report of it is still taken. So is a first report,
  if that feed isn't at its own limit.
- **Who is listed.** No plate is listed twice. A minibus is listed exactly when its last report is
  at most 90 s old (or 15 s ahead), it's matched and isn't parked, and the keeper has it either no
  further on than the stop on all its routes, or pulled up there as NOTES.md says. It has a
  countdown exactly when the keeper also takes it to be moving. Warnings have no part in either.
- **Warnings.** A row has one exactly when, on one of its routes, the stop remembers at least two
  turns of the last hour that the minibus isn't over 100 m beyond. `turned` and `of` are the counts
  of a route that has the most. A minibus that's waiting at or beyond this stop's point has none.
- **One minibus alone causes no warning.** At each stop, a route remembers what came of at most 10
  minibuses, and a plate's new outcome replaces its old one.
- **Advances.** A turn can begin only on a route along which the minibus has made enough advances.
  From the start of the count, one wild position can't make enough for a minibus that's otherwise
  standing or going the other way. That it takes exactly three, when the count starts again, and
  wild positions on whole trips are only tested.
- **The last stop's yard.** A report in the loading area of a route's last stop calls off any turn
  of that minibus on that route that doesn't count yet.
- **No report is lost,** unless its minibus has one that's at least as new, or its plate is new and
  its feed is at its limit. A report changes no other minibus's position or routes.
- **Limits on a feed.** At most 50,000 of the remembered minibuses were first reported by any one
  feed. An accepted line has at most 32 letters and digits in its plate, in capitals, and 200 bytes
  in its route, and isn't at latitude 0, longitude 0.
- **Expiry.** A picture expires after the lifetime that it's given. That this is three refreshes is
  only tested.
- Taking in a report, making a picture and forgetting silent minibuses can't panic.

Where the proofs stop:
- They take on trust how a latitude and longitude become a point, and where that lies along a road.
- The keeper may have a minibus further along than it is. Nothing proved limits how far, if a feed
  that's still reporting has put it there.
- They don't show that a minibus gets matched, or to the right route, that it has the right status,
  or that its minutes are right, or any `metres` but the 0 above.
- They don't show that the turns and arrivals that a stop remembers are what crews really did.
- On a road that a route uses twice, turning back isn't proved, and "beyond" means on both passes.
  Which of two calls at one stop a warning is for is only tested.
- Turning back slowly, and the 90 s after passing, are proved for a route whose name and destination
  no other has.
- A minibus that's silent for 35 minutes is forgotten, and with it that it was loading. It's proved
  not to be forgotten sooner.

## What's only tested
All that the proofs stop at, and everything else: reading reports, that a lagging tracker doesn't
make a minibus flicker or undo a turn, which route name counts, when a minibus is standing or
waiting, that a silence counts toward parking, that a through minibus keeps its route, and one in a
dead end its direction, learning travel times, that a long halt isn't learned, the ranges, noticing
that a minibus has reached a stop, turned short or taken another branch, a warning's `after` and
which route wins a tie, that a warning changes no row's order or minutes, refreshes, reconnecting,
that a broken feed or a stuck or noisy display holds up no other, and that busy displays hold up no
feed. It has all been tried on simulated traffic, and not on real traces.

Every index and sum in the program's own code is proved safe, except that a feed's count of skipped
lines is checked at run time to fit in 64 bits. The proof doesn't cover the libraries for sockets,
options and writing JSON.

src/passengers.tests and src/traffic.tests check the displays against where minibuses really are,
the second with GPS error, a tracker that lags by up to 30 s, and a route that uses a road twice.
src/real_feeds.tests tries trackers that lose their fix, go quiet or run late.
src/quiet_feeds.tests compares the displays with those of a keeper that never heard a quiet feed.
src/dead_ends.tests compares them with those of a network whose route runs only one way.
src/standing.tests has minibuses that creep about a stop, and trackers that take turns.
src/rests.tests checks which halts are learned.
src/turning_short.tests checks the warnings against what crews really did, and src/false_turns.tests
looks for turns that nobody made, with a wild position or a yard beside the road.
src/stages.tests has minibuses that pull up on either side of a stop's point, with GPS error.
src/main.tests runs the whole program on a simulated network, and test/city.py runs the built one
with 10,000 minibuses, 300 routes and 800 displays. test/flood.py floods it from displays,
test/plates.py with 300,000 made-up plates, test/turns.py with 50,000 minibuses that turn short, and
test/stages.py with 100,000 that wait at one stop. test/busy.py gives it more to do than it has time
for, in four ways. slow/busy_city.py, which is run by hand, has a display at each of 3,150 stops.
