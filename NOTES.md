# Notes
These are the program's rules. README.md has the formats, the known limits and what's proved.

## Rules that must always hold
1. A minibus appears only once on a display, however many feeds report it.
2. A minibus that's loading at the terminus, or waiting at a stop, never gets a countdown.
3. A minibus that has passed my stop, turned back or stopped reporting is gone at the next refresh.
   One that has pulled up at my stop, and is `waiting` a little beyond its point, hasn't passed it.
4. Every message expires by itself, and a display that reconnects gets only the current picture.
5. A broken feed or a stuck display doesn't hold up the others, and busy displays never keep a feed
   from being read.
6. A report of latitude 0, longitude 0 changes nothing on any display.
7. A late report never moves a minibus, keeps it fresh, or brings it back to a stop that it has
   passed.
8. A feed that went quiet over 90 s before a minibus's latest report never holds it in the wrong
   place.
9. A feed that makes up plates never costs another feed a minibus. That doesn't cover a display's
   rows or warnings.
10. No minibus counts twice in one warning, however many feeds report it or trips it makes, so one
    alone never causes a warning.
11. A warning never rests on a turn that the listed minibus has left over 100 m behind, or on a
    minibus whose latest outcome at that call was to reach my stop.
12. A warning never adds, hides or reorders a minibus, or changes its status or countdown.
13. One wild position never makes a minibus count as turning short on a route that it wasn't
    driving, such as the way home. With no route name, it's driving all that it's matched to.
14. A halt of over 15 minutes between stops is never learned as travel time.

## Other rules
### Reports
- Plates are compared, and shown, in capitals with only their letters and digits. A route name is
  trimmed before it's measured or compared.
- Of all the feeds' positions for a minibus, the newest counts. Any other is late, even if it's as
  new.
- A line that's malformed, over 64 KB, over 90 s old, over 15 s ahead or at exactly 0, 0 is skipped
  whole. So is a new plate from a feed that's at its limit. Each feed logs that at most once a
  minute.
- A minibus counts toward the limit of the feed that first reported it, even once only others do.
  It's forgotten within a minute of when its newest report is 35 minutes old.
- A feed that's down is tried again forever, at first within 1 s and at last within 30 s.
- After 3 minutes' silence, or a jump of over 250 m plus 40 m for each second, a minibus is matched
  afresh. Between two feeds' positions, it's 500 m plus 40 m for each second.

### Matching
- A minibus is matched once it has driven 100 m forward along a route. It loses the route if it goes
  more than 75 m off the road, or falls back 75 m. After a turn, it's shown at the stops behind it
  once it matches a route going that way.
- Each feed's positions are compared only with its own, and the minibus is as far along as any feed
  has put it. From its next report, "any feed" leaves out one whose last new position is over 90 s
  older than that. It keeps its route, and can come back to a stop that only that feed had it
  beyond.
- A feed's putting it beyond a stop keeps it off that display for 90 s, even across a detour or
  being matched afresh, unless the same feed puts it back or it has pulled up there.
- The first time that a feed puts it 225 m behind the others, it may have turned, so it loses the
  route until a feed shows it going forward. What this feed had shown before will do, once those
  that had it that far ahead have gone quiet.
- Once a feed has seen it turn, it isn't matched to that route again until that feed has seen it
  drive forward, or 90 s have passed.
- On a shared road, the route that it has followed for longest wins. Any within 300 m of that are
  listed too, and it's then shown only at the stops that they all have ahead, or where it has
  pulled up.
- Where a route uses a road twice, the minibus's direction decides which pass it's on.
- In a dead end, it keeps the direction that it came in with. If it came in as one route does, it
  isn't matched to any that it entered by the way out, or to another direction of the same name that
  it wasn't on the road of. That ends on a stretch that's used once, other than a loop at the far
  end that both go round.
- That direction outlasts one position outside, a jump or leaving the road, but a silence of over 3
  minutes only if it ends within 40 m. One that's first seen within 25 m of the mouth has none.

### Route names
- If a feed names a route, the minibus is shown only on routes of that name.
- A feed's word is the name, or lack of one, in its own newest report, even if that's late. Being
  matched afresh doesn't end it.
- Of the feeds' names, the latest-dated wins, and on a tie, the first heard. If that feed then
  leaves its name out, the next one wins.
- A name lapses 90 s after its own report's time. That, and a late report's word, show at the
  minibus's next newer report.
- Stops are passed route by route. A name, late or not, can list a minibus at a stop that it has
  driven by only if that's still ahead on the named route, or is where it's loading or waiting.

### Standing
- A minibus that stays within 40 m of a place for a minute is standing. After an hour it's parked,
  and isn't shown. Feeds needn't agree on the place, but it stops counting 90 s after the minibus
  was last seen there.
- It's also standing while each tracker keeps it within 40 m of where that tracker had it, however
  they take turns, if they're up to 100 m apart and aren't all silent for over 3 minutes. A
  tracker's first position counts as keeping it there. So does its first since the halt began, once
  another has seen the minibus stay. That shows at a report whose own tracker has had it there for a
  minute, or once the halt has lasted a minute for each 40 m between the trackers.
- If it reports after over 3 minutes' silence, within 40 m of its last position or of where it was
  standing, it has stood there throughout, which counts toward the hour.
- A standing minibus is `waiting` at the nearest stop within 60 m of the place that it has stayed at
  for longest, if that's a minute and the place still counts. Failing that, it's `waiting` at the
  nearest stop that's within 60 m of all its positions of the last minute, including one that's just
  60 s old. Otherwise it's `held_up`. Of two stops that are as near, it's the first in the network.

### At a terminus
- Standing at a terminus ends a trip, and the minibus is then loading for the routes that begin
  there. But one that's matched to the route that a feed names keeps it, as `near`, while it's over
  100 m outside the loading area of every route of that name, and until it's parked.
- It has left a terminus once each feed that had it there in the last 90 s, and at least one, has
  twice put it over 100 m outside every loading area, with no nearer report in between. Being
  matched afresh isn't leaving.
- If it's next seen just outside another terminus, over 90 s later, it's `near` that one once it's
  matched. It's `loading` there only if it enters the area.

### At its own stop
Distances from here on are along the route.
- A `waiting` minibus has come as far as its stop's point once any feed has put it there, on any of
  its routes. It has passed the stop once any feed has put it over 100 m beyond, which is the 60 m
  of `waiting` and the 40 m of standing.
- If it came less than 135 m beyond, and backs up by less than the 75 m that make a turn, it's
  listed while the furthest of the feeds' latest positions of the last 90 s is within 100 m of the
  point. Where the road comes by twice, that's only on the first pass.
- Where a route calls at the stop twice, it's standing at the nearer call, or on a tie, the first.
  On a pass that doesn't call there, it's listed only for a call that's still ahead.
- Each of its routes has to call there. If the call is the last on any of them, it's listed only
  while they all have the stop ahead.

### Ranges
- A leg's range runs from 15% under the quickest to 15% over the slowest of its last 8 trips within
  45 minutes. With fewer than 3, it also covers 40 km/h to 10 km/h.
- The late end has 45 s added for a halt, the early end has the report's age taken off, and both are
  rounded outward.
- A trip teaches every route that the minibus drove along, whatever its name. Time in traffic
  counts, but not time that's spent `loading`, `waiting` or standing at another route's terminus.
- After a halt of over 15 minutes between stops, matched or not, and even if it was parked, its trip
  over that leg isn't learned on any route. Its later legs are.

### Reaching a stop, and turning short
- A minibus that's already matched to a route, and not `loading`, reaches a stop at the report that
  brings it within 120 m, or for the last stop, within that stop's `terminus_metres` plus 100 m. One
  that's first matched nearer than that has no outcome there.
- If a minibus that isn't `loading` loses all its routes at one report, the furthest that it has
  come by then is the turn's place. Silence, or leaving the road for good, counts neither way.
- A turn counts nowhere if its place is within `terminus_metres` plus 100 m of either end of any of
  the routes that were lost, or on a stretch that any of them uses twice, such as a dead end.
- It can count only on those routes along which one feed had seen three advances, before the report
  that lost them. An advance is a report that's at least 100 m further along than that feed's last
  advance, or else its first position. Late reports play no part in any of this.
- All the feeds' counts on a route start again when the minibus falls back 75 m along it by any
  feed's account, leaves its road, ends a trip or is matched afresh. That report is its feed's first
  position, if it's on the road, and each other feed's is its next.
- Where a route uses a road twice, each pass has its own counts. A short cut that skips more of the
  route than the minibus could have driven is leaving its road.
- The turn counts, on each such route, once two reports in a row from one feed put it on that road
  at least 300 m behind the furthest that this feed had it. The second has to be within 5 minutes of
  losing the route.
- A feed that lags can still raise its own furthest after the route is lost, but only as far as the
  turn's place. Where the road comes by twice, a report is on the pass that's nearest to that place.
- Until it counts, a turn on a route is called off by any of these reports, even the one that loses
  the route or would make the turn count. None of them adds an outcome by itself.
  - One matches the minibus to that route again, even as `loading`, or matches it afresh.
  - One is within `terminus_metres` of the route's last stop, in a straight line.
  - One is off that route's road, and on that of another that the minibus had been matched to since
    it previously lost them all. Rule 13 needs this where two routes part.

### Warnings
- Each call of each route remembers outcomes: a minibus reached it, or turned short of it. A turn is
  an outcome for every stop that isn't reached by its place. Reaching Fork on route 46 doesn't clear
  a turn short of Fork on route 111.
- A plate's new outcome replaces its old one at that call. The 10 that were settled last are kept,
  in the order that their reports were heard, each for an hour from its report's own time.
- A row's warning comes from its minibus's next call at the stop. Turns that it's over 100 m beyond,
  by any feed's account, are left out of both numbers, and its own earlier outcome counts. One
  that's waiting at or beyond the stop's point has none, even if it calls there again.
- A row with several routes takes the warning with the most turns, and on a tie, that of the first
  route in the network.

### The network and the displays
- A route that's longer than the equator is refused.
- If there isn't time for everything, displays wait their turn in order. A picture is dated when
  it's made.
- An unknown stop gets `{"error":"no such stop"}`, and is disconnected.
- A display is disconnected if it's silent for a minute before it has named its stop, or if a
  message can't be written to it for three refreshes. Each byte of the name starts the minute again.
