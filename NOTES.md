# Notes

## Rules that must always hold
1. A minibus appears only once on a display, however many feeds report it.
2. A minibus that's still loading at the terminus never gets a countdown.
3. A minibus that has passed my stop, or has turned back, is gone at the next refresh. One that has
   pulled up at my stop, and is `waiting` a little beyond its point, hasn't passed it.
4. A minibus that has stopped reporting is gone at the next refresh.
5. Every message expires by itself, and a display that reconnects gets only the current picture.
6. A broken feed or a stuck display doesn't hold up the others.
7. A report of latitude 0, longitude 0 changes nothing on any display.
8. A late report never moves a minibus, keeps it fresh, or brings it back to a stop that it has
   passed.
9. A feed that makes up plates never costs another feed a minibus. That doesn't cover a display's
   rows or warnings.
10. No minibus counts twice in one warning, however many feeds report it or trips it makes, so one
    alone never causes a warning.
11. A warning never rests on a turn that the listed minibus has left over 100 m behind, or on a
    minibus whose latest outcome at that call was to reach my stop. Outcomes are kept call by call,
    so reaching Fork on route 46 doesn't clear a turn short of Fork on route 111.
12. A warning never adds, hides or reorders a minibus, or changes its status or countdown.
13. One wild position never makes a minibus count as turning short on a route that it wasn't
    driving, such as the way home. With no route name, it's driving all that it's matched to.
14. A minibus that's waiting at my stop never has two rows there, or a countdown.
15. Showing a minibus at the stop that it's waiting at changes no other stop's display.
16. A feed that went quiet over 90 s before a minibus's latest report never holds it in the wrong
    place.
17. A halt of over 15 minutes between stops is never learned as travel time.
18. Busy displays never keep a feed from being read.

## Other rules
Reports
- Plates are compared, and shown, in capitals with only their letters and digits.
- Of all the feeds' positions for a minibus, the newest counts. A late or repeated one is ignored.
- A line that's malformed, over 64 KB, over 90 s old, over 15 s ahead or at exactly 0, 0 is skipped
  whole. Each feed logs that at most once a minute.
- A line is malformed if its plate has over 32 letters and digits, or its route name, even one
  that's a number, has over 200 bytes after trimming.
- At most 50,000 of the remembered minibuses may have been first reported by any one feed. Its
  further new plates are skipped, and logged likewise, until some are forgotten. A minibus counts
  against that feed even once only others report it.
- A feed that's down is tried again forever, at first within 1 s and at last within 30 s.
- After 3 minutes' silence, or a jump of over 250 m plus 40 m for each second, a minibus is matched
  afresh. Between two feeds' positions, it's 500 m plus 40 m for each second.

Matching
- A minibus is matched once it has driven 100 m forward along a route. It loses the route if it goes
  more than 75 m off the road, or falls back 75 m. Trackers disagree, so each feed's positions
  are compared only with its own, and the minibus is as far along as any feed has put it.
- From the minibus's next report, "any feed" leaves out one whose last new position for it is over
  90 s older than that. A late or repeated report isn't a new position. The minibus keeps its route,
  and can come back to a stop that only that feed had it beyond.
- A minibus that one feed has put beyond a stop is off that stop's display for 90 s, unless the same
  feed puts it back, or it has pulled up there. That outlasts a detour, and being matched afresh.
- The first time that a feed puts it 225 m behind that, it may have turned, so it loses the route
  until a feed shows it going forward. What this feed had shown before will do, once those that had
  it that far ahead have gone quiet.
- Once a feed has seen it turn, it isn't matched to that route again until that feed has seen it
  drive forward, or 90 s have passed.
- Where a route uses a road twice, the minibus's direction decides which pass it's on. It can be
  unmatched for a report or two as it comes out of a dead end.
- In a dead end, it keeps the direction that it came in with. If it came in as one route does, it
  isn't matched to any that it entered by the way out, or to another direction of the same name that
  it wasn't on the road of. That ends on a stretch that's used once, other than a loop at the far
  end that both go round.
- That outlasts one position outside, a jump or leaving the road, but a silence of over 3 minutes
  only if it ends within 40 m. After any other, as for one that's first seen in there or within 25 m
  of its mouth, either direction can match.
- On a shared road, the route that it has followed for longest wins. Any within 300 m of that are
  listed too, and it's then shown only at the stops that they all have ahead, or where it has
  pulled up.
- A minibus that turns back is shown at the stops behind it once it matches a route going that way.

Route names
- If a feed names a route, the minibus is shown only on routes of that name.
- A feed's word is the name, or lack of one, in its own newest report, even if another feed has a
  report as new or newer. Being matched afresh doesn't end it.
- Of the feeds' names, the latest-dated wins, and on a tie, the first heard. If that feed then
  leaves its name out, the next one wins.
- A name lapses 90 s after its own report's time. That, and a late report's word, show at the
  minibus's next newer report.
- Stops are passed route by route. A name, late or not, can list a minibus at a stop that it has
  driven by only if that's still ahead on the named route, or is where it's loading or waiting.

Standing
- A minibus that stays within 40 m of a place for a minute is standing. After an hour it's parked,
  and isn't shown. Feeds needn't agree on the place, but it stops counting 90 s after the minibus
  was last seen there.
- It's also standing while each tracker keeps it within 40 m of where that tracker had it, however
  they take turns, if they're up to 100 m apart and aren't all silent for over 3 minutes. A
  tracker's first position counts as keeping it there. So does its first since the halt began, once
  another has seen the minibus stay.
- That shows at a report whose own tracker has had it there for a minute, or once the halt has
  lasted a minute for each 40 m between the trackers. Until then it may be creeping, and stays
  `coming`.
- A standing minibus is `waiting` at the nearest stop within 60 m of the place that it has stayed at
  for longest, if that's a minute and the place still counts. Failing that, it's `waiting` at the
  nearest stop that's within 60 m of all its positions of the last minute, including one that's just
  60 s old. Otherwise it's `held_up`.
- A minibus is remembered for 35 minutes from its newest report's time, and forgotten within a
  minute of that. If it reports after over 3 minutes' silence, within 40 m of its last position or
  of where it was standing, it has stood there throughout, which counts toward the hour.
- Standing at a terminus ends a trip, and the minibus is then loading for the routes that begin
  there. But one that's matched to the route that a feed names keeps it, as `near`, while it's over
  100 m outside the loading area of every route of that name, and until it's parked.
- It has left a terminus once each feed that had it there in the last 90 s, and at least one, has
  twice put it over 100 m outside every loading area, with no nearer report in between. Being
  matched afresh isn't leaving.
- If it's next seen just outside another terminus, over 90 s later, it's `near` that one once it's
  matched. It's `loading` there only if it enters the area.

At its own stop (distances are along the route)
- A matched minibus that's `waiting` at a stop is on that stop's display, if each of its routes
  calls there. Once it has come as far as the point, on any of them and by any feed's account,
  `metres` is 0 and there's no `may_turn`.
- It has passed the stop, though it's `waiting`, once any feed has put it over 100 m beyond the
  point. That's the 60 m of `waiting` and the 40 m of standing.
- If it came less than 135 m beyond, and backs up by less than the 75 m that make a turn, it's
  listed while the furthest of the feeds' latest positions of the last 90 s is within 100 m of the
  point. Where the road comes by twice, that's only on the first pass.
- Where a route calls at the stop twice, it's standing at the nearer call, or on a tie, the first.
  On a pass that doesn't call there, it's listed only for a call that's still ahead.
- If the call is the last on any of its routes, it's listed only while they all have the stop ahead.

Ranges
- A leg's range runs from 15% under the quickest to 15% over the slowest of its last 8 trips within
  45 minutes. With fewer than 3, it also covers 40 km/h to 10 km/h.
- Time in traffic counts toward a trip. Time that's spent `loading` or `waiting` doesn't, and nor
  does standing at another route's terminus.
- If a minibus stands between stops for over 15 minutes, matched or not, and even if it's parked,
  its trip over that leg isn't learned on any route. Its later legs are.
- The late end has 45 s added for a halt, the early end has the report's age taken off, and both are
  rounded outward.
- Nothing is saved. After a restart, minibuses are matched and times are learned again.

Reaching a stop, and turning short (distances are along the route)
- A minibus that's already matched to a route, and not `loading`, reaches a stop at the report that
  brings it within 120 m, or for the last stop, within that stop's `terminus_metres` plus 100 m. One
  that's first matched nearer than that has no outcome there.
- If a minibus that isn't `loading` loses all its routes at one report, the furthest that it has
  come by then is the turn's place. So driving to the very end of a route is no turn.
- It can count only on those routes along which one feed had seen three advances, before the report
  that lost them. An advance is a report that's at least 100 m further along than that feed's last
  advance, or else its first position. A late report plays no part.
- All the feeds' counts on a route start again when the minibus falls back 75 m along it by any
  feed's account, leaves its road, ends a trip or is matched afresh. That report is its feed's first
  position, if it's on the road, and each other feed's is its next.
- Where a route uses a road twice, each pass has its own counts. A short cut that skips more of the
  route than the minibus could have driven is leaving its road.
- The turn counts, on each such route, once two reports in a row from one feed put it on that road
  at least 300 m behind the furthest that this feed had it. A late report isn't one of them.
- A feed that lags can still raise its own furthest after the route is lost, but only as far as the
  turn's place. Where the road comes by twice, a report is on the pass that's nearest to that place.
- The second report has to be within 5 minutes of losing the route, and earlier than one that
  matches the minibus to that route again, even as `loading`, or matches it afresh.
- A turn counts nowhere if its place is within `terminus_metres` plus 100 m of either end of any of
  the routes that were lost, whatever their advances, or on a stretch that any of them uses twice,
  which includes the tip of a dead end.
- A report within `terminus_metres` of a route's last stop, in a straight line, calls off a turn on
  that route that doesn't count yet. That includes the report that loses the route, and the one that
  would make the turn count, but not a late one. It adds no outcome by itself.
- A turn that doesn't count yet is also called off by a report that's off that route's road, and on
  another branch's. A branch is any route that the minibus had been matched to since the previous
  time that it had lost them all. Rule 13 needs this where two routes part.
- Silence, or leaving the road for good, counts neither way.

Warnings
- Each call of each route remembers outcomes: a minibus reached it, or turned short of it. A turn is
  an outcome for every stop that isn't reached by its place.
- A plate's new outcome replaces its old one at that call. The 10 that were settled last are kept,
  in the order that their reports were heard, each for an hour from its report's own time.
- A row's warning comes from its minibus's next call at the stop, without the turns that it's over
  100 m beyond, by any feed's account. It takes two turns. The minibus's own earlier outcome counts.
  One that's waiting at or beyond the stop's point has none, even if it calls there again.
- A row with several routes takes the warning with the most turns, and on a tie, that of the first
  route in the network.

The network
- A route that's longer than the equator is refused.

Displays
- If there isn't time for everything, displays wait their turn in order, and refreshes come later. A
  picture is dated when it's made, and still expires three refreshes after that.
- A feed that has reports waiting gets about as much time as all the displays together.
- An unknown stop gets `{"error":"no such stop"}`, and is disconnected.
- A display is disconnected if it's silent for a minute before it has named its stop, or if a
  message can't be written to it for three refreshes. Each byte of the name starts the minute again.
