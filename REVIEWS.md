# Reviews

## 2027-01-08, at b62b4b4
I ran the built program over real sockets, in real time, with rings, dead ends, hairpins, halts
around a stop, wild positions and a second feed that goes quiet. Each bug below was seen there. I
also ran its modules on a simulated clock, for the gaps, the figures marked "simulated", and three
trips on each of 300 random crooked roads, with GPS error and a lagging feed.

Nothing went wrong with 40 feeds, `--refresh 1m`, repeated reports, hostile lines (deep nesting,
3 MB, bad UTF-8, years 0 and 9999), or 10,000 minibuses on 40 routes that share a road. I saw no
panic, no plate listed twice and no countdown for a loading minibus.

The inputs use the tests' town, with metres east of Town, or (east, north). A is named "46" and
reports every 10 s from 0 s on one feed, unless it says otherwise.

### Bugs, worst first
1. **A feed that has gone quiet can leave a minibus in the wrong place, with a false countdown.**
   - Input: the only route is a 4 km ring, from Town by (1000, 0), (1000, 1000) and (0, 1000) to
     Town, with Market and Fork at the first two corners. A drives round at 10 m/s without stopping.
     One feed has it 3,100 m along at 0 s, and reports every 20 s. A second reports its true place
     at 5, 25, 45 and 65 s, and then no more.
   - Right: at 240 s, Fork has it 500 m away and Town 2,500 m, as they do without the second feed.
     NOTES.md says that after a turn, feeds that have been silent for 90 s are left out, and that one
     feed's word keeps a minibus off a stop for 90 s.
   - Seen: at 160, 240 and 400 s, Town has it `coming`, 250 m away, in 0 to 3 minutes. Market and
     Fork have no row as it drives up to them.
   - It needs no ring. A goes from 500 to 1,200 m and back to 700 m, 100 m at a time, then forward
     to 900 m, and stands. A second feed reports 550 to 1,150 m from 5 to 65 s. At 600 s, Market has
     no row, and Fork has `metres` 850 for 1,100.
2. **One wild position hides a standing minibus, or reverses it, for as long as it stands.**
   - Input: A pulls up at 1,020 m as in the ticket. Its report at 160 s is 1,170 m, and all the later
     ones are 1,020 m again.
   - Right: it's soon back to `waiting` at Market for 46 to Estate, there and at Fork. README.md says
     that such a position does this "briefly", and the ticket is for those who want to know the route
     of the minibus that's standing there.
   - Seen: at 600 s, Market and Town have it `waiting` for 46 **to Town**, and Fork has no row. If the
     wild report is 930 m, it's missing from Market and Fork at 600 s. So is a minibus that drives
     from 500 m to stand at 850 m, if a second feed's only report, at 55 s, is 1,100 m.
3. **A minibus that serves a dead end is missing from the stops ahead for its whole way out.**
   - Input: route 46 runs both ways, and each turns off at (1500, 0), calls at Hospital at
     (1500, 1000), and comes back to the main road. A starts 1,020 m along the way to Estate, and
     drives 100 m at each report, with no GPS error.
   - Right: Fork lists it throughout, but for "a report or two as it comes out of a dead end". It has
     followed the route to Estate for longest, which NOTES.md says wins.
   - Seen: Fork has it at 150 s, has no row for the ten reports from 160 to 250 s, and has it again
     at 260 s, only 380 m away. Simulated, a stop in the dead end lists it as going both to Estate
     and to Town. At 20 m a report, Fork loses it for 50 reports. Of 10 starting points, only the one
     with a report at the very tip was spared.
4. **A minibus that stands within 60 m of a stop can be `held_up`, which also spoils the ranges.**
   - Input: A reports 635, 735, 835 and 935 m, and then 970 m for 10 minutes.
   - Right: `waiting` at Market, which is 30 m away (NOTES.md, "Standing"). That's the answer if the
     fourth report is 970 m too.
   - Seen: `held_up` at 100 s and still at 600 s, at both Market and Fork. Simulated, the halt is then
     learned as traffic. After three such trips, a minibus that's 700 m from Market is promised in 9
     to 15 minutes, where it should be 1 to 4. Up to 3 in 200 simulated halts within 25 m of a stop
     weren't `waiting` after 90 s.
5. **At a hairpin, a stop that has been passed briefly counts down to the minibus.**
   - Input: route 46 runs both ways between Town and Estate at (300, 500), by Market and a bend at
     (1500, 0). A drives out, and reports 1,200 to 1,600 m along, with no GPS error.
   - Right: Market has no row, since A has passed it and hasn't turned back.
   - Seen: at 40 s, Market has it `coming` for 46 to Town, in 0 to 4 minutes, and Estate has no row.
     Simulated, that lasts for up to five reports, and bends of 60 degrees or wider were fine.

### Gaps for the owner to decide
README.md or NOTES.md allows each of these, but a passenger would be misled.
- **A stop for each side of the road.** If the other direction has its own stop at (1030, 15), a
  minibus that pulls up at 1,025 m is on neither display, and Fork has it `waiting` at a stop that
  its route doesn't call at. So the last ticket does less wherever stops come in pairs.
- **A stop that's also another route's terminus.** A named minibus that stands 20 m beyond it is
  missing there. With no name, it's listed as `loading` for the other route, and leaves Fork.
- **Ranges leave out waits that every minibus makes.** After three minibuses each waited 5 minutes
  at Market, Fork promised the fourth in 3 to 5 minutes. It did the same, and took 7.5.
- **Crews that finish a short route can cause a warning on a long one.** Route 5 ends at Fork. Two
  unnamed minibuses go 80 m beyond the point, inside its loading area, and drive home. Estate then
  warns that 2 of 2 turned short on route 46. At 70 m beyond, it doesn't.
- **One position that's 50 m out unparks a minibus.** One that's parked at Town is then `loading`
  on the displays for another hour.
- **Names and plates have to agree exactly.** A feed's "46a" for route 46A hides the minibus, with
  nothing in the log. "KDA 120A" and "KDA 12OA", with a letter O, are two rows.

## 2027-01-08, at 25db8b4
This second review looked where the first didn't: what the ranges learn over an hour, two feeds that
pass on one tracker, slow trackers, termini that are close together, and a display at every stop.
Each bug and gap below was seen in the built program, over real sockets and in real time. The inputs
are written as above. I didn't check what README.md calls proved again.

Nothing went wrong with the options, or a network file that's cut short, doubled, misspelt, linked
or piped. Nor did it with a restart under 200 displays, a 100 s pause, its own port as a feed, a feed
that flaps or never ends its line, running out of file descriptors, 60 displays that flood it or 50
that reconnect in a loop. On a simulated clock I drove whole trips round one-way systems, blocks and
a road that crosses itself, with reports every 5 to 60 s, and saw no passed stop or false warning.
On those trips a minibus went missing only on routes with a U-turn, much as in bug 3 above.

### Bugs, worst first
1. **A minibus that has been parked by the road teaches its first hour there as travel time.**
   - Input: A reports 1,100, 1,200 and 1,300 m, and stands there until 3,700 s, when it's parked. It
     then drives on past Fork, 100 m at each report. From 3,000 s, four others drive from Market to
     Fork in 100 s each. A fifth does the same, and is at Market at 3,830 s.
   - Right: Fork promises the fifth in a few minutes, as it promised the fourth in 1 to 3. NOTES.md
     counts time in traffic, but the keeper itself had taken A to be parked, and the road was clear.
   - Seen: **1 to 89 minutes**, for 1,000 m. It's 1 to 118 if all of A's reports until 3,700 s are at
     1,300 m, so that it's never been matched or shown, as for one that's left there overnight.
     NOTES.md keeps such a trip for 45 minutes or 8 more trips, and it counts for every stop beyond.
2. **When the displays take all of a core, the feeds go unread, and nothing says so.**
   - Input: test/city.py's network, with a display at each of its 3,150 stops, and `--refresh 1s`.
     One feed has 10,000 minibuses that drive at 6 m/s and report every 10 s. It's a release build.
   - Right: a minibus that has passed is gone at the next refresh (rule 3), and one that's reporting
     stays listed. If the keeper can't do it all, refreshes should come later, or it should say so.
   - Seen: pictures were still made within a second, each with a new `issued_at`, but the positions
     in them fell behind by a second each second. From about 100 s after the displays began to
     connect, they were 87 s or 520 m behind, and the stop that I watched had 33 or 34 of its 67
     rows. The log had nothing. `--refresh 2s` did the same in one run of two. The default of 10 s
     was fine, and so was 5 s, even with 20,000 minibuses.
3. **Two healthy feeds that pass on one tracker can hide a minibus that has turned back.** This may
   share a cause with the first review's bug 1, but no feed goes quiet or disagrees.
   - Input: A drives from 500 to 1,600 m and back, 100 m at each report. Two feeds send every report,
     with the same time and place. The second is always 0.15 s later, but for the report of 40 s.
   - Right: at 150 s, Market has it 200 m away and Town 1,200 m, as they do if the second feed is
     later every time. Which copy of a report comes first shouldn't matter.
   - Seen: Market has no row as it drives up, from 130 to 170 s, and Town has `metres` 900 throughout.
     Simulated, with the second feed first one time in ten, 9 of 60 runs of four trips had a minibus
     missing or misplaced. None did with one feed that reports every 10 s.
4. **On a ring, minibuses that finish the lap can be counted as turning short.**
   - Input: the first review's ring. A and B report every 30 s, at 2,690, 3,050, 3,410 and 3,770 m
     along, and then at 130, 200 and 560 m of the next lap.
   - Right: no warning. Both drove forward through Town, and 130 m is over 3 km from 3,770 m for a
     minibus that goes back along the route.
   - Seen: at 185 s, Town's rows have `"may_turn":{"after":"Fork","turned":2,"of":2}`. It's the same
     with reports every 60 s, at 2,550, 2,950, 3,350, 3,750, 150, 230 and 630 m.
5. **A minibus that has left Town can be `loading` at Town, from beside another terminus.**
   - Input: add a route that begins at (500, 150) and runs north. A has no name. It stands at 10 m
     until 70 s, reports 100, 200, 300 and 400 m, and is then stuck in traffic at 500 m.
   - Right: `held_up`, as it is without that route, or `near` the other terminus. NOTES.md says that
     it hasn't left a terminus, but README.md's `loading` is "filling up at its terminus".
   - Seen: at 200 and 300 s, Market has it `loading` at Town, with `metres` 500. Named "46", it's
     `near` Town.

### Gaps for the owner to decide
- **Backing up to a stop.** NOTES.md says both that falling back 75 m loses the route, and that a
  minibus can back up from less than 135 m beyond a stop. One that overshoots Market to 1,090 m and
  stands at 1,010 m is on no display. From 1,110 m to 1,000 m, it's `waiting` for 46 to Town.
- **Ranges ignore a jam until a minibus gets through it.** With three minibuses `held_up` before Fork
  for 10 minutes, the same picture promised the one behind them in 1 to 3 minutes.
- **A queue that's just outside a loading area, and off the route.** A minibus that loads at Town and
  moves up to 150 m west of it hasn't left, but is on no display.
- **A second feed with its own word in `route`,** such as "Super Metro", takes the minibus off the
  display at each of its reports, and the first feed's "46" puts it back.
- **A display that sends a byte every 20 s, and never ends its line,** was still connected after
  160 s. NOTES.md gives it a minute.
