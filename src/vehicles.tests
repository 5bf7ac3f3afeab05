import ./geometry { Point }
import ./town { inbound, outbound, to_school }

// One minibus in the town, which reports every 10 s.
type Trip { network: Network, vehicle: Vehicle, laps: List<Lap> = [], outcomes: List<Outcome> = [] }

fn Trip.new(east: Int, north: Int = 0, network: Network = town.new()) -> Trip {
  fix = Fix { time: Moment.epoch(), point: Point { east, north }, feed: 0 }
  Trip { vehicle: Vehicle.new(network, fix), network }
}

fn Trip.report(edit self, east: Int, north: Int = 0, feed: Size = 0, route: Text? = none) {
  fix = Fix { time: @vehicle.last.time + 10s, point: Point { east, north }, feed, route }
  findings = @vehicle.observe(@network, fix)
  @laps += findings.laps
  @outcomes += findings.outcomes
}

// Drives along the main road, at 100 m a report.
fn Trip.drive_to(edit self, east: Int) {
  while @vehicle.last.point.east != east {
    here = @vehicle.last.point.east
    @report(here + (east - here).clamp(-100, 100))
  }
}

fn Trip.routes(self) -> List<Size> { @vehicle.matches.map(found => found.route) }

test "one position says nothing about the direction" { expect Trip.new(1500).routes() == [] }

test "on a shared road both routes match, until they part" {
  var trip = Trip.new(1500)
  trip.drive_to(2400)
  expect trip.vehicle.matches
    == [Match { route: outbound, progress: 2400 }, Match { route: to_school, progress: 2400 }]
  trip.report(2500, 100)
  expect trip.vehicle.matches == [Match { route: to_school, progress: 2600 }]
}

test "the route that has been followed for longer wins" {
  joining = town.route("7", ["school", "fork", "market"])
  var trip = Trip.new(each(2800, 2500), 0, Network.new(town.stops(), town.routes() + [joining]))
  trip.drive_to(1500)
  expect trip.routes() == [inbound]
}

test "a feed's route name narrows the match, until that feed drops it" {
  var trip = Trip.new(1500)
  trip.report(1600, route: "111")
  expect trip.routes() == [to_school]
  trip.report(1700, feed: 1)
  expect trip.routes() == [to_school]
  trip.report(1800)
  expect trip.routes() == [outbound, to_school]
  trip.report(1900, route: "unheard of")
  expect trip.routes() == []
}

test "a route name lapses 90 s after it was last given" {
  var trip = Trip.new(500)
  trip.report(600, route: "111")
  for step in 1..=9 { trip.report(600 + step * 100, feed: 1) }
  expect trip.routes() == [to_school]
  trip.report(1600, feed: 1)
  expect trip.routes() == [outbound, to_school]
}

test "a minibus that turns back leaves its route, and then joins the way home" {
  var trip = Trip.new(1000)
  trip.drive_to(1800)
  trip.report(1720)
  expect trip.routes() == []
  trip.report(1620)
  expect trip.routes() == [inbound]
}

test "a minibus on a detour is unmatched until it's driving the route again" {
  var trip = Trip.new(2800)
  trip.drive_to(2000)
  trip.report(1900, -200)
  expect trip.routes() == []
  trip.report(1800)
  expect trip.routes() == []
  trip.report(1700)
  expect trip.routes() == [inbound]
}

test "a minibus at the end of its route has finished" {
  var trip = Trip.new(2500, 200)
  trip.report(2500, 400)
  expect trip.routes() == [to_school]
  trip.report(2500, 500)
  expect trip.routes() == []
}

fn Trip.stand(edit self, time: Duration) {
  until = @vehicle.last.time + time
  while @vehicle.last.time < until { @report(@vehicle.last.point.east, @vehicle.last.point.north) }
}

const town_stop = 0
const market = 1

test "a minibus at the terminus is loading for each route that begins there" {
  trip = Trip.new(0, -110)
  expect trip.vehicle.activity == :loading(town_stop)
  expect trip.vehicle.matches
    == [Match { route: outbound, progress: 0 }, Match { route: to_school, progress: 0 }]
}

test "creeping forward at the terminus isn't leaving" {
  var trip = Trip.new(-60)
  for east in [-20, 30, 80, 130, 170, 210] {
    trip.report(east)
    expect trip.vehicle.activity != :moving
    trip.stand(2m)
    expect trip.vehicle.activity == :loading(town_stop)
  }
}

test "creeping by a large terminus isn't leaving, even from a small one inside it" {
  var stops = town.stops() + [town.stop("yard", "Yard", 300)]
  stops[town_stop].terminus_metres = 500
  var trip =
    Trip.new(300, 0, Network.new(stops, town.routes() + [town.route("9", ["yard", "fork"])]))
  for east in [510, 550, 600, 601] {
    trip.report(east)
    expect trip.vehicle.activity != :moving
  }

  trip.report(601)
  expect trip.vehicle.activity == :moving
}

test "one wild position at the terminus isn't leaving" {
  var trip = Trip.new(0)
  for east in [400, 0, 400, 0] {
    trip.report(east)
    expect trip.vehicle.activity != :moving
  }
}

test "a minibus is moving once it's clear of the terminus" {
  var trip = Trip.new(0)
  trip.stand(10m)
  for east in [200, 300] {
    trip.drive_to(east)
    expect trip.vehicle.activity == :near(town_stop)
  }

  trip.drive_to(400)
  expect trip.vehicle.activity == :moving and trip.routes() == [outbound, to_school]
}

test "each feed that had a minibus at the terminus has to see it leave" {
  var trip = Trip.new(0)
  trip.report(150, feed: 1)
  for (east, feed) in [(250, 0), (300, 1), (400, 1)] {
    trip.report(east, feed: feed)
    expect trip.vehicle.activity == :near(town_stop)
  }

  trip.report(500)
  expect trip.vehicle.activity == :moving
}

test "one feed can finish the departure that another began, once that has been silent for 90 s" {
  var trip = Trip.new(0)
  trip.report(150)
  for step in 1..=9 {
    trip.report(250 + step * 50, feed: 1)
    expect trip.vehicle.activity == :near(town_stop)
  }

  trip.report(750, feed: 1)
  expect trip.vehicle.activity == :moving
}

test "a minibus that comes in to the terminus goes on to load" {
  var trip = Trip.new(1000)
  trip.drive_to(50)
  expect trip.vehicle.activity == :near(town_stop) and trip.routes() == [inbound]
  trip.stand(1m)
  expect trip.vehicle.activity == :loading(town_stop) and trip.routes() == [outbound, to_school]
}

test "a terminus on another route's road isn't mistaken for a stop on that route" {
  shuttle = town.route("7", ["market", "school"])
  var trip = Trip.new(500, 0, Network.new(town.stops(), town.routes() + [shuttle]))
  trip.drive_to(1000)
  expect trip.vehicle.activity == :near(market) and trip.routes() == [outbound, to_school]
  trip.stand(1m)
  expect trip.vehicle.activity == :loading(market) and trip.routes() == [3]
}

test "standing for a minute is waiting at a stop, and being held up elsewhere" {
  var trip = Trip.new(500)
  trip.drive_to(980)
  trip.stand(50s)
  expect trip.vehicle.activity == :moving
  trip.report(1005, 20)
  expect trip.vehicle.activity == :waiting(market)
  trip.drive_to(1500)
  expect trip.vehicle.activity == :moving
  trip.stand(1m)
  expect trip.vehicle.activity == :held_up
}

test "a minibus waits at a stop only if it's within 60 m" {
  (east, activity) = each((1060, Activity.waiting(market)), (1061, Activity.held_up))
  var trip = Trip.new(east)
  trip.stand(1m)
  expect trip.vehicle.activity == activity
}

test "a minibus that has stood for an hour is parked" {
  var trip = Trip.new(each(0, 1500))
  trip.stand(59m)
  expect trip.vehicle.activity != :parked
  trip.stand(1m)
  expect trip.vehicle.activity == :parked
}

fn Trip.leg_times(self, route: Size) -> List<(Size, Duration)> {
  @laps.filter(lap => lap.route == route).map(lap => (lap.leg, lap.took))
}

test "loading isn't timed, a wait counts for its first minute, and a jam counts in full" {
  var trip = Trip.new(0)
  trip.stand(20m)
  trip.drive_to(1000)
  trip.stand(10m)
  trip.drive_to(2500)
  trip.stand(220s)
  trip.drive_to(3000)

  // The 100 m after the wait aren't timed, so 150 s for 900 m are scaled up. So are 308 s for 880
  // m.
  expect trip.leg_times(outbound) == [(0, 100s), (1, 150s * 10 / 9), (2, 350s)]
  expect trip.leg_times(inbound) == []
}

test "a through minibus's stand at a terminus is timed like a wait" {
  shuttle = town.route("7", ["market", "school"])
  var trip = Trip.new(700, 0, Network.new(town.stops(), town.routes() + [shuttle]))
  for east in 800..=2000 by 100 {
    for _ in 0..if east == 1000 { 60 } else { 1 } { trip.report(east, route: "46") }
  }

  expect trip.leg_times(outbound) == [(1, 150s * 10 / 9)]
}

test "the time before a turn isn't part of a lap" {
  var trip = Trip.new(1000)
  trip.drive_to(1800)
  trip.stand(5m)
  trip.drive_to(1200)
  trip.drive_to(2000)
  expect trip.leg_times(outbound) == [(1, 100s)]
}

test "the gap between two trackers isn't a lap" {
  var trip = Trip.new(1400)
  trip.report(2000, feed: 1)
  expect trip.laps == []
}

test "a stretch isn't timed again when the feed that had it further on goes quiet" {
  var trip = Trip.new(1000)
  trip.drive_to(1900)
  trip.report(2050, feed: 1)
  for _ in 0..10 { trip.report(1900) }
  expect trip.vehicle.matches[0].progress == 1900
  trip.drive_to(2200)
  expect trip.leg_times(outbound) == [(1, 90s + 10s * 2 / 3)]
}

fn loop_trip(east: Int) -> Trip {
  Trip.new(east, 0, Network.new(town.stops(), [town.loop_route()]))
}

fn Trip.progress(self) -> List<Int> { @vehicle.matches.map(found => found.progress) }

test "on a road that a route uses twice, the direction tells the way out from the way home" {
  (east, progress) = each((1600, 1600), (1400, 4600))
  var trip = loop_trip(1500)
  trip.report(east)
  expect trip.progress() == [progress]
}

test "one position far back doesn't strand a minibus on the way home" {
  var trip = loop_trip(500)
  trip.drive_to(1200)
  trip.report(960)
  trip.report(1400)
  expect trip.progress() == [1400]
  expect trip.leg_times(0) == [(0, 100s)]
}

test "a minibus that turns back before the loop is on its way home" {
  var trip = loop_trip(1000)
  trip.drive_to(1800)
  trip.report(1720)
  expect trip.progress() == []
  trip.report(1700)
  expect trip.progress() == [4300]
}

test "a minibus is followed and timed all the way round a loop" {
  var trip = loop_trip(1000)
  trip.drive_to(2500)
  for step in 1..=5 { trip.report(2500, step * 100) }
  for step in 1..=5 { trip.report(2500 - step * 100, 500) }
  for step in 1..=5 { trip.report(2000, 500 - step * 100) }
  trip.drive_to(900)
  expect trip.progress() == [5100]
  expect trip.leg_times(0) == [(1, 100s), (2, 100s), (3, 100s), (4, 100s)]
}

test "a minibus is followed out of a dead end" {
  spur = town.route("9", ["town", "market", "fork", "market", "town"])
  var trip = Trip.new(1500, 0, Network.new(town.stops(), [spur]))
  trip.drive_to(each(1950, 2000))
  trip.drive_to(1750)
  expect trip.progress() == [2250]
}

test "GPS error near a dead end doesn't put a minibus on its way home" {
  spur = town.route("9", ["town", "market", "fork", "market", "town"])
  var trip = Trip.new(1500, 0, Network.new(town.stops(), [spur]))
  trip.drive_to(1930)
  trip.report(1900)
  expect trip.progress() == [1930]
}

test "a minibus that's loading just outside a loop's terminus is on its way out" {
  var trip = loop_trip(100)
  trip.report(150)
  expect trip.vehicle.activity == :loading(town_stop) and trip.progress() == [150]
}

test "one position on a parallel street isn't a leap to the way home" {
  var plan = town.route("9", ["town", "fork", "town"])
  plan.path.insert(2, :bend(town.degrees(150), 0.0))
  plan.path.insert(2, :bend(town.degrees(150), town.degrees(2000)))
  var trip = Trip.new(500, 0, Network.new(town.stops(), [plan]))
  trip.drive_to(1000)
  trip.report(1100, 150)
  expect trip.progress() == [] and trip.laps == []
}

// The calls on a route that the minibus has reached, by their distances.
fn Trip.reached(self, route: Size) -> List<Int> {
  @outcomes
    .filter(outcome => outcome.route == route and outcome.turned_at is none)
    .map(outcome => outcome.call)
}

test "a stop is reached from 120 m, once, on each route that's matched" {
  var trip = Trip.new(500)
  trip.drive_to(879)
  expect trip.outcomes == []
  for east in [880, 860, 900, 1500] {
    trip.report(east)
    expect trip.reached(each(outbound, to_school)) == [1000] and trip.reached(inbound) == []
  }
}

test "the last stop is reached from 100 m outside its own loading area" {
  var stops = town.stops()
  stops[3].terminus_metres = 400
  var trip = Trip.new(2100, 0, Network.new(stops, town.routes()))
  trip.drive_to(2499)
  expect trip.outcomes == []
  trip.report(2500)
  expect trip.reached(outbound) == [3000] and trip.reached(to_school) == []
}

test "the report that finishes a route reaches its last stop" {
  var trip = Trip.new(2500)
  for east in [2700, 3000] { trip.report(east) }
  expect trip.routes() == [inbound] and trip.reached(outbound) == [3000]
}

test "a minibus that isn't matched yet, or is loading, reaches nothing" {
  var trip = Trip.new(800)
  trip.drive_to(1500)
  expect trip.outcomes == []

  stops = town.stops() + [town.stop("gate", "Gate", 300)]
  trip = Trip.new(150, 0, Network.new(stops, [town.route("9", ["town", "gate", "market"])]))
  for east in [100, 190] { trip.report(east) }
  expect trip.vehicle.activity == :loading(town_stop) and trip.outcomes == []
}

test "on a road that's used twice, only this pass's call is reached" {
  (east, call) = each((500, 1000), (1500, 5000))
  var trip = loop_trip(east)
  trip.drive_to(1000)
  expect trip.reached(0) == [call]
}

// The calls on a route that the minibus has turned short of, each with the turn's place.
fn Trip.turns(self, route: Size = outbound) -> List<(Int, Int)> {
  @outcomes.filter_map(outcome => if outcome.route == route {
    (Int(outcome.call), Int(try outcome.turned_at))
  } else {
    none
  })
}

// A minibus that has driven 300 m east to this place.
fn driven_to(east: Int, network: Network = town.new()) -> Trip {
  var trip = Trip.new(east - 300, 0, network)
  trip.drive_to(east)
  trip
}

test "a turn counts once, on each route, at the second report that's 300 m back" {
  var trip = driven_to(1500)
  for east in [1400, 1201, 1200] { trip.report(east) }
  expect trip.turns() == []
  for east in [1200, 1100, 1000] {
    trip.report(east)
    expect trip.turns(each(outbound, to_school)) == [(2000, 1500), (3000, 1500)]
  }
}

test "the report that loses the route can be the first of the two" {
  var trip = driven_to(2100)
  for east in [1800, 1700] { trip.report(east) }
  expect trip.turns() == [(3000, 2100)]
}

test "a turn is an outcome only for the stops that weren't reached" {
  (place, calls) = each((1879, 2), (1880, 1))
  var trip = driven_to(place)
  trip.drive_to(1000)
  expect trip.turns().size == calls
}

test "the two reports have to be from one feed, and in a row" {
  (east, north, feed, counts) = each((1190, 0, 1, true), (1210, 0, 0, false), (1200, 100, 0, false))
  var trip = driven_to(1500)
  trip.report(1500, feed: 1)
  trip.report(1200)
  trip.report(east, north, feed)
  expect trip.turns() == []
  trip.report(1180)
  expect trip.turns().is_empty() != counts
}

test "a feed that lags is compared only with itself" {
  var trip = driven_to(1800)
  trip.report(1800, 200)
  for east in [1400, 1410, 1420, 1121, 1120] { trip.report(east, feed: 1) }
  expect trip.turns() == []
  trip.report(1110, feed: 1)
  expect trip.turns() == [(2000, 1800), (3000, 1800)]
}

test "a feed that lags can show the turn, once the first has fallen silent" {
  var trip = driven_to(1800)
  trip.report(1600, feed: 1)
  trip.report(1700)
  for east in [1700, 1800, 1700, 1600, 1500, 1400] { trip.report(east, feed: 1) }
  expect trip.turns() == [(2000, 1800), (3000, 1800)]
}

test "a turn has to count within 5 minutes of losing the route" {
  (time, counts) = each((280s, true), (290s, false))
  var trip = driven_to(1500)
  trip.report(1400)
  trip.stand(time)
  for east in [1200, 1100] { trip.report(east) }
  expect trip.turns().is_empty() != counts
}

test "being matched again calls a turn off, even at the second report" {
  var trip = driven_to(1800)
  for east in [1300, 1400, 1400, 1400] { trip.report(east) }
  expect trip.turns() == []
}

test "losing only some of its routes is no turn, and one that was lost earlier has none" {
  var trip = driven_to(2400)
  trip.drive_to(2700)
  trip.drive_to(1500)
  expect trip.turns(outbound) == [(3000, 2700)] and trip.turns(to_school) == []
}

test "where several routes are lost at once, each needs its own three advances" {
  later = Network.new(town.stops(), town.routes() + [town.route("7", ["market", "estate"])])
  (joins_at, counts) = each((1100, false), (1000, true))
  var trip = Trip.new(900, 0, later)
  trip.report(joins_at)
  trip.drive_to(1300)
  expect trip.routes() == [outbound, to_school, 3]
  for _ in 0..2 { trip.report(1000) }
  expect trip.turns() == [(2000, 1300), (3000, 1300)]
  expect trip.turns(3).is_empty() != counts
}

test "the report that loses the route isn't one of the three advances" {
  var trip = Trip.new(1300)
  trip.drive_to(1500)
  trip.report(1600, route: "unheard of")
  trip.drive_to(1100)
  expect trip.turns() == []
}

test "the advances are counted again once a trip has ended" {
  shuttle = town.route("7", ["market", "school"])
  var trip = driven_to(1000, Network.new(town.stops(), town.routes() + [shuttle]))
  (time, counts) = each((50s, true), (1m, false))
  trip.stand(time)
  trip.drive_to(1250)
  trip.drive_to(800)
  expect trip.turns().has((2000, 1250)) == counts
}

test "a tracker that's far behind doesn't start the advances again" {
  var trip = driven_to(1700)
  trip.report(1400, feed: 1)
  trip.report(1800)
  trip.drive_to(1400)
  expect trip.turns() == [(2000, 1800), (3000, 1800)]
}

test "a turn by either end of a route counts nowhere" {
  var stops = town.stops()
  stops[town_stop].terminus_metres = 700
  (place, counts) = each((800, false), (801, true), (2779, true), (2780, false))
  var trip = driven_to(place, Network.new(stops, town.routes()))
  trip.drive_to(place - 400)
  expect trip.turns().is_empty() != counts
}

test "a turn by the end of one of its routes counts on none of them" {
  short = town.route("7", ["town", "market", "fork"])
  (place, counts) = each((1779, true), (1780, false))
  var trip = driven_to(place, Network.new(town.stops(), town.routes() + [short]))
  trip.drive_to(1000)
  expect trip.turns().is_empty() != counts
}

test "a report at the last stop calls off a turn, on the road or off it, and on that route alone" {
  (north, is_on_road) = each((0, true), (76, false))
  var trip = driven_to(2400)
  trip.report(2600, -200)
  trip.report(2920, north)
  for east in [2400, 2100, 2000] { trip.report(east) }
  expect trip.turns(outbound) == [] and trip.reached(outbound) == []

  // On route 46's own road, it has also taken another branch than route 111.
  expect trip.turns(to_school) == if is_on_road { [] } else { [(3000, 2400)] }
}

test "a report at the last stop calls off a turn that it would have made count" {
  circle = town.route("9", ["town", "fork", "school", "town"])
  (east, counts) = each((120, false), (121, true))
  var trip = driven_to(800, Network.new(town.stops(), [circle]))
  for place in [500, east] { trip.report(place) }
  expect trip.turns().is_empty() != counts
}

test "a turn still counts if the minibus is off the road on a route that it wasn't matched to" {
  street = town.route("7", ["school", "market"])
  var trip = driven_to(1800, Network.new(town.stops(), town.routes() + [street]))
  for (east, north) in [(1750, 250), (1600, 200), (1450, 150)] { trip.report(east, north) }
  expect trip.routes() == [3]
  for east in [1400, 1300] { trip.report(east) }
  expect trip.turns() == [(2000, 1800), (3000, 1800)]
}

test "a turn still counts if one of its routes goes home along the same road" {
  var trip = driven_to(2200, Network.new(town.stops(), town.routes() + [town.loop_route()]))
  trip.drive_to(1800)
  expect trip.turns() == [(3000, 2200)]
}

test "after a wild position where two routes part, a real turn counts only on its own" {
  var trip = driven_to(2400)
  for east in [2150, 2576, 2676, 2776] { trip.report(east) }
  trip.drive_to(1500)
  expect trip.turns(outbound) == [(3000, 2776)] and trip.turns(to_school) == []
}

test "a long last step to the end of the route, and straight back, is no turn" {
  var trip = driven_to(2700)
  trip.report(3000)
  trip.drive_to(2000)
  expect trip.turns() == [] and trip.reached(outbound) == [3000]
}

test "a turn on a stretch that one of its routes uses twice counts on none of them" {
  (place, counts) = each((1500, false), (2400, true))
  var trip = driven_to(place, Network.new(town.stops(), town.routes() + [town.loop_route()]))
  trip.drive_to(place - 400)
  expect trip.turns().is_empty() != counts and trip.turns(3).is_empty() != counts
}

test "a short cut from a loop to the way home is no turn" {
  var trip = Trip.new(2100, 500, Network.new(town.stops(), [town.loop_route()]))
  trip.report(2000, 500)
  for (east, north) in [(2000, 400), (2000, 300), (1850, 150), (1700, 0), (1690, 0), (1680, 0)] {
    trip.report(east, north)
  }

  expect trip.turns(0) == []
}

test "a detour, and coming back from further on, isn't a turn where it left the road" {
  var trip = driven_to(1200)
  for east in [1400, 1800, 2200] { trip.report(east, -200) }
  trip.report(2400)
  trip.drive_to(1500)
  expect trip.turns() == []
}
