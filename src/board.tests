import ./town { report, second }

fn Fleet.hear(edit self, plate: Plate, at_second: Int, east: Int) {
  @accept(report(plate, at_second, east), 0, second(at_second))
}

// A fleet of one minibus, which reported from each of these places, every 30 s until second 0.
fn after(places: [Int]) -> Fleet {
  var fleet = Fleet.new(town.new())
  for index, east in places { fleet.hear("KDA1", (index + 1 - places.size) * 30, east) }
  fleet
}

fn shown(fleet: Fleet, stop: Str, at_second: Int = 0) -> Picture {
  index = fleet.network.find_stop(stop) else panic("the town has no such stop")
  picture(fleet, index, second(at_second), 30s)
}

fn statuses(fleet: Fleet, stop: Str, at_second: Int = 0) -> List<Status> {
  shown(fleet, stop, at_second).arrivals.map(arrival => arrival.status.value)
}

fn coming(min_minutes: Int, max_minutes: Int) -> Status {
  :coming(Countdown { min_minutes, max_minutes })
}

test "a picture lists the nearest minibus first, as JSON" {
  var fleet = after([0])
  fleet.hear("KDB2", -30, 400)
  fleet.hear("KDB2", 0, 600)
  routes = `"routes":[{"name":"46","to":"Estate"},{"name":"111","to":"School"}]`
  times = `"issued_at":"2027-01-15T08:00:00.000Z","expires_at":"2027-01-15T08:00:30.000Z"`
  first = `{"status":"coming","plate":"KDB2",`
    + routes
    + `,"metres":1400,"min_minutes":2,"max_minutes":10}`
  last = `{"status":"loading","plate":"KDA1",` + routes + `,"metres":2000,"at":"Town"}`
  expect json.encode(shown(fleet, "fork"))
    == "\{\"stop\":\"Fork\",{times},\"arrivals\":[{first},{last}]}"
}

test "a minibus that may turn off isn't promised beyond the turning" {
  expect statuses(after([1500, 1800]), each("estate", "school")) == []
  expect statuses(after([2400, 2700]), "estate") == [coming(0, 3)]
}

test "a minibus that may take either of two roads is as near as the shorter makes it" {
  routes = [town.route("7", ["town", "fork", "school"]), town.routes()[town.to_school]]
  var fleet = Fleet.new(Network.new(town.stops(), routes))
  fleet.hear("KDA1", -30, 1200)
  fleet.hear("KDA1", 0, 1500)
  expect shown(fleet, "school").arrivals.map(arrival => arrival.metres) == [500 + 707]
}

test "a standing minibus has no countdown" {
  expect statuses(after([700, 990, 990, 990]), "fork") == [:waiting(Place { at: "Market" })]
  expect statuses(after([300, 600, 600, 600]), "fork") == [:held_up]
  expect statuses(after([0, 150]), "fork") == [:near(Place { at: "Town" })]
  expect statuses(after(List.filled(121, 0)), "fork") == []
}

test "a minibus is gone once it has passed the stop, even if its GPS slips back" {
  expect statuses(after([700, 1000]), "market") == [coming(0, 1)]
  expect statuses(after([700, 1001]), "market") == []
  expect statuses(after([700, 1020, 980]), "market") == []
}

test "a minibus that turns back is gone, and comes to the stops behind it" {
  expect statuses(after([1500, 1800, 1720]), each("market", "fork")) == []
  expect statuses(after([1500, 1800, 1720, 1500]), "fork") == []
  expect statuses(after([1500, 1800, 1720, 1500]), "market") == [coming(0, 4)]
}

test "a second tracker that's 300 m behind doesn't turn a minibus round" {
  var fleet = Fleet.new(town.new())
  for step in 0..20 {
    (now, feed) = (step * 5, step % 2)
    fleet.accept(report("KDA1", now, 700 + now * 10 - feed * 300), feed, second(now))
    expect statuses(fleet, "town", now) == []
    if step >= 2 { expect statuses(fleet, "fork", now) is [:coming(_)] }
    if step >= 8 { expect statuses(fleet, "market", now) == [] }
  }
}

// Each entry is a second, metres east, metres north and a feed.
fn Fleet.hear_feeds(edit self, entries: [(Int, Int, Int, Size)]) {
  for (now, east, north, feed) in entries {
    seen = reports.Report { ..report("KDA1", now, east), lat: town.degrees(north) }
    @accept(seen, feed, second(now))
  }
}

test "a tracker that's 660 m behind doesn't bring back a stop that has been passed" {
  var fleet = after([900, 1120])
  fleet.hear_feeds([(1, 480, 0, 1), (6, 590, 0, 1)])
  expect statuses(fleet, "market", 6) == []
  fleet.hear_feeds([(10, 1340, 0, 0), (11, 700, 0, 1), (16, 810, 0, 1)])
  expect statuses(fleet, "market", 16) == []
}

test "a tracker that's stuck at the terminus doesn't bring back a stop that has been passed" {
  var fleet = after([900, 1200])
  fleet.hear_feeds([(1, 0, 0, 1)])
  expect statuses(fleet, "market", 1) == []
}

test "a tracker that lags doesn't bring back a stop that was passed before a detour" {
  var fleet = after([750, 1050])
  fleet.hear_feeds([(15, 1100, 100, 0), (16, 880, 0, 1), (26, 990, 0, 1)])
  expect statuses(fleet, "market", 26) == []
  expect statuses(fleet, "fork", 26) is [:coming(_)]
}

test "a tracker that lags doesn't undo a turn when the minibus leaves the road" {
  var fleet = after([1500, 1800, 1700])
  fleet.hear_feeds([(10, 1700, 100, 0), (11, 1680, 0, 1), (21, 1790, 0, 1)])
  expect statuses(fleet, "fork", 21) == []
}

test "after a detour, a turn stands until its feed sees the minibus drive forward, or for 90 s" {
  (now, feed, is_listed) = each((40, 0, true), (88, 1, false), (89, 1, true))
  var fleet = after([1500, 1800, 1700])
  fleet.hear_feeds([
    (10, 1700, 100, 0),
    (30, 1700, 0, feed),
    (now, 1800, 0, feed),
    (now + 2, 1820, 0, 1),
  ])
  expect statuses(fleet, "fork", now + 2).is_empty() != is_listed
}

test "a stop comes back once the feed that saw it passed says otherwise, or after 90 s" {
  (now, feed, is_listed) = each((40, 0, true), (90, 1, false), (91, 1, true))
  var fleet = after([750, 1050])
  fleet.hear_feeds([(15, 1000, 100, 0), (30, 700, 0, feed), (now, 800, 0, feed)])
  expect statuses(fleet, "market", now).is_empty() != is_listed
}

test "a route that a feed named before it fell silent isn't promised for ever" {
  var fleet = Fleet.new(town.new())
  fleet.accept(reports.Report { ..report("KDA1", 0, 300), route: "46" }, 0, second(0))
  fleet.hear_feeds(List.filled_by(21, n => (60 + n * 60, 400 + n * 100, 0, Size(1))))
  expect statuses(fleet, "estate", 1260) == []
  fleet.hear_feeds([(1320, 2500, 200, 1)])
  expect statuses(fleet, "school", 1320) is [:coming(_)]
}

test "a minibus that crawls away isn't left waiting where a silent feed last saw it" {
  var fleet = after([700, 990, 990, 990])
  fleet.hear_feeds(List.filled_by(40, n => (10 + n * 10, 1000 + n * 18, 0, Size(1))))
  expect statuses(fleet, "fork", 400) is [:coming(_)]
}

fn has_countdown(fleet: Fleet, at_second: Int) -> Bool {
  fleet.network.stops.any(stop => statuses(fleet, stop.id, at_second) is [:coming(_)])
}

test "a tracker that lags gives no countdown to a minibus that's already at the terminus" {
  var fleet = after([900, 600, 300, 50])
  for (now, east) in [(5, 400), (10, 350), (15, 300), (20, 250)] {
    fleet.accept(report("KDA1", now, east), 1, second(now))
    expect not has_countdown(fleet, now)
  }
}

test "one wild position that two feeds pass on gives no countdown to a loading minibus" {
  var fleet = Fleet.new(town.new())
  for (now, east) in [(0, 0), (70, 0), (80, 260), (90, 0)] {
    for feed in 0..2 {
      fleet.accept(report("KDA1", now + feed, east), feed, second(now + feed))
      expect not has_countdown(fleet, now + feed)
    }
  }
}

test "one wild position gives no countdown to a minibus that loads just outside the area" {
  var fleet = after([100, 130, 130, 130])
  fleet.hear("KDA1", 10, 260)
  expect not has_countdown(fleet, 10)
  fleet.hear("KDA1", 20, 130)
  expect not has_countdown(fleet, 20)
  fleet.hear("KDA1", 80, 130)
  expect statuses(fleet, "market", 80) == [:loading(Place { at: "Town" })]
}

test "a lagging tracker gives no countdown to a minibus that queues just outside the area" {
  var fleet = after([600, 300, 50, -130])
  for (now, east) in [(5, 400), (10, 350), (15, 300), (20, 250)] {
    fleet.accept(report("KDA1", now, east), 1, second(now))
    expect not has_countdown(fleet, now)
  }
}

test "a silence or a wild position doesn't end a stay at the terminus" {
  var fleet = after([-100])
  if each(true, false) { fleet.hear("KDA1", 1, 900) }
  fleet.hear("KDA1", 200, 125)
  expect statuses(fleet, "market", 200) == [:loading(Place { at: "Town" })]
}

test "a minibus that's next heard of far from the terminus isn't shown as loading" {
  var fleet = after([0])
  fleet.hear("KDA1", 200, 1500)
  expect statuses(fleet, "fork", 200) == []
  fleet.hear("KDA1", 210, 1600)
  expect statuses(fleet, "fork", 210) is [:coming(_)]
}

test "a silent minibus's range widens, and then it's gone" {
  fleet = after([300, 600])
  expect statuses(fleet, "fork", 0) == [coming(2, 10)]
  expect statuses(fleet, "fork", 90) == [coming(0, 10)]
  expect statuses(fleet, "fork", each(91, -16)) == []
}

test "the range follows what earlier minibuses took" {
  var fleet = after([700, 1000])
  expect statuses(fleet, "fork") == [coming(1, 7)]
  for plate in ["KDB1", "KDB2", "KDB3"] {
    for step in 0..=12 { fleet.hear(plate, step * 60 - 1000, 900 + step * 100) }
  }

  expect statuses(fleet, "fork") == [coming(8, 13)]
}

// Places are 70 m apart on a small grid, so roads cross and double back, and termini overlap.
type Cell = Int where 0 <= it <= 12
type Gap = Int where -20 <= it <= 100
type Sighting { cell: (Cell, Cell), gap: Gap, feed: Bool }
type Paths = List<List<(Cell, Cell)>> where it.size <= 4

test "a tangled network and wild reports still give sound ranges" (
  paths: Paths,
  sightings: List<Sighting>,
) {
  places = Set.of(paths.flat_map(path => path) + [(0, 0)]).keys()
  stops = places.map(((x, y)) => town.stop("{x}-{y}", "Stop", x * 70, y * 70))
  routes = paths.filter_map(path => {
    var ids = path.map(((x, y)) => "{x}-{y}")
    ids.dedup()
    if ids.size < 2 { none } else { town.route("9", ids.map(id => id[..])) }
  })

  var fleet = Fleet.new(Network.new(stops, routes)), now = 0
  for Sighting { cell: (x, y), gap, feed } in sightings {
    now += gap
    seen = reports.Report { ..report("KDA1", now, x * 70), lat: town.degrees(y * 70) }
    fleet.accept(seen, if feed { 1 } else { 0 }, second(now))
    for stop in stops {
      for status in statuses(fleet, stop.id, now) {
        if status is :coming(range) { expect 0 <= range.min_minutes < range.max_minutes }
      }
    }
  }
}
