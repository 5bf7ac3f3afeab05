import ./replays { Replay, main_road, seen, unnamed }
import ./town

// One minibus with no name has reported from each of these places, every 30 s until second 0.
fn came_by(places: [Int]) -> Replay {
  start = (1 - places.size) * 30
  Replay.having_heard(main_road().reports(places, start, interval: 30, name: none))
}

fn coming(min_minutes: Int, max_minutes: Int) -> Status {
  :coming(Countdown { min_minutes, max_minutes })
}

test "a picture lists the nearest minibus first, as JSON" {
  var replay = came_by([0])
  replay.hear(unnamed(-30, 400, plate: "B"))
  replay.hear(unnamed(0, 600, plate: "B"))
  routes = `"routes":[{"name":"46","to":"Estate"},{"name":"111","to":"School"}]`
  times = `"issued_at":"2027-01-15T08:00:00.000Z","expires_at":"2027-01-15T08:00:30.000Z"`
  first =
    `{"status":"coming","plate":"B",` + routes + `,"metres":1400,"min_minutes":2,"max_minutes":10}`
  last = `{"status":"loading","plate":"A",` + routes + `,"metres":2000,"at":"Town"}`
  expect json.encode(replay.picture("fork", 0))
    == "\{\"stop\":\"Fork\",{times},\"arrivals\":[{first},{last}]}"
}

test "a minibus that may turn off isn't promised beyond the turning" {
  expect came_by([1500, 1800]).statuses(each("estate", "school"), 0) == []
  expect came_by([2400, 2700]).statuses("estate", 0) == [coming(0, 3)]
}

test "a minibus that may take either of two roads is as near as the shorter makes it" {
  routes = [town.route("7", ["town", "fork", "school"]), town.routes()[town.to_school]]
  var replay = Replay.new([], Network.new(town.stops(), routes))
  replay.hear(unnamed(-30, 1200))
  replay.hear(unnamed(0, 1500))
  expect replay.arrivals("school", 0).map(arrival => arrival.metres) == [500 + 707]
}

test "a standing minibus has no countdown" {
  expect came_by([700, 990, 990, 990]).statuses("fork", 0) == [:waiting(Place { at: "Market" })]
  expect came_by([300, 600, 600, 600]).statuses("fork", 0) == [:held_up]
  expect came_by([0, 150]).statuses("fork", 0) == [:near(Place { at: "Town" })]
  expect came_by(List.filled(121, 0)).statuses("fork", 0) == []
}

test "a minibus is gone once it has passed the stop, even if its GPS slips back" {
  expect came_by([700, 1000]).statuses("market", 0) == [coming(0, 1)]
  expect came_by([700, 1001]).statuses("market", 0) == []
  expect came_by([700, 1020, 980]).statuses("market", 0) == []
}

test "a minibus that turns back is gone, and comes to the stops behind it" {
  expect came_by([1500, 1800, 1720]).statuses(each("market", "fork"), 0) == []
  expect came_by([1500, 1800, 1720, 1500]).statuses("fork", 0) == []
  expect came_by([1500, 1800, 1720, 1500]).statuses("market", 0) == [coming(0, 4)]
}

test "a second tracker that's 300 m behind doesn't turn a minibus round" {
  var replay = Replay.new()
  for step in 0..20 {
    (now, feed) = (step * 5, step % 2)
    replay.hear(unnamed(now, 700 + now * 10 - feed * 300, feed: feed))
    expect replay.statuses("town", now) == []
    if step >= 2 { expect replay.statuses("fork", now) is [:coming(_)] }
    if step >= 8 { expect replay.statuses("market", now) == [] }
  }
}

test "a tracker that's 660 m behind doesn't bring back a stop that has been passed" {
  var replay = came_by([900, 1120])
  replay.hear_all([unnamed(1, 480, feed: 1), unnamed(6, 590, feed: 1)])
  expect replay.statuses("market", 6) == []
  replay.hear_all([unnamed(10, 1340), unnamed(11, 700, feed: 1), unnamed(16, 810, feed: 1)])
  expect replay.statuses("market", 16) == []
}

test "a tracker that's stuck at the terminus doesn't bring back a stop that has been passed" {
  var replay = came_by([900, 1200])
  replay.hear(unnamed(1, 0, feed: 1))
  expect replay.statuses("market", 1) == []
}

test "a tracker that lags doesn't bring back a stop that was passed before a detour" {
  var replay = came_by([750, 1050])
  replay.hear_all([
    unnamed(15, 1100, north: 100),
    unnamed(16, 880, feed: 1),
    unnamed(26, 990, feed: 1),
  ])
  expect replay.statuses("market", 26) == []
  expect replay.statuses("fork", 26) is [:coming(_)]
}

test "a tracker that lags doesn't undo a turn when the minibus leaves the road" {
  var replay = came_by([1500, 1800, 1700])
  replay.hear_all([
    unnamed(10, 1700, north: 100),
    unnamed(11, 1680, feed: 1),
    unnamed(21, 1790, feed: 1),
  ])
  expect replay.statuses("fork", 21) == []
}

test "after a detour, a turn stands until its feed sees the minibus drive forward, or for 90 s" {
  (now, feed, is_listed) = each((40, 0, true), (88, 1, false), (89, 1, true))
  var replay = came_by([1500, 1800, 1700])
  replay.hear_all([
    unnamed(10, 1700, north: 100),
    unnamed(30, 1700, feed: feed),
    unnamed(now, 1800, feed: feed),
    unnamed(now + 2, 1820, feed: 1),
  ])
  expect replay.statuses("fork", now + 2).is_empty() != is_listed
}

test "a stop comes back once the feed that saw it passed says otherwise, or after 90 s" {
  (now, feed, is_listed) = each((40, 0, true), (90, 1, false), (91, 1, true))
  var replay = came_by([750, 1050])
  replay.hear_all([
    unnamed(15, 1000, north: 100),
    unnamed(30, 700, feed: feed),
    unnamed(now, 800, feed: feed),
  ])
  expect replay.statuses("market", now).is_empty() != is_listed
}

test "a route that a feed named before it fell silent isn't promised for ever" {
  var replay = Replay.new()
  replay.hear(seen(0, 300, name: "46"))
  replay.hear_all(List.filled_by(21, n => unnamed(60 + n * 60, 400 + n * 100, feed: 1)))
  expect replay.statuses("estate", 1260) == []
  replay.hear(unnamed(1320, 2500, north: 200, feed: 1))
  expect replay.statuses("school", 1320) is [:coming(_)]
}

test "a minibus that crawls away isn't left waiting where a silent feed last saw it" {
  var replay = came_by([700, 990, 990, 990])
  replay.hear_all(List.filled_by(40, n => unnamed(10 + n * 10, 1000 + n * 18, feed: 1)))
  expect replay.statuses("fork", 400) is [:coming(_)]
}

fn has_countdown(edit replay: Replay, now: Int) -> Bool {
  town.stops().any(stop => replay.statuses(stop.id, now) is [:coming(_)])
}

test "a tracker that lags gives no countdown to a minibus that's already at the terminus" {
  var replay = came_by([900, 600, 300, 50])
  for (now, east) in [(5, 400), (10, 350), (15, 300), (20, 250)] {
    replay.hear(unnamed(now, east, feed: 1))
    expect not has_countdown(edit replay, now)
  }
}

test "one wild position that two feeds pass on gives no countdown to a loading minibus" {
  var replay = Replay.new()
  for (now, east) in [(0, 0), (70, 0), (80, 260), (90, 0)] {
    for feed in 0..2 {
      replay.hear(unnamed(now + feed, east, feed: feed))
      expect not has_countdown(edit replay, now + feed)
    }
  }
}

test "one wild position gives no countdown to a minibus that loads just outside the area" {
  var replay = came_by([100, 130, 130, 130])
  replay.hear(unnamed(10, 260))
  expect not has_countdown(edit replay, 10)
  replay.hear(unnamed(20, 130))
  expect not has_countdown(edit replay, 20)
  replay.hear(unnamed(80, 130))
  expect replay.statuses("market", 80) == [:loading(Place { at: "Town" })]
}

test "a lagging tracker gives no countdown to a minibus that queues just outside the area" {
  var replay = came_by([600, 300, 50, -130])
  for (now, east) in [(5, 400), (10, 350), (15, 300), (20, 250)] {
    replay.hear(unnamed(now, east, feed: 1))
    expect not has_countdown(edit replay, now)
  }
}

test "a silence or a wild position doesn't end a stay at the terminus" {
  var replay = came_by([-100])
  if each(true, false) { replay.hear(unnamed(1, 900)) }
  replay.hear(unnamed(200, 125))
  expect replay.statuses("market", 200) == [:loading(Place { at: "Town" })]
}

test "a minibus that's next heard of far from the terminus isn't shown as loading" {
  var replay = came_by([0])
  replay.hear(unnamed(200, 1500))
  expect replay.statuses("fork", 200) == []
  replay.hear(unnamed(210, 1600))
  expect replay.statuses("fork", 210) is [:coming(_)]
}

test "a silent minibus's range widens, and then it's gone" {
  var replay = came_by([300, 600])
  expect replay.statuses("fork", 0) == [coming(2, 10)]
  expect replay.statuses("fork", 90) == [coming(0, 10)]
  expect replay.statuses("fork", each(91, -16)) == []
}

test "the range follows what earlier minibuses took" {
  var replay = came_by([700, 1000])
  expect replay.statuses("fork", 0) == [coming(1, 7)]
  for plate in ["B", "C", "D"] {
    for step in 0..=12 {
      replay.hear(unnamed(step * 60 - 1000, 900 + step * 100, plate: plate))
    }
  }

  expect replay.statuses("fork", 0) == [coming(8, 13)]
}

// Places are 70 m apart on a small grid, so roads cross and double back, and termini overlap.
type Cell = Int where 0 <= it <= 12
type Gap = Int where -20 <= it <= 100
type Sighting { cell: (Cell, Cell), gap: Gap, feed: Bool }
type Paths = List<List<(Cell, Cell)>> where it.size <= 4

test "a tangled network and wild reports still give sound ranges" (
  paths: Paths,
  sightings: List<Sighting>,
) {
  places = Set.of(paths.flat_map(path => path) + [(0, 0)]).keys()
  stops = places.map(((x, y)) => town.stop("{x}-{y}", "Stop", x * 70, y * 70))
  routes = paths.filter_map(path => {
    var ids = path.map(((x, y)) => "{x}-{y}")
    ids.dedup()
    if ids.size < 2 { none } else { town.route("9", ids.map(id => id[..])) }
  })

  var replay = Replay.new([], Network.new(stops, routes)), now = 0
  for Sighting { cell: (x, y), gap, feed } in sightings {
    now += gap
    replay.hear(unnamed(now, x * 70, y * 70, feed: if feed { 1 } else { 0 }))
    for stop in stops {
      for status in replay.statuses(stop.id, now) {
        if status is :coming(range) { expect 0 <= range.min_minutes < range.max_minutes }
      }
    }
  }
}
