// Looks for turns that no minibus made, on every route, after every report.
import ./geometry { Point }
import ./network { Network }
import ./replays { Replay, Seen, main_road, path, seen }
import ./town { inbound, outbound, second, to_school }

// Returns the routes on which the report of this second made a turn count.
fn Replay.turns_at(self, now: Int) -> List<Size> {
  var turned_on = List<Size>()
  for index, route in @fleet.network.routes {
    entries = @fleet.history.at(index, route.road.length)
    if entries.any(entry => entry.turned_at is not none and entry.settled == second(now)) {
      turned_on.push(index)
    }
  }

  turned_on
}

// A crew drives from Town to the end of its route, and home again. Its steps, 10 s apart, repeat
// until it gets there.
type Step = Int where 0 <= it <= 200
type Steps = List<Step> where it.size <= 8
type Lag = Int where 1 <= it <= 29
type Crew { is_for_school: Bool, is_named: Bool, steps: Steps, second_tracker: Lag? }

// Returns where it really is at each report on the way out.
fn Crew.way_out(self) -> List<Point> {
  steps = @steps + [100]
  var driven: List<Int> = [0]
  while driven[driven.size - 1] < 3000 {
    driven.push(min(driven[driven.size - 1] + steps[driven.size % steps.size], 3000))
  }

  driven.map(metres => {
    east = if @is_for_school { min(metres, 2500) } else { metres }
    Point { east, north: metres - east }
  })
}

// Returns the routes on which a turn ever counts, when the position at `wild_at` is replaced.
fn Crew.turns(self, points: [Point], wild_at: Int, wild: Point, is_passed_on: Bool) -> List<Size> {
  lags: List<Int?> = [0, @second_tracker]
  name: Text? = if not @is_named { none } else if @is_for_school { "111" } else { "46" }
  var replay = Replay.new(), turned_on = List<Size>()
  for at in 0..points.size * 10 + 30 {
    for feed, tracker in lags {
      lag = tracker else continue
      if (at - lag) % 10 != 0 { continue }
      real = points.get((at - lag) / 10) else continue
      point = if at - lag == wild_at * 10 and (feed == 0 or is_passed_on) { wild } else { real }
      replay.hear(Seen { second: at, point, feed, name })
      turned_on += replay.turns_at(at)
    }
  }

  turned_on
}

// How far out one position is. If there's a second tracker, it may pass that position on.
type Error = Int where -700 <= it <= 700
type Wild { east: Error, north: Error?, is_passed_on: Bool }

fn is_far_ahead(route: Size, wild: Point, real: Point) -> Bool {
  road = town.new().routes[route].road
  road.places(wild) is [ahead] and road.places(real) is [place] and ahead - place >= 300
}

fn check_crew(crew: Crew, wild: Wild, wild_at: Int) {
  out = crew.way_out()
  points = out + out.reversed()
  real = points[wild_at]
  point = Point { east: real.east + wild.east, north: real.north + (wild.north else 0) }
  driven: List<Size> = if wild_at < out.size { [outbound, to_school] } else { [inbound] }
  excused = driven.filter(route => is_far_ahead(route, point, real))
  expect crew.turns(points, wild_at, point, wild.is_passed_on).all(route => excused.has(route))
}

test "one wild position is no turn, unless it's 300 m ahead on a road that's being driven" (
  crew: Crew,
  wild: Wild,
  wild_at: u16,
) {
  check_crew(crew, wild, wild_at % (2 * crew.way_out().size))
}

type Early = Int where 0 <= it <= 3

test "the same holds just before two routes part" (crew: Crew, wild: Wild, early: Early) {
  parting = crew.way_out().count(point => point.east + point.north <= 2575)
  check_crew(crew, wild, parting - early)
}

test "a minibus that's never matched to its branch again hasn't turned on the other" {
  crew = Crew {
    is_for_school: true,
    is_named: false,
    steps: [191, 197, 94, 94],
    second_tracker: none,
  }

  check_crew(crew, Wild { east: 76, north: none, is_passed_on: false }, 20)
}

// A report of a minibus that's heading out, by one of three feeds.
type Feed = Int where 0 <= it <= 2
type Tens = Int where -9 <= it <= 12
type Event = moves(Tens) | drives_on | is_late | is_off_road | is_back_after_silence
type Events = List<(Feed, Event)> where it.size <= 12

// A slow model. It has each feed's positions since the counts last started again.
fn has_three_advances(positions: [List<Int>]) -> Bool {
  positions.any(own => {
    var advances = List<Int>()
    for east in own {
      if advances.last() is some(last) and east < last + 100 { continue }
      advances.push(east)
    }

    advances.size > 3  // The first position isn't an advance.
  })
}

test "a turn counts exactly when one feed has seen three advances" (
  events: Events,
  has_one_feed: Bool,
) {
  var replay = Replay.new(), at = 0, east = 1300, last_feed = 0
  var positions = List.filled(3, List<Int>()), furthest = [0; 3]
  for (drawn, event) in events {
    feed = if has_one_feed { 0 } else { drawn }
    if event is :is_late {
      if at > 0 { replay.hear(seen(at, east - 200, feed: feed)) }
      continue
    }

    at += if event is :is_back_after_silence { 181 } else { 5 }
    east += if event is :moves(tens) { tens * 10 } else { 100 }
    replay.hear(seen(at, east, if event is :is_off_road { -100 } else { 0 }, feed))
    if event is :is_off_road | :is_back_after_silence {
      positions = List.filled(3, List<Int>())
      furthest = [0; 3]
    } else if east <= furthest[feed] - 75 {
      positions = List.filled(3, List<Int>())
      furthest[feed] = east
    }

    if event is :is_off_road { continue }
    positions[feed].push(east)
    furthest[feed] = max(furthest[feed], east)
    last_feed = feed
  }

  // Only a minibus that's matched has a route to lose.
  matches = replay.fleet.vehicles.get("A")?.matches else return
  if not matches.any(found => found.route == outbound) { return }
  replay.hear(seen(at + 5, east - 300, feed: last_feed))
  replay.hear(seen(at + 10, east - 400, feed: last_feed))
  expect replay.turns_at(at + 10).has(outbound) == has_three_advances(positions)
}

// A minibus leaves the road short of Estate, is seen once from near there, and drives home.
type YardMetres = Int where 1 <= it <= 400
type LastOnRoad = Int where 1500 <= it <= 2499
type Across = Int where -400 <= it <= 400
type Aside = Int where 76 <= it <= 400
type Visit { left_at: LastOnRoad, by_side_street: Bool, east: Across, north: Aside, feed: Feed }

test "a minibus that's seen in its last stop's loading area got there, whatever its size" (
  terminus_metres: YardMetres,
  visit: Visit,
) {
  var stops = town.stops()
  stops[3].terminus_metres = terminus_metres
  var script = main_road().reports(path(visit.left_at - 300, [visit.left_at]))
  if visit.by_side_street { script.push(seen(40, visit.left_at, north: -200)) }
  script.push(seen(100, 3000 + visit.east, visit.north, visit.feed))
  script += main_road().reports([visit.left_at - 300, visit.left_at - 400], start: 170)
  replay = Replay.having_heard(script, Network.new(stops, town.routes()))

  got_there = visit.east.pow(2) + visit.north.pow(2) <= terminus_metres.pow(2)
  expect replay.turns_at(180) == if got_there { [] } else { [outbound] }

  // Being seen there isn't an outcome by itself.
  expect replay.fleet.history.at(outbound, 3000).is_empty() == got_there
}
