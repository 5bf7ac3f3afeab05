// Minibuses that serve a dead end, on a route that runs both ways.
import random
import ./network { Network, RoutePlan }
import ./replays { Replay, Street, main_road, path }
import ./town { degrees }

// Route 46 turns off the main road at 1,500 m, calls at Hospital, and comes back.
fn to_estate(depth: Int = 1000) -> Street {
  Street { corners: [(0, 0), (1500, 0), (1500, depth), (1500, 0), (3000, 0)] }
}

fn to_town(depth: Int = 1000) -> Street { Street { corners: to_estate(depth).corners.reversed() } }

fn plans() -> List<RoutePlan> {
  var out = town.route("46", ["town", "market", "hospital", "fork", "estate"])
  for at in [3, 2] { out.path.insert(at, :bend(0.0, degrees(1500))) }
  [out, RoutePlan { ..out, path: out.path.reversed() }]
}

fn with_hospital(routes: [RoutePlan] = plans(), depth: Int = 1000) -> Network {
  stops = town.stops() + [town.stop("hospital", "Hospital", 1500, depth)]
  Network.new(stops, routes) catch e { panic("{e}") }
}

test "a minibus is listed ahead on its way out of a dead end" {
  var replay = Replay.new(to_estate().reports(path(1020, [3720])), with_hospital())
  for now in 0..=270 by 10 {
    expect replay.row("market", now) == ""
    if now >= 170 {
      expect replay.row("fork", now) == "coming to Estate, {2980 - now * 10} m"
    }
  }
}

test "the same holds on its way home" {
  var replay = Replay.new(to_town().reports(path(1020, [3720])), with_hospital())
  expect replay.row("market", 200) == "coming to Town, 980 m" and replay.row("fork", 200) == ""
}

test "a minibus that goes back the way it came has gone home" {
  home = main_road().reports(path(1480, [1180]), start: 250)
  var replay = Replay.new(to_estate().reports(path(1020, [3420])) + home, with_hospital())
  expect replay.row("market", 280) == "coming to Town, 180 m" and replay.row("fork", 280) == ""
}

test "one that's first seen in the dead end may be going either way" {
  var replay = Replay.new(to_estate().reports(path(each(1700, 2500), [3020])), with_hospital())
  for now in 0..=140 by 10 {
    expect replay.row("market", now) == "" and replay.row("fork", now) == ""
  }
}

test "one that's first seen on the main road by its mouth isn't in it yet" {
  reports = to_estate().reports(path(each(1424, 1425, 1474), [3000], each(30, 100, 300)))
  var replay = Replay.new(reports, with_hospital())
  expect replay.row("fork", reports.size * 10) == "coming to Estate, 1000 m"
}

test "one wild position on the far side doesn't change its direction" {
  var reports = to_estate().reports(path(1020, [3020]))
  reports[each(6..=17)].point = main_road().point(1650)
  var replay = Replay.new(reports, with_hospital())
  expect replay.row("fork", 200) == "coming to Estate, 980 m"
}

test "its direction outlasts a silence only if it has stood there throughout" {
  (next, row) = each((2540, "coming to Estate, 1000 m"), (2541, ""))
  way_out = to_estate().reports([next] + path(2600, [3000]), start: 600)
  var replay = Replay.new(to_estate().reports(path(1000, [2500])) + way_out, with_hospital())
  expect replay.row("fork", 650) == row
}

test "a minibus that turns round and comes in again has its new direction" {
  back = to_town().reports(path(1100, [3000]), start: 300)
  var replay = Replay.new(to_estate().reports(path(1020, [3920])) + back, with_hospital())
  expect replay.row("market", 490) == "coming to Town, 1000 m" and replay.row("fork", 490) == ""
}

test "a name that only the other direction has still counts" {
  var routes = plans()
  routes[1].name = "47"
  (name, market, fork) =
    each((none, "", "coming to Estate, 980 m"), (some("47"), "coming to Town, 980 m", ""))
  reports = to_estate().reports(path(1020, [3020]), name: name)
  var replay = Replay.new(reports, with_hospital(routes))
  expect replay.row("market", 200) == market and replay.row("fork", 200) == fork
}

test "it keeps its direction where the way home takes another street" {
  var routes = plans()
  routes[1].path.remove(5)
  routes[1].path.insert(5, :bend(degrees(-500), degrees(1500)))
  var replay = Replay.new(to_estate().reports(path(1020, [3020])), with_hospital(routes))
  expect replay.row("fork", 200) == "coming to Estate, 980 m"
}

test "it keeps its direction round a loop at the far end" {
  far_end: List<(Int, Int)> = [(1500, 700), (1800, 700), (1800, 1000), (1500, 1000)]
  var routes = plans()
  for edit plan in routes {
    for (east, north) in far_end[..3].reversed() {
      plan.path.insert(3, :bend(degrees(north), degrees(east)))
    }
  }

  street = Street { corners: [(0, 0), (1500, 0)] + far_end + [(1500, 0), (3000, 0)] }
  reports = street.reports(path(1300, [3900], each(100, 200, 300)))
  var replay = Replay.new(reports, with_hospital(routes))
  expect replay.row("fork", reports.size * 10) == "coming to Estate, 700 m"
}

test "with no name, it keeps its direction through two dead ends in a row" {
  stops = town.stops()
    + [town.stop("hospital", "Hospital", 1500, 700), town.stop("clinic", "Clinic", 2300, -400)]
  var out = town.route("46", ["town", "market", "hospital", "fork", "clinic", "estate"])
  for (at, east) in [(5, 2300), (4, 2300), (3, 1500), (2, 1500)] {
    out.path.insert(at, :bend(0.0, degrees(east)))
  }

  network = Network.new(stops, [out, RoutePlan { ..out, path: out.path.reversed() }])
  street = Street {
    corners: to_estate(700).corners[..4] + [(2300, 0), (2300, -400), (2300, 0), (3000, 0)],
  }

  var replay = Replay.new(street.reports(path(1020, [4820]), name: none), network)
  for now in 0..=380 by 10 {
    expect replay.row("market", now) == ""
    if now == 200 { expect replay.row("fork", now) == "coming to Estate, 380 m" }
    if now == 330 {
      expect replay.row("estate", now) == "coming to Estate, 880 m"
        and replay.row("fork", now) == ""
    }
  }
}

// A minibus is first seen on the main road, and drives at a steady speed, with GPS error. A second
// tracker may follow some seconds behind, or one position in the dead end may be off the road.
type Depth = Int where 20 <= it <= 1200
type Start = Int where 400 <= it <= 1400
type Step = Int where 10 <= it <= 700
type Error = Int where 0 <= it <= 14
type Lag = Int where 1 <= it <= 29
type Fault = sound | second_tracker(Lag) | leaves_road(u8)
type Visit { depth: Depth, start: Start, step: Step, error: Error, fault: Fault }

test "a dead end is served as it would be if the route ran only that way" (
  visit: Visit,
  is_homeward: Bool,
  is_named: Bool,
  seed: u64,
) {
  Visit { depth, start, step, error, fault } = visit
  var rng = random.new(seed)
  street = if is_homeward { to_town(depth) } else { to_estate(depth) }
  places = path(start, [2700 + 2 * depth], step)
  var reports = street.reports(places, interval: 30)
  match fault {
    :sound => {}
    :second_tracker(lag) => reports += street.reports(places, start: lag, interval: 30, feed: 1)
    :leaves_road(at) => if edit reports.get(at) is some(seen) and seen.point.north > 100 {
      seen.point.east += 200
    }
  }

  for edit seen in reports {
    seen.point.east += rng.below(2 * error + 1) - error
    seen.point.north += rng.below(2 * error + 1) - error
    if not is_named { seen.name = none }
  }

  var both_ways = Replay.new(reports, with_hospital(plans(), depth))
  var one_way =
    Replay.new(reports, with_hospital([plans()[if is_homeward { 1 } else { 0 }]], depth))
  for seen in reports.sorted_by(seen => seen.second) {
    for stop in ["town", "market", "hospital", "fork", "estate"] {
      expect both_ways.row(stop, seen.second) == one_way.row(stop, seen.second)
    }
  }
}
