// Minibuses that serve a dead end, on a route that runs both ways.
import ./network { Network, RoutePlan }
import ./replays { Replay, Seen, Street, main_road, path }
import ./town { degrees }

// Route 46 turns off the main road at 1,500 m, calls at Hospital, and comes back.
fn to_estate(depth: Int = 1000) -> Street {
  Street { corners: [(0, 0), (1500, 0), (1500, depth), (1500, 0), (3000, 0)] }
}

fn to_town(depth: Int = 1000) -> Street { Street { corners: to_estate(depth).corners.reversed() } }

fn plans() -> List<RoutePlan> {
  var out = town.route("46", ["town", "market", "hospital", "fork", "estate"])
  for at in [3, 2] { out.path.insert(at, :bend(0.0, degrees(1500))) }
  [out, RoutePlan { ..out, path: out.path.reversed() }]
}

fn with_hospital(routes: [RoutePlan] = plans(), depth: Int = 1000) -> Network {
  stops = town.stops() + [town.stop("hospital", "Hospital", 1500, depth)]
  Network.new(stops, routes) catch e { panic("{e}") }
}

test "a minibus is listed ahead on its way out of a dead end" {
  var replay = Replay.new(to_estate().reports(path(1020, [3720])), with_hospital())
  for now in 0..=270 by 10 {
    expect replay.row("market", now) == ""
    if now >= 170 {
      expect replay.row("fork", now) == "coming to Estate, {2980 - now * 10} m"
    }
  }
}

test "the same holds on its way home" {
  var replay = Replay.new(to_town().reports(path(1020, [3720])), with_hospital())
  expect replay.row("market", 200) == "coming to Town, 980 m" and replay.row("fork", 200) == ""
}

test "a minibus that goes back the way it came has gone home" {
  home = main_road().reports(path(1480, [1180]), start: 250)
  var replay = Replay.new(to_estate().reports(path(1020, [3420])) + home, with_hospital())
  expect replay.row("market", 280) == "coming to Town, 180 m" and replay.row("fork", 280) == ""
}

test "one that's first seen in the dead end may be going either way" {
  var replay = Replay.new(to_estate().reports(path(each(1700, 2500), [3020])), with_hospital())
  for now in 0..=140 by 10 {
    expect replay.row("market", now) == "" and replay.row("fork", now) == ""
  }
}
