// Minibuses that pull up at a stop, from their reports to that stop's own display.
import format
import random
import ./board { Arrival, Place, Service }
import ./fleet { Fleet }
import ./reports { Plate, Report }
import ./town { second }

// A minibus reports from each of its places, 10 s apart.
data Drive {
  places: List<Int>,
  plate: Plate = "A",
  start: Int = 0,
  name: Text? = "46",
  feed: Size = 0,
}

// It starts 600 m before the place, and stands there from 60 s until its last report.
fn pulls_up(east: Int, until: Int = 120, heading: Int = 1) -> Drive {
  Drive { places: List.filled_by(until / 10 + 1, n => east - heading * max(600 - n * 100, 0)) }
}

fn Drive.then(self, places: [Int]) -> Drive { Drive { ..self, places: @places + places } }

fn Drive.named(self, name: Text?) -> Drive { Drive { ..self, name } }

// Hears the reports up to a second, and returns what a stop shows then.
fn rows(
  drives: [Drive],
  stop_id: Str = "market",
  now: Int = 120,
  network: Network = town.new(),
) -> List<Arrival> {
  var fleet = Fleet.new(network)
  for at in 0..=now {
    for Drive { places, plate, start, name, feed } in drives {
      if (at - start) % 10 != 0 { continue }
      east = places.get((at - start) / 10) else continue
      fleet.accept(Report { ..town.report(plate, at, east), route: name }, feed, second(at))
    }
  }

  stop = network.find_stop(stop_id) else panic("the town has no such stop")
  board.picture(fleet, stop, second(now), 30s).arrivals
}

// A's row while it waits at Market, with each route's name and destination.
fn waiting(metres: Int, routes: [(Str, Str)] = [("46", "Estate")]) -> Arrival {
  Arrival {
    plate: "A",
    routes: routes.map(((name, to)) => Service { name, to }),
    metres,
    status: format.Flat(:waiting(Place { at: "Market" })),
    may_turn: none,
  }
}

test "a minibus that pulls up beyond the point is listed, once it's waiting" {
  expect rows([pulls_up(1020)]) == [waiting(0)]
  expect rows([pulls_up(1020)], "fork") == [waiting(980)]
  expect rows([pulls_up(1020)], now: 110) == []
}

test "it's listed within 60 m of the point" {
  expect rows([pulls_up(980)]) == [waiting(20)]
  expect rows([pulls_up(each(1000, 1060))]) == [waiting(0)]
  expect rows([pulls_up(1061)]) == []
  expect rows([pulls_up(1061)], "fork").map(row => row.status.value) == [:held_up]
}

test "GPS error either side of the point doesn't take it off" {
  expect rows([pulls_up(990, until: 60).then([1010, 990, 1010, 990, 1010, 990])]) == [waiting(0)]
}

test "it's listed on its way home" {
  expect rows([pulls_up(980, heading: -1)]) == [waiting(0, [("46", "Town")])]
}

test "with no name, it's listed for each route that it's matched to" {
  expect rows([pulls_up(1020).named(none)]) == [waiting(0, [("46", "Estate"), ("111", "School")])]
}

test "it isn't listed unless it's matched" {
  unmatched = Drive { places: List.filled(13, 1020), name: none }
  for stop in town.stops() { expect rows([unmatched], stop.id) == [] }
}

test "its row comes first" {
  shown = rows([Drive { plate: "B", start: 110, places: [200, 300] }, pulls_up(1020)])
  expect shown is [first, next]
    and first == waiting(0)
    and next.plate == "B"
    and next.status.value is :coming(_)
    and next.metres == 700
}

fn town_with(routes: [network.RoutePlan]) -> Network {
  Network.new(town.stops(), routes) catch e { panic("{e}") }
}

test "where a route calls twice, the row is for the call that it's standing at" {
  (east, heading, metres) = each((1020, 1, 0), (980, 1, 20), (980, -1, 0), (1020, -1, 20))
  shown =
    rows([pulls_up(east, heading: heading).named("9")], network: town_with([town.loop_route()]))
  expect shown == [waiting(metres, [("9", "Town")])]
}

test "it's gone once it's stale or parked" {
  expect rows([pulls_up(1020)], now: 210) == [waiting(0)]
  expect rows([pulls_up(1020)], now: 211) == []
  expect rows([pulls_up(1020, until: 3660)], now: 3650) == [waiting(0)]
  expect rows([pulls_up(1020, until: 3660)], now: 3660) == []
}

test "a minibus that another feed has over 100 m beyond has passed, though it's still waiting" {
  (metres, is_listed) = each((100, true), (101, false), (300, false))
  (heading, name) = each((1, "46"), (-1, "46"), (1, "9"), (-1, "9"))
  network = town_with(town.routes() + [town.loop_route()])
  standing = pulls_up(1000 + heading * 20, heading: heading).named(name)
  drives = [standing, Drive { places: [1000 + heading * metres], start: 125, name, feed: 1 }]
  expect rows(drives, "market", 125, network).any(row => row.metres == 0) == is_listed

  next_stop = if heading > 0 { "fork" } else { "town" }
  expect rows(drives, next_stop, 125, network) is [row] and row.status == waiting(0).status
}

test "a minibus that overshoots is listed once it has backed up and waited" {
  overshot = pulls_up(each(1101, 1134), until: 60).then(List.filled(7, 1060))
  expect rows([overshot], now: 120) == []
  expect rows([overshot], now: 130) == [waiting(0)]
}

test "it can have backed up from less than 135 m beyond, if another tracker has it waiting" {
  (east, is_listed) = each((1134, true), (1135, false))
  overshot = pulls_up(east, until: 60).then(List.filled(14, 1065))
  drives = [overshot, Drive { places: List.filled(15, 1040), start: 65, feed: 1 }]
  expect rows(drives, "fork", 200) is [row] and row.status == waiting(0).status
  expect rows(drives, now: 200) == if is_listed { [waiting(0)] } else { [] }
}

test "for 90 s, a tracker that's stuck at the stop doesn't bring back a minibus that has gone" {
  east = each(1134, 1135)
  (now, is_listed) = each((150, false), (200, true))
  drives = [pulls_up(east, until: 60), Drive { places: List.filled(15, 1020), start: 65, feed: 1 }]
  expect rows(drives, "fork", now) is [row] and row.status == waiting(0).status
  expect rows(drives, now: now) == if is_listed { [waiting(0)] } else { [] }
}

test "it has no warning at the point, even if others turned short of its next call there" {
  turning = Drive { places: [2000, 2100, 2200, 2300, 2400, 2100, 2090], name: "9" }
  drives = ["B", "C"].map(plate => Drive { ..turning, plate }) + [pulls_up(1020).named("9")]
  network = town_with([town.loop_route()])
  expect rows(drives, now: 110, network: network) is [row]
    and row.metres == 3980
    and row.may_turn is some(board.Warning { turned: 2, .. })
  expect rows(drives, network: network) == [waiting(0, [("9", "Town")])]
}

test "each of its routes has to call at the stop" {
  network = town_with(town.routes() + [town.route("7", ["town", "fork"])])
  expect rows([pulls_up(1020).named(none)], network: network) == []
  expect rows([pulls_up(1020)], network: network) == [waiting(0)]
}

test "it isn't listed beyond a last stop, even if only one of its routes ends there" {
  short = town.route("7", ["town", "market"])
  network = town_with(each([short], [short, town.routes()[town.outbound]]))
  expect rows([pulls_up(1020).named(none)], network: network) == []
  expect rows([pulls_up(980).named(none)], network: network).map(row => row.metres) == [20]
}

test "where a route ends at a stop that it called at before, it's listed only at the first call" {
  var plan = town.loop_route()
  _ = plan.path.pop()
  network = town_with([plan])
  expect rows([pulls_up(1020).named("9")], network: network) == [waiting(0, [("9", "Market")])]
  expect rows([pulls_up(980, heading: -1).named("9")], network: network) == []
}

test "on a pass that doesn't call at the stop, it's listed only for a call that's ahead" {
  var (out_only, home_only) = (town.loop_route(), town.loop_route())
  out_only.path.remove(7)
  home_only.path.remove(1)
  expect rows([pulls_up(980, heading: -1).named("9")], network: town_with([out_only])) == []
  expect rows([pulls_up(1020).named("9")], network: town_with([home_only]))
    == [waiting(3980, [("9", "Town")])]
}

// How far beyond Market's point it really stands, and the most that its GPS is out by.
type Offset = Int where -45 <= it <= 45
type Error = Int where 0 <= it <= 14

test "with GPS error, a minibus that has stood for a minute is listed until it drives off" (
  offset: Offset,
  error: Error,
  is_homeward: Bool,
  is_looped: Bool,
  seed: u64,
) {
  var rng = random.new(seed)
  heading = if is_homeward { -1 } else { 1 }
  east = 1000 + heading * offset
  truth = pulls_up(east, until: 200, heading: heading).then([east + heading * 100])
  drive = Drive {
    places: truth.places.map(real => real - error + rng.below(2 * error + 1)),
    name: none,
  }

  network = if is_looped { town_with([town.loop_route()]) } else { town.new() }
  for now in 120..=200 by 10 {
    expect rows([drive], "market", now, network) is [row]
      and row.status == waiting(0).status
      and (row.metres - max(-offset, 0)).abs() <= error
  }

  // Only the loop comes by again, and only after the way out.
  expect rows([drive], "market", 210, network).map(row => row.metres > 3800)
    == if is_looped and not is_homeward { [true] } else { [] }
}
