// Minibuses that pull up at a stop, from their reports to that stop's own display.
import format
import random
import ./board { Arrival, Place, Service }
import ./replays { Replay, Seen, main_road, seen }
import ./town

// The places of a minibus that starts 600 m before this one, and stands there from 60 s.
fn way_to(east: Int, until: Int = 120, heading: Int = 1) -> List<Int> {
  List.filled_by(until / 10 + 1, n => east - heading * max(600 - n * 100, 0))
}

fn pulls_up(east: Int, until: Int = 120, heading: Int = 1, name: Text? = "46") -> List<Seen> {
  main_road().reports(way_to(east, until, heading), name: name)
}

// What Market shows at 120 s, when a minibus that has pulled up has stood for a minute.
fn at_market(script: [Seen], network: Network = town.new()) -> List<Arrival> {
  Replay.new(script, network).arrivals("market", 120)
}

// A's row while it waits at Market, with each route's name and destination.
fn waiting(metres: Int, routes: [(Str, Str)] = [("46", "Estate")]) -> Arrival {
  Arrival {
    plate: "A",
    routes: routes.map(((name, to)) => Service { name, to }),
    metres,
    status: format.Flat(:waiting(Place { at: "Market" })),
    may_turn: none,
  }
}

test "a minibus that pulls up beyond the point is listed, once it's waiting" {
  expect at_market(pulls_up(1020)) == [waiting(0)]
  expect Replay.new(pulls_up(1020)).arrivals("fork", 120) == [waiting(980)]
  expect Replay.new(pulls_up(1020)).arrivals("market", 110) == []
}

test "it's listed within 60 m of the point" {
  expect at_market(pulls_up(980)) == [waiting(20)]
  expect at_market(pulls_up(each(1000, 1060))) == [waiting(0)]
  expect at_market(pulls_up(1061)) == []
  expect Replay.new(pulls_up(1061)).statuses("fork", 120) == [:held_up]
}

test "GPS error either side of the point doesn't take it off" {
  places = way_to(990, until: 60) + [1010, 990, 1010, 990, 1010, 990]
  expect at_market(main_road().reports(places)) == [waiting(0)]
}

test "it's listed on its way home" {
  expect at_market(pulls_up(980, heading: -1)) == [waiting(0, [("46", "Town")])]
}

test "with no name, it's listed for each route that it's matched to" {
  expect at_market(pulls_up(1020, name: none))
    == [waiting(0, [("46", "Estate"), ("111", "School")])]
}

test "it isn't listed unless it's matched" {
  var replay = Replay.new(main_road().reports(List.filled(13, 1020), name: none))
  for stop in town.stops() { expect replay.arrivals(stop.id, 120) == [] }
}

test "its row comes first" {
  shown = at_market(main_road().reports([200, 300], start: 110, plate: "B") + pulls_up(1020))
  expect shown is [first, next]
    and first == waiting(0)
    and next.plate == "B"
    and next.status.value is :coming(_)
    and next.metres == 700
}

fn town_with(routes: [network.RoutePlan]) -> Network {
  Network.new(town.stops(), routes) catch e { panic("{e}") }
}

test "it's waiting at the nearest stop, or on a tie the first, even if no route calls there" {
  network = Network.new(town.stops() + [town.stop("clinic", "Clinic", 1040)], town.routes())
  var midway = Replay.new(pulls_up(1020), network)
  expect midway.arrivals("market", 120) == [waiting(0)]
  expect midway.arrivals("fork", 120) == [waiting(980)]

  var nearer = Replay.new(pulls_up(1021), network)
  expect nearer.row("fork", 120) == "waiting at Clinic to Estate, 979 m"
  expect nearer.row("market", 120) == "" and nearer.row("clinic", 120) == ""
}

test "where a route calls twice, the row is for the call that it's standing at" {
  (east, heading, metres) = each((1020, 1, 0), (980, 1, 20), (980, -1, 0), (1020, -1, 20))
  shown = at_market(pulls_up(east, heading: heading, name: "9"), town_with([town.loop_route()]))
  expect shown == [waiting(metres, [("9", "Town")])]
}

test "it's gone once it's stale or parked" {
  expect Replay.new(pulls_up(1020)).arrivals("market", 210) == [waiting(0)]
  expect Replay.new(pulls_up(1020)).arrivals("market", 211) == []
  expect Replay.new(pulls_up(1020, until: 3660)).arrivals("market", 3650) == [waiting(0)]
  expect Replay.new(pulls_up(1020, until: 3660)).arrivals("market", 3660) == []
}

test "a minibus that another feed has over 100 m beyond has passed, though it's still waiting" {
  (metres, is_listed) = each((100, true), (101, false), (300, false))
  (heading, name) = each((1, "46"), (-1, "46"), (1, "9"), (-1, "9"))
  network = town_with(town.routes() + [town.loop_route()])
  standing = pulls_up(1000 + heading * 20, heading: heading, name: name)
  passed = seen(125, 1000 + heading * metres, feed: 1, name: name)
  var replay = Replay.new(standing + [passed], network)
  expect replay.arrivals("market", 125).any(row => row.metres == 0) == is_listed

  next_stop = if heading > 0 { "fork" } else { "town" }
  expect replay.arrivals(next_stop, 125) is [row] and row.status == waiting(0).status
}

test "a minibus that overshoots is listed once it has backed up and waited" {
  overshot = way_to(each(1101, 1134), until: 60) + List.filled(7, 1060)
  var replay = Replay.new(main_road().reports(overshot))
  expect replay.arrivals("market", 120) == []
  expect replay.arrivals("market", 130) == [waiting(0)]
}

test "it can have backed up from less than 135 m beyond, if another tracker has it waiting" {
  (east, is_listed) = each((1134, true), (1135, false))
  overshot = main_road().reports(way_to(east, until: 60) + List.filled(14, 1065))
  var replay = Replay.new(overshot + main_road().reports(List.filled(15, 1040), start: 65, feed: 1))
  expect replay.arrivals("fork", 200) is [row] and row.status == waiting(0).status
  expect replay.arrivals("market", 200) == if is_listed { [waiting(0)] } else { [] }
}

test "for 90 s, a tracker that's stuck at the stop doesn't bring back a minibus that has gone" {
  east = each(1134, 1135)
  (now, is_listed) = each((150, false), (200, true))
  stuck = main_road().reports(List.filled(15, 1020), start: 65, feed: 1)
  var replay = Replay.new(pulls_up(east, until: 60) + stuck)
  expect replay.arrivals("fork", now) is [row] and row.status == waiting(0).status
  expect replay.arrivals("market", now) == if is_listed { [waiting(0)] } else { [] }
}

test "it has no warning at the point, even if others turned short of its next call there" {
  places = [2000, 2100, 2200, 2300, 2400, 2100, 2090]
  turning = ["B", "C"].flat_map(plate => main_road().reports(places, plate: plate, name: "9"))
  var replay = Replay.new(turning + pulls_up(1020, name: "9"), town_with([town.loop_route()]))
  expect replay.arrivals("market", 110) is [row]
    and row.metres == 3980
    and row.may_turn is some(board.Warning { turned: 2, .. })
  expect replay.arrivals("market", 120) == [waiting(0, [("9", "Town")])]
}

test "each of its routes has to call at the stop" {
  network = town_with(town.routes() + [town.route("7", ["town", "fork"])])
  expect at_market(pulls_up(1020, name: none), network) == []
  expect at_market(pulls_up(1020), network) == [waiting(0)]
}

test "it isn't listed beyond a last stop, even if only one of its routes ends there" {
  short = town.route("7", ["town", "market"])
  network = town_with(each([short], [short, town.routes()[town.outbound]]))
  expect at_market(pulls_up(1020, name: none), network) == []
  expect at_market(pulls_up(980, name: none), network).map(row => row.metres) == [20]
}

test "where a route ends at a stop that it called at before, it's listed only at the first call" {
  var plan = town.loop_route()
  _ = plan.path.pop()
  network = town_with([plan])
  expect at_market(pulls_up(1020, name: "9"), network) == [waiting(0, [("9", "Market")])]
  expect at_market(pulls_up(980, heading: -1, name: "9"), network) == []
}

test "on a pass that doesn't call at the stop, it's listed only for a call that's ahead" {
  var (out_only, home_only) = (town.loop_route(), town.loop_route())
  out_only.path.remove(7)
  home_only.path.remove(1)
  expect at_market(pulls_up(980, heading: -1, name: "9"), town_with([out_only])) == []
  expect at_market(pulls_up(1020, name: "9"), town_with([home_only]))
    == [waiting(3980, [("9", "Town")])]
}

// How far beyond Market's point it really stands, and the most that its GPS is out by.
type Offset = Int where -45 <= it <= 45
type Error = Int where 0 <= it <= 14

test "with GPS error, a minibus that has stood for a minute is listed until it drives off" (
  offset: Offset,
  error: Error,
  is_homeward: Bool,
  is_looped: Bool,
  seed: u64,
) {
  var rng = random.new(seed)
  heading = if is_homeward { -1 } else { 1 }
  east = 1000 + heading * offset
  truth = way_to(east, until: 200, heading: heading) + [east + heading * 100]
  places = truth.map(real => real - error + rng.below(2 * error + 1))
  network = if is_looped { town_with([town.loop_route()]) } else { town.new() }
  var replay = Replay.new(main_road().reports(places, name: none), network)
  for now in 120..=200 by 10 {
    expect replay.arrivals("market", now) is [row]
      and row.status == waiting(0).status
      and (row.metres - max(-offset, 0)).abs() <= error
  }

  // Only the loop comes by again, and only after the way out.
  expect replay.arrivals("market", 210).map(row => row.metres > 3800)
    == if is_looped and not is_homeward { [true] } else { [] }
}
