// Minibuses that a second feed has reported, and then gone quiet about.
import ./network { Network }
import ./replays { Replay, Seen, Street, main_road, path }
import ./town { degrees }

fn out_and_back() -> List<Seen> { main_road().reports(path(500, [1600, 500])) }

test "a feed that has gone quiet doesn't hold a minibus that has turned" {
  quiet = main_road().reports(path(550, [950]), start: 5, feed: 1)
  var replay = Replay.new(out_and_back() + quiet)
  expect replay.row("market", 150) == "coming to Town, 200 m"
  expect replay.row("town", 150) == "coming to Town, 1200 m"
}

test "nor does a feed that passes on the same tracker, and is first just once" {
  copies = out_and_back().map(seen => Seen { ..seen, feed: 1 })
  var replay = Replay.new([copies[4]] + out_and_back() + copies[..4] + copies[5..])
  expect replay.row("market", 150) == "coming to Town, 200 m"
  expect replay.row("town", 150) == "coming to Town, 1200 m"
}

test "nor does one that's first again just as the minibus halts, and sees the same turn late" {
  steady = main_road().reports(path(500, [1600, 1400]) + List.filled(20, 1400))
  var replay = Replay.new([4, 13].map(n => Seen { ..steady[n], feed: 1 }) + steady)
  expect replay.row("market", 230) == "held up to Town, 400 m"
}

// It goes twice round a ring of 4 km.
fn ring_road() -> Street {
  lap: List<(Int, Int)> = [(1000, 0), (1000, 1000), (0, 1000), (0, 0)]
  Street { corners: [(0, 0)] + lap + lap }
}

fn ring() -> Network {
  stops = town.stops()[..2] + [town.stop("fork", "Fork", 1000, 1000)]
  var plan = town.route("46", ["town", "market", "fork", "town"])
  plan.path.insert(3, :bend(degrees(1000), 0.0))
  Network.new(stops, [plan]) catch e { panic("{e}") }
}

test "on a ring, a feed that has gone quiet doesn't hold a minibus on its last lap" {
  steady = ring_road().reports(path(3100, [5500], 200), interval: 20)
  quiet = ring_road().reports(path(3150, [3750], 200), start: 5, interval: 20, feed: 1)
  var replay = Replay.new(steady + quiet, ring())
  expect replay.row("fork", 240) == "coming to Town, 500 m"
  expect replay.row("town", 240) == "coming to Town, 2500 m"
  expect replay.row("market", 240) == ""
}

test "a feed that had a standing minibus further on counts for just 90 s" {
  steady = main_road().reports(path(500, [800]) + List.filled(60, 850))
  quiet = main_road().reports([each(1050, 1100)], start: 49, feed: 1)
  var replay = Replay.new(steady + quiet)
  expect replay.row("market", 139) == ""
  expect replay.row("market", 140) == "held up to Estate, 150 m"
  expect replay.row("fork", 600) == "held up to Estate, 1150 m"
}

test "a turn that only a quiet feed saw stands until the minibus drives on" {
  (east, from, row) = each((1425, 140, ""), (1426, 200, "held up to Estate, 500 m"))
  steady = main_road().reports(path(1000, [1500]) + List.filled(55, 1500) + [1600])
  var replay = Replay.new(steady + main_road().reports([1500, east], start: 125, feed: 1))
  for now in from..=600 by 10 { expect replay.row("fork", now) == row }
  expect replay.row("fork", 610) == "coming to Estate, 400 m"
}

test "two slow trackers that take turns are each still compared with itself" {
  first = main_road().reports([500, 1100, 1700], interval: 240)
  second = main_road().reports([800, 1400, 1300], start: 120, interval: 240, feed: 1)
  var replay = Replay.new(first + second)
  expect replay.row("fork", 240) == "coming to Estate, 900 m"
  expect replay.row("fork", 480) == "coming to Estate, 300 m"
  expect replay.row("fork", 600) == ""
}

test "a feed that comes back to a road that's used twice isn't taken to be on its old pass" {
  street = Street { corners: [(0, 0), (2500, 0), (2500, 500), (2000, 500), (2000, 0), (0, 0)] }
  steady = street.reports(path(400, [4600]), name: none)
  copies = [1, 41].map(n => Seen { ..steady[n], feed: 1 })
  var replay = Replay.new(copies + steady, Layout.looped.network())
  expect replay.row("market", 410) == "coming to Town, 500 m"
}

// A minibus that keeps clear of the ends of the main road, or goes round the ring.
type Layout = two_way | looped | ring
type Hundreds = Int where 1 <= it <= 12
type Action = drive(Hundreds) | turn_and_drive(Hundreds) | stand(Hundreds)
type Actions = List<Action> where it.size <= 5

// Returns where it really is, every 10 s.
fn Layout.places(self, actions: [Action]) -> List<Int> {
  var places = path(1000, [1200]), heading = 1
  for action in actions + [:stand(10), :drive(3)] {
    if action is :turn_and_drive(_) and self != :ring { heading *= -1 }
    (:drive(reports) | :turn_and_drive(reports) | :stand(reports)) = action
    for _ in 0..reports {
      next = places[places.size - 1] + if action is :stand(_) { 0 } else { heading * 100 }
      places.push(if self == :ring { next % 4000 } else { next.clamp(500, 1700) })
    }
  }

  places
}

fn Layout.network(self) -> Network {
  match self {
    :two_way => town.new()
    :looped => Network.new(town.stops(), [town.loop_route()]) catch e { panic("{e}") }
    :ring => ring()
  }
}

// The second feed either has a tracker of its own, which is so many metres out and reports 5 s
// later, or passes on the first's reports. It's heard, or heard first, at the reports that it
// picks.
type Offset = Int where -300 <= it <= 300
type Picks = List<Bool> where it.size <= 40
type SecondFeed { offset: Offset?, picks: Picks }

fn check_quiet_feed(layout: Layout, actions: [Action], second: SecondFeed) {
  street = if layout == :ring { ring_road() } else { main_road() }
  places = layout.places(actions)
  steady = street.reports(places, name: none)
  var picked = List<Seen>()
  for index, is_picked in second.picks.first_items(places.size) {
    if not is_picked { continue }
    point = street.point(max(places[index] + (second.offset else 0), 0))
    delay = if second.offset is none { 0 } else { 5 }
    picked.push(Seen { second: index * 10 + delay, point, feed: 1, name: none })
  }

  quiet_from = picked.last()?.second else return
  network = layout.network()
  var (replay, never_heard_it) = (Replay.new(picked + steady, network), Replay.new(steady, network))
  for index in (quiet_from + 90) / 10 + 1..places.size {
    // Its direction may rest on what the second feed saw, until the first has seen it drive on.
    has_driven_on = places[quiet_from / 10 + 1..index].any(place => place != places[index])
    for stop in network.stops {
      rows = replay.arrivals(stop.id, index * 10).map(row => (row.routes, row.metres))
      usual = never_heard_it.arrivals(stop.id, index * 10).map(row => (row.routes, row.metres))
      if has_driven_on { expect rows == usual }

      // In Town's loading area, it's taken to be at the start of its route.
      if layout != :looped and 120 < places[index] < 3880 and rows is [(_, metres)] {
        ahead = stop.point.east + stop.point.north - places[index]
        expect metres == if layout == :ring { ahead.floor_mod(4000) } else { ahead.abs() }
      }
    }
  }
}

test "after 90 s, a minibus is where it would be if a quiet feed had never been heard" (
  layout: Layout,
  actions: Actions,
  second: SecondFeed,
) {
  check_quiet_feed(layout, actions, second)
}
