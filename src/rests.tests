// Minibuses that stand between stops, and the ranges that are promised after them.
import ./board { Service }
import ./replays { Replay, Seen, main_road, path }
import ./town

// Four minibuses drive from Market to Fork in 100 s each. Returns Fork's range for the next, in
// minutes, when that's at Market.
fn range_after(stander: [Seen], name: Text = "46") -> (Int, Int) {
  var reports =
    stander + main_road().reports(path(800, [1000]), start: 3810, plate: "F", name: name)
  for n in 0..4 {
    reports += main_road().reports(path(800, [2200]), start: 3000 + n * 150, plate: "B{n}")
  }

  var replay = Replay.new(reports)
  [row] = replay.arrivals("fork", 3830) else panic("only F is on its way")
  expect row.routes == [Service { name, to: if name == "111" { "School" } else { "Estate" } }]
  :coming(range) = row.status.value else panic("F is moving")
  (range.min_minutes, range.max_minutes)
}

// A stands at 1,300 m from this second until 3,700 s, and then drives on past Fork.
fn stands_from(start: Int, way_in: [Int] = [1100, 1200]) -> List<Seen> {
  places = way_in + List.filled((3700 - start) / 10, 1300) + path(1300, [2200])
  main_road().reports(places, start: start - 10 * way_in.size)
}

test "a minibus that was parked by the road spoils no range, matched or not" {
  expect range_after(stands_from(20)) == (1, 3)
  expect range_after(stands_from(0, [])) == (1, 3)
}

test "a halt of 15 minutes is traffic, and a longer one isn't" {
  expect range_after(stands_from(2800)) == (1, 22)
  expect range_after(stands_from(2790)) == (1, 3)
}

test "the same holds on a route that shares the road, whatever the minibus is named" {
  expect range_after(stands_from(2800), "111") == (1, 22)
  expect range_after(stands_from(2790), "111") == (1, 3)
}

test "moving up by 40 m is the same halt, and by 41 m is a new one" {
  (east, range) = each((1340, (1, 3)), (1341, (1, 29)))
  places = [1100, 1200] + List.filled(60, 1300) + List.filled(61, east) + path(1400, [2200])
  expect range_after(main_road().reports(places, start: 2480)) == range
}

test "a longer wait at a stop leaves the leg to be learned" {
  places = path(800, [1000]) + List.filled(each(100, 400), 1000) + path(1100, [2200])
  var replay =
    Replay.new(["A", "B", "C"].flat_map(plate => main_road().reports(places, plate: plate)))
  now = places.size * 10
  replay.play_to(now)
  route = replay.fleet.network.routes[town.outbound]
  expect replay.fleet.times.estimate(route, town.outbound, 1000, 2000, town.second(now)).longest
    < 4m
}

// Three minibuses each halt between Market and Fork, where their reports may be far apart, and
// wander by up to 40 m. Then they drive to one end of the main road.
type Place = Int where 1110 <= it <= 1850
type Minutes = Int where 1 <= it <= 35
type Drift = Int where 0 <= it <= 40
type Waits = List<(Minutes, Drift)> where it.size <= 30
type Pause { place: Place, drives_up: Bool, waits: Waits, is_slow: Bool, goes_home: Bool }

test "a leg is learned with a halt of up to 15 minutes, and never with a longer one" (
  pause: Pause,
) {
  way_in = path(if pause.drives_up { pause.place % 100 + 800 } else { pause.place }, [pause.place])
  var trip = main_road().reports(way_in, start: 10 - 10 * way_in.size), now = 0
  for (minutes, drift) in pause.waits {
    now += 60 * if pause.is_slow { minutes } else { minutes % 3 + 1 }
    trip += main_road().reports([pause.place + drift], start: now)
  }

  (heading, end) = if pause.goes_home { (-1, 300) } else { (1, 2900) }
  trip += main_road().reports(path(pause.place + heading * 100, [end]), start: now + 10)
  var replay =
    Replay.new(["A", "B", "C"].flat_map(plate => trip.map(seen => Seen { ..seen, plate })))
  replay.play_to(now + 300)

  // With nothing learned, 1,000 m may take up to 6 minutes.
  index = if pause.goes_home { town.inbound } else { town.outbound }
  route = replay.fleet.network.routes[index]
  longest = [1000, 2000].map(from => {
    replay.fleet.times.estimate(route, index, from, from + 1000, town.second(now + 300)).longest
  })

  if now > 15 * 60 {
    expect longest[0] == 6m
  } else if pause.drives_up and not pause.is_slow and not pause.goes_home {
    expect longest[0] > Duration.from_seconds(now) and longest[0] != 6m
  }

  // The next leg is learned as usual.
  expect longest[1] < 3m or pause.goes_home
}
