import ./town { inbound, outbound }

fn after_laps(seconds: [Int]) -> TravelTimes {
  var times = TravelTimes.new()
  for lap in seconds {
    times.record(Lap { route: outbound, leg: 1, took: 1s * lap, finished: Moment.epoch() })
  }

  times
}

fn TravelTimes.between(self, from: Int, to: Int, later: Duration = 0s) -> (Duration, Duration) {
  span = @estimate(town.new().routes[outbound], outbound, from, to, Moment.epoch() + later)
  (span.shortest, span.longest)
}

test "with nothing learned, the range is 40 km/h to 10 km/h" {
  expect after_laps([]).between(500, 2500) == (3m, 12m)
  expect after_laps([]).between(1000, 1000) == (0s, 0s)
}

test "one or two laps can widen a range, but not narrow it" {
  expect after_laps([200, 200]).between(1000, 2000) == (90s, 360s)
  expect after_laps([1000]).between(1000, 2000) == (90s, 1150s)
}

test "three laps set the range, for a leg or a part of it" {
  times = after_laps([200, 300, 240])
  expect times.between(1000, 2000) == (170s, 345s)
  expect times.between(1500, 3000) == (85s + 90s, 172.5s + 360s)
}

test "the way back is learned separately" {
  span = after_laps([200, 200, 200])
    .estimate(town.new().routes[inbound], inbound, 1000, 2000, Moment.epoch())
  expect span == Span { shortest: 90s, longest: 360s }
}

test "a jam is forgotten after eight newer laps" {
  expect after_laps([1000] + List.filled(7, 200)).between(1000, 2000) == (170s, 1150s)
  expect after_laps([1000] + List.filled(8, 200)).between(1000, 2000) == (170s, 230s)
}

test "laps are forgotten after 45 minutes" {
  times = after_laps([200, 200, 200])
  expect times.between(1000, 2000, later: 45m) == (170s, 230s)
  expect times.between(1000, 2000, later: 46m) == (90s, 360s)
}
