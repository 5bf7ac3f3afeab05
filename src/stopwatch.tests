import ./town

// Each move is where the minibus got to, and how long that took.
fn legs_timed(start: Int, moves: [(Int, Duration?)]) -> List<(Int, Duration)> {
  route = town.new().routes[town.outbound]
  var stopwatch = Stopwatch.new(), from = start, legs = List<(Int, Duration)>()
  for (to, took) in moves {
    for time in stopwatch.run(route, Step { from, to, took }) { legs.push((time.leg, time.took)) }
    from = to
  }

  legs
}

test "a step's time is shared between the legs that it covers" {
  expect legs_timed(900, [(1100, 20s), (1900, 160s), (2100, 40s)]) == [(1, 190s)]
  expect legs_timed(0, [(2500, 250s)]) == [(0, 100s), (1, 100s)]
}

test "time in traffic counts, and time spent waiting for passengers doesn't" {
  expect legs_timed(1000, [(1500, 50s), (1500, 300s), (2000, 50s)]) == [(1, 400s)]
  expect legs_timed(1000, [(1100, none), (1100, none), (2000, 90s)]) == [(1, 100s)]
}

test "a leg counts only if half of it was seen" {
  expect legs_timed(1500, [(2000, 50s)]) == [(1, 100s)]
  expect legs_timed(1501, [(2000, 50s)]) == []
}

test "the last leg counts once, even if the minibus pulls up short" {
  expect legs_timed(2000, [(2900, 90s)]) == [(2, 100s)]
  expect legs_timed(2000, [(2900, 90s), (3000, 60s)]) == [(2, 100s)]
}
