import ./town

// Each entry is a second, a place and a feed.
fn length_after(entries: [(Int, Int, Size)]) -> Duration {
  network = town.new()
  var halt = Halt.new()
  for (second, east, feed) in entries {
    halt.observe(network, Fix {
      time: Moment.from_seconds(second),
      point: Point { east, north: 0 },
      feed,
    })
  }

  halt.length()
}

test "a halt lasts until the minibus is over 40 m from each place where it was seen" {
  expect length_after([(0, 0, 0), (30, 30, 0), (60, 40, each(0, 1))]) == 60s
  expect length_after([(0, 0, 0), (30, 30, 0), (60, 41, 0)]) == 30s
  expect length_after([(0, 0, 0), (30, 30, 0), (60, 71, 0)]) == 0s
  expect length_after([(0, 0, 0), (30, 41, 0), (60, 41, 0)]) == 30s
}

test "trackers that disagree about the place can agree that it's standing" {
  expect length_after([(0, 0, 0), (30, -300, 1), (60, 0, 0), (70, -300, 1)]) == 60s
}

test "either tracker can see it move on" {
  moved = each((70, 100, 0), (70, -200, 1))
  expect length_after([(0, 0, 0), (30, -300, 1), (60, 0, 0), moved]) == 0s
}

test "a minibus that's handed from one feed to another isn't standing" {
  expect length_after([(0, 0, 0), (60, 600, 1), (65, 630, 1)]) == 5s
}

test "a silent feed's place counts for 90 s" {
  (second, length) = each((150, 60s), (151, 0s))
  expect length_after([(0, 0, 0), (60, 0, 0), (second, 600, 1)]) == length
}

test "a tracker that takes over carries the halt on, if it's within 100 m" {
  (east, length) = each((100, 180s), (101, 0s))
  expect length_after([(0, 0, 0), (60, 0, 0), (180, east, 1)]) == length
}

test "a tracker that last saw it on the way in ends the halt only by seeing it leave" {
  standing: List<(Int, Int, Size)> = [(0, -500, 1), (100, 0, 0), (200, 0, 0), (300, 60, 1)]
  expect length_after(standing) == 200s
  expect length_after(standing + [each((400, 101, 1), (400, -41, 0))]) == 0s
}

test "GPS error doesn't end a halt that began just before the minibus pulled up" {
  expect length_after([(0, 0, 0), (20, 30, 0), (100, 35, 0), (110, 45, 0)]) == 90s
}

test "quick reports on the way in don't use up the spots" {
  way_in = List.filled_by(10, n => (n, 0, Size(0)))
  expect length_after(way_in + [(20, 30, 0), (100, 35, 0), (110, 45, 0)]) == 90s
}
