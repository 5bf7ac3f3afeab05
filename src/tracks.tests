fn mark(metres: Int, feed: Size, second: Int = 0) -> Mark {
  Mark { metres, witness: Witness { feed, time: Moment.from_seconds(second) } }
}

// Each pair is a number of metres and the feed that reported it.
fn track_of(marks: [(Int, Size)]) -> Track {
  var track = Track.new(mark(marks[0].0, marks[0].1))
  for (metres, feed) in marks[1..] { _ = track.advance(mark(metres, feed)) }
  track
}

test "a minibus is under way once it has driven 100 m forward" {
  expect not track_of([(500, 0), (599, 0)]).is_under_way
  expect track_of([(500, 0), (550, 0), (600, 0)]).is_under_way
}

test "GPS error neither turns a minibus nor takes it back" {
  track = track_of([(0, 0), (500, 0), (426, 0), (480, 0)])
  expect track.is_under_way and track.progress == 500
}

test "a turn is noticed, however slowly the minibus comes back" {
  expect not track_of([(0, 0), (500, 0), (475, 0), (450, 0), (425, 0)]).is_under_way
}

test "a minibus that turns twice is under way again" {
  track = track_of([(0, 0), (500, 0), (300, 0), (400, 0)])
  expect track.is_under_way and track.progress == 400 and track.metres_followed() == 100
}

test "a second tracker that lags isn't a turn" {
  expect track_of([(0, 0), (500, 0), (380, 1), (650, 0), (530, 1)]).is_under_way
  expect not track_of([(0, 0), (500, 0), (275, 1)]).is_under_way
}

test "a second tracker that lags isn't a trip in the other direction" {
  expect not track_of([(900, 0), (each(1020, 1200, 2000), 1)]).is_under_way
}

test "a tracker that's far behind is taken for a turn only once" {
  marks: List<(Int, Size)> = [(0, 0), (500, 0), (250, 1), (600, 0), (350, 1), (700, 0), (450, 1)]
  expect track_of(marks[..each(4..=7)]).is_under_way
}

test "a tracker that's far behind doesn't take the minibus back" {
  track = track_of([(0, 0), (500, 0), (250, 1), (350, 1)])
  expect track.is_under_way and track.progress == 500
}

test "either tracker can see a turn of 75 m" {
  expect not track_of([(0, 0), (500, 0), (400, 1), each((425, 0), (325, 1))]).is_under_way
}

test "another tracker can't undo a turn until the one that saw it has been silent for 90 s" {
  var track = track_of([(0, 0), (500, 0), (400, 0), (300, 1)])
  _ = track.advance(mark(400, 1, second: 90))
  expect not track.is_under_way
  _ = track.advance(mark(410, 1, second: 91))
  expect track.is_under_way
}

test "a minibus that only goes backward is never under way" (steps: List<u8>) {
  var metres = 41_000_000, track = track_of([(metres, 0)])
  for step in steps {
    metres = max(metres - step, 0)
    _ = track.advance(mark(metres, 0))
    expect not track.is_under_way
  }
}

test "a turn that a lagging tracker sees late doesn't take the minibus back" {
  track = track_of([(400, 1), (300, 0), (200, 0), (500, 0), (200, 1), (300, 1)])
  expect track.is_under_way and track.progress == 500
}

test "a tracker that has gone silent doesn't hold the minibus where it turned" {
  var track = track_of([(0, 0), (500, 0), (500, 1)])
  for metres in [300, 400] { _ = track.advance(mark(metres, 0, second: 91)) }
  expect track.is_under_way and track.progress == 400
}

test "a tracker that falls far behind has to show a new 100 m" {
  marks: List<(Int, Size)> = [(0, 1), (0, 0), (500, 0), (250, 1), (349, 1), (350, 1)]
  expect not track_of(marks[..5]).is_under_way and track_of(marks).is_under_way
}

test "what a tracker saw before a turn doesn't show that the minibus is under way again" {
  var track = track_of([(0, 0), (500, 0), (500, 1), (400, 1)])
  _ = track.advance(mark(500, 0, second: 91))
  expect not track.is_under_way
}

test "a tracker's silence is counted from its latest report" {
  var track = track_of([(500, 0), (500, 1)])
  _ = track.advance(mark(600, 1, second: 80))
  _ = track.advance(mark(400, 0, second: 100))
  expect track.progress == 600
}

test "a mark is measured from its own tracker's furthest, if it has one" {
  track = track_of([(500, 0), (400, 1)])
  expect track.metres_from(mark(420, 1)) == 20 and track.metres_from(mark(420, 2)) == 80
}
