// Minibuses that a second feed has reported, and then gone quiet about.
import ./network { Network }
import ./replays { Replay, Seen, Street, main_road, path }
import ./town { degrees }

fn out_and_back() -> List<Seen> { main_road().reports(path(500, [1600, 500])) }

test "a feed that has gone quiet doesn't hold a minibus that has turned" {
  quiet = main_road().reports(path(550, [950]), start: 5, feed: 1)
  var replay = Replay.new(out_and_back() + quiet)
  expect replay.row("market", 150) == "coming to Town, 200 m"
  expect replay.row("town", 150) == "coming to Town, 1200 m"
}

test "nor does a feed that passes on the same tracker, and is first just once" {
  copies = out_and_back().map(seen => Seen { ..seen, feed: 1 })
  var replay = Replay.new([copies[4]] + out_and_back() + copies[..4] + copies[5..])
  expect replay.row("market", 150) == "coming to Town, 200 m"
  expect replay.row("town", 150) == "coming to Town, 1200 m"
}

// It goes twice round a ring of 4 km.
fn ring_road() -> Street {
  lap: List<(Int, Int)> = [(1000, 0), (1000, 1000), (0, 1000), (0, 0)]
  Street { corners: [(0, 0)] + lap + lap }
}

fn ring() -> Network {
  stops = town.stops()[..2] + [town.stop("fork", "Fork", 1000, 1000)]
  var plan = town.route("46", ["town", "market", "fork", "town"])
  plan.path.insert(3, :bend(degrees(1000), 0.0))
  Network.new(stops, [plan]) catch e { panic("{e}") }
}

test "on a ring, a feed that has gone quiet doesn't hold a minibus on its last lap" {
  steady = ring_road().reports(path(3100, [5500], 200), interval: 20)
  quiet = ring_road().reports(path(3150, [3750], 200), start: 5, interval: 20, feed: 1)
  var replay = Replay.new(steady + quiet, ring())
  expect replay.row("fork", 240) == "coming to Town, 500 m"
  expect replay.row("town", 240) == "coming to Town, 2500 m"
  expect replay.row("market", 240) == ""
}

test "a feed that had a standing minibus further on counts for just 90 s" {
  steady = main_road().reports(path(500, [800]) + List.filled(60, 850))
  quiet = main_road().reports([each(1050, 1100)], start: 49, feed: 1)
  var replay = Replay.new(steady + quiet)
  expect replay.row("market", 139) == ""
  expect replay.row("market", 140) == "held up to Estate, 150 m"
  expect replay.row("fork", 600) == "held up to Estate, 1150 m"
}
