// Minibuses that stand still, and the status that they're shown with.
import ./replays { Replay, Seen, main_road, path }

fn pulls_up(way_in: [Int], east: Int) -> Replay {
  Replay.new(main_road().reports(way_in + List.filled(60, east)))
}

test "a minibus that stands within 60 m of a stop is waiting, wherever it slowed down" {
  now = each(100, 600)
  var short = pulls_up(path(635, [935]), 970)
  expect short.row("market", now) == "waiting at Market to Estate, 30 m"
  expect short.row("fork", now) == "waiting at Market to Estate, 1030 m"

  var beyond = pulls_up(path(765, [1065]), 1040)
  expect beyond.row("market", now) == "waiting at Market to Estate, 0 m"

  var outside = pulls_up(path(635, [935]), 935)
  expect outside.row("market", now) == "held up to Estate, 65 m"
}

// From 110 s, two feeds report it by turns, 120 s apart.
fn by_turns(first: Int, second: Int) -> List<Seen> {
  main_road().reports(List.filled(18, first), start: 110, interval: 240)
    + main_road().reports(List.filled(17, second), start: 230, interval: 240, feed: 1)
}

test "a minibus with two slow trackers is held up, and then parked" {
  var replay = Replay.new(main_road().reports(path(400, [1400])) + by_turns(1400, 1460))
  expect replay.row("fork", 590) == "held up to Estate, 600 m"
  expect replay.row("fork", 4190) == ""
}

test "at a terminus, it's loading, and then parked" {
  var replay = Replay.new(by_turns(10, 70))
  expect replay.row("fork", 590) == "loading at Town to Estate, 2000 m"
  expect replay.row("fork", 4190) == ""
}
