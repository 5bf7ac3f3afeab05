// Minibuses that stand still, and the status that they're shown with.
import ./board { Countdown }
import ./replays { Replay, Seen, main_road, path, seen }
import ./town

fn stands_at(way_in: [Int], east: Int) -> Replay {
  Replay.new(main_road().reports(way_in + List.filled(60, east)))
}

test "a minibus that stands within 60 m of a stop is waiting, wherever it slowed down" {
  now = each(100, 600)
  var short = stands_at(path(635, [935]), 970)
  expect short.row("market", now) == "waiting at Market to Estate, 30 m"
  expect short.row("fork", now) == "waiting at Market to Estate, 1030 m"

  var beyond = stands_at(path(765, [1065]), 1040)
  expect beyond.row("market", now) == "waiting at Market to Estate, 0 m"

  var outside = stands_at(path(635, [935]), 935)
  expect outside.row("market", now) == "held up to Estate, 65 m"
}

test "a position that's just 60 s old is one of its last minute's" {
  var replay = stands_at(path(635, [935]), 970)
  expect replay.row("market", 80) == "coming to Estate, 30 m"
  expect replay.row("market", 90) == "held up to Estate, 30 m"
  expect replay.row("market", 100) == "waiting at Market to Estate, 30 m"
}

test "a second tracker that's 100 m on shows it standing once the halt has lasted 150 s" {
  (now, status) = each(
    (249, board.Status.coming(Countdown { min_minutes: 0, max_minutes: 4 })),
    (250, board.Status.held_up),
  )
  var replay = Replay.new(main_road().reports(path(400, [1400])) + [seen(now, 1500, feed: 1)])
  expect replay.arrivals("fork", now) is [row] and row.status.value == status and row.metres == 500
}

test "one position that's over 40 m out unparks a minibus for another hour" {
  (east, is_unparked) = each((70, true), (60, false))
  var places = List.filled(733, 20)
  places[371] = east
  var replay = Replay.new(main_road().reports(places))
  for now in 3600..=7320 by 10 {
    is_loading = is_unparked and 3710 <= now <= 7310
    expect replay.row("market", now)
      == if is_loading { "loading at Town to Estate, 1000 m" } else { "" }
  }
}

// From 110 s, two feeds report it by turns, 120 s apart.
fn by_turns(first: Int, second: Int) -> List<Seen> {
  main_road().reports(List.filled(18, first), start: 110, interval: 240)
    + main_road().reports(List.filled(17, second), start: 230, interval: 240, feed: 1)
}

test "a minibus with two slow trackers is held up, and then parked" {
  var replay = Replay.new(main_road().reports(path(400, [1400])) + by_turns(1400, 1460))
  expect replay.row("fork", 590) == "held up to Estate, 600 m"
  expect replay.row("fork", 4190) == ""
}

test "at a terminus, it's loading, and then parked" {
  var replay = Replay.new(by_turns(10, 70))
  expect replay.row("fork", 590) == "loading at Town to Estate, 2000 m"
  expect replay.row("fork", 4190) == ""
}

// A minibus drives up, and then creeps about by Market. Each report is 10 or 30 s after the last.
type Around = Int where 920 <= it <= 1080
type Creep = Int where -25 <= it <= 25
type Creeps = List<(Creep, Bool)> where it.size <= 24

test "a standing minibus is waiting if its last minute's positions are all by the stop" (
  first: Around,
  creeps: Creeps,
) {
  var reports = main_road().reports(path(first - 300, [first]), start: -30)
  var (now, east) = (0, Int(first))
  for (metres, is_slow) in creeps {
    now += if is_slow { 30 } else { 10 }
    east += metres
    reports += main_road().reports([east], start: now)
  }

  var replay = Replay.new(reports)
  for index, report in reports {
    replay.play_to(report.second)
    activity = replay.fleet.vehicles["A"].activity
    by_stop = reports[..=index].map(earlier => (earlier.point.east - 1000).abs() <= 60)
    in_last_minute = reports[..=index].count(earlier => report.second - earlier.second <= 60)
    if by_stop.last_items(in_last_minute).all(is_by => is_by) { expect activity != :held_up }
    if not by_stop.has(true) { expect activity is not :waiting(_) }
  }
}

// Three trackers take any turns at reporting. Two are up to 100 m ahead of the first, and each
// wanders up to 40 m from where it first had the minibus.
type Offset = Int where 0 <= it <= 100
type Drift = Int where -30 <= it <= 40
type Tracker = Int where 0 <= it <= 2
type Gap = Int where 1 <= it <= 180
type Turn { tracker: Tracker, gap: Gap, drift: Drift }
type Turns = List<Turn> where 1 <= it.size <= 8

test "however its trackers take turns, a standing minibus is held up, and parked in an hour" (
  offsets: (Offset, Offset),
  turns: Turns,
) {
  places = [1400, 1400 + offsets.0, 1400 + offsets.1]
  var reports = main_road().reports(path(1100, [1400]), start: -30), now = 0
  var has_reported = [true, false, false]
  while now < 3700 {
    for Turn { tracker, gap, drift } in turns {
      now += if now < 300 { gap } else { max(gap, 30) }
      east = places[tracker] + if has_reported[tracker] { drift } else { 0 }
      has_reported[tracker] = true
      reports += main_road().reports([east], start: now, feed: tracker)
    }
  }

  var replay = Replay.new(reports)
  for report in reports[4..] {
    // At first, a tracker that's ahead can't be told from a minibus that's creeping on.
    is_known_tracker =
      reports[3..].any(other => other.feed == report.feed and other.second <= report.second - 60)
    if 60 <= report.second < 210 and not is_known_tracker { continue }
    status = if report.second < 60 { "coming" } else if report.second < 3600 { "held" } else { "" }
    expect replay.row("fork", report.second).cut(' ').0 == status
  }
}

test "a halt that two slow trackers report isn't learned once it's over 15 minutes" {
  (last, minutes) = each((950, 18), (1070, 6))
  halt = by_turns(1400, 1500).filter(report => report.second <= last)
  way_in = main_road().reports(path(400, [1400]))
  var replay = Replay.new(way_in + halt + main_road().reports(path(1600, [2100]), start: last + 10))
  replay.play_to(last + 60)
  route = replay.fleet.network.routes[town.outbound]
  span = replay.fleet.times.estimate(route, town.outbound, 1000, 2000, town.second(last + 60))
  expect span.longest.seconds() / 60 == minutes
}

test "a silence that ends where either tracker had it counts toward the hour" {
  (east, feed, is_parked) = each((10, 0, true), (110, 1, true), (111, 1, false))
  before = by_turns(10, 70).filter(report => report.second < 3000)
  var replay = Replay.new(before + main_road().reports([east], start: 3710, feed: feed))
  expect replay.row("fork", 3710).is_empty() == is_parked
}

test "a minibus that one slow tracker has at a stop and the other doesn't goes by the latest" {
  var replay = Replay.new(main_road().reports(path(400, [900])) + by_turns(900, 980))
  expect replay.row("fork", 470) == "waiting at Market to Estate, 1020 m"
  expect replay.row("fork", 590) == "held up to Estate, 1100 m"
}

// In shorter steps, each tracker would have it within 40 m of where the other did.
type Crawl = Int where 82 <= it <= 300

test "a minibus isn't standing if each slow tracker sees it move on" (metres: Crawl, gap: Gap) {
  reports = List.filled_by(10, n => {
    Seen { second: n * gap, point: main_road().point(1100 + n * metres / 2), feed: n % 2 }
  })

  var replay = Replay.new(reports)
  for report in reports[2..] {
    replay.play_to(report.second)
    expect replay.fleet.vehicles["A"].activity == :moving
  }
}
