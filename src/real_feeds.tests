// What real feeds do, from the lines that they send to the rows on a display.
import ./fleet { TooManyPlates }
import ./network { Network }
import ./replays { Replay, Seen, unnamed }
import ./town { degrees, second }

const feed_a = 0
const feed_b = 1

// A line for a minibus on the main road, whose `route` is JSON. Town itself is at 0, 0.
fn line(at_second: Int, east: Int, route: Str = "null") -> Text {
  position = "\"lat\":0,\"lon\":{degrees(east)}"
  "\{\"plate\":\"KDA1\",\"time\":\"{second(at_second)}\",{position},\"route\":{route}}"
}

fn without_fix(at_second: Int) -> Text { line(at_second, 0) }

// Where a minibus is that drives at 10 m/s, from 400 m.
fn drive(at_second: Int) -> Int { 400 + at_second * 10 }

test "a second feed that has no fix doesn't hide a minibus" {
  var replay = Replay.new()
  for now in 0..=150 by 5 {
    if now % 10 == 0 {
      replay.hear_line(feed_a, now, line(now, drive(now)))
    } else {
      replay.hear_line(feed_b, now, without_fix(now))
    }

    expect replay.named_row("fork", now) == if now < 10 { "" } else { "coming on 46, 111" }
  }
}

test "a tracker that loses its fix neither hides a minibus nor keeps it fresh" {
  var replay = Replay.new()
  for now in 0..=110 by 10 {
    replay.hear_line(feed_a, now, if now <= 20 { line(now, drive(now)) } else { without_fix(now) })
    if now >= 10 { expect replay.named_row("fork", now) == "coming on 46, 111" }
  }

  expect replay.named_row("fork", 111) == ""
}

test "a minibus that reports every 4 or 10 minutes is parked after an hour" {
  var replay = Replay.new()
  for now in 0..=4200 by each(240, 600) {
    replay.hear_line(feed_a, now, line(now, 20))
    expect replay.named_row("market", now)
      == if now < 3600 { "loading at Town on 46, 111" } else { "" }
  }

  replay.hear_line(feed_a, 4210, line(4210, 80))
  expect replay.named_row("market", 4210) == "loading at Town on 46, 111"
}

// Each entry is a second and a place, whose line feed A sends at once.
fn from_feed_a(entries: [(Int, Int)]) -> Replay {
  var replay = Replay.new()
  for (now, east) in entries { replay.hear_line(feed_a, now, line(now, east)) }
  replay
}

test "a minibus that queues just outside the area is still loading after 10 minutes' silence" {
  var replay = from_feed_a([(0, 100), (10, 130)])
  expect replay.named_row("market", 600) == ""
  replay.hear_line(feed_a, 610, line(610, 130))
  expect replay.named_row("market", 610) == "loading at Town on 46, 111"
}

test "a silence counts toward the hour if it ends within 40 m of the last report" {
  (east, row) = each((90, ""), (91, "loading at Town on 46, 111"))
  expect from_feed_a([(-10, 20), (0, 50), (2100, east), (3600, east)]).named_row("market", 3600)
    == row
}

// After a silence of up to 35 minutes, either feed reports, with up to 40 m of GPS error.
type Minutes = Int where 1 <= it <= 35
type Drift = Int where 0 <= it <= 40
type Feed = Int where 0 <= it <= 1
type Silence { minutes: Minutes, drift: Drift, feed: Feed }
type QueuePlace = Int where 1 <= it <= 180

test "however seldom a standing minibus reports, it's loading for just an hour" (
  east: QueuePlace,
  silences: List<Silence>,
) {
  var replay = from_feed_a([(-10, -100), (0, east)]), now = 0
  for Silence { minutes, drift, feed } in silences {
    expect replay.named_row("market", now + 91) == ""
    now += minutes * 60
    replay.hear_line(feed, now, line(now, east + drift))
    expect replay.named_row("market", now)
      == if now < 3600 { "loading at Town on 46, 111" } else { "" }
  }
}

test "a minibus that's next heard of just outside the far terminus isn't loading at the first" {
  now = each(200, 1200)
  expect from_feed_a([(0, 20), (now, 2850)]).named_row("estate", now) == ""
}

type Later = Int where 91 <= it <= 2100
type ClearOfTown = Int where 221 <= it <= 3000
type ByEstate = Int where 2780 <= it <= 3000

test "after a silence, a minibus loads only where it's been seen in the area" (
  now: Later,
  on_the_way: ClearOfTown,
  east: ByEstate,
) {
  var replay = from_feed_a([(0, 20), (now, on_the_way), (now + 10, east)])
  for stop in town.stops() {
    row = replay.named_row(stop.id, now + 10)
    expect not row.contains("Town") and not row.contains("coming")
    expect not row.contains("loading") or max(on_the_way, east) >= 2880
  }
}

test "a feed that's 2 s behind another still names the route, for 90 s" {
  var replay = from_feed_a([(0, 400), (10, 500)])
  for now in 20..=150 by 10 {
    if now <= 30 {
      replay.hear_line(feed_b, now - 9, line(now - 12, drive(now - 12), `"111"`))
    }

    replay.hear_line(feed_a, now, line(now, drive(now)))
    expect replay.named_row("school", now) == if now <= 100 { "coming on 111" } else { "" }
    expect replay.named_row("fork", now)
      == if now <= 100 { "coming on 111" } else { "coming on 46, 111" }
  }
}

test "a name outlasts a jump, but not the clock's being set back" {
  (named_at, row) = each((-5, "coming on 111"), (600, "coming on 46, 111"))
  var replay = from_feed_a([(named_at, 400)])
  replay.hear_line(feed_b, named_at, line(named_at, 400, `"111"`))
  for now in [0, 10] { replay.hear_line(feed_a, now, line(now, 1500 + now * 10)) }
  expect replay.named_row("fork", 10) == row
}

test "a late report's name doesn't bring back a stop that has been passed" {
  var replay = from_feed_a([(0, 900), (10, 1010)])
  replay.hear_line(feed_b, 11, line(8, 980, `"111"`))
  replay.hear_line(feed_a, 20, line(20, 990))
  expect replay.named_row("market", 20) == "" and replay.named_row("school", 20) == "coming on 111"
}

table Name  | json: Str | routes: Str {
  unnamed   | "null"    | "46, 111"
  to_estate | `"46"`    | "46"
  to_school | `"111"`   | "111"
}

// What a feed said, and the second that it's dated.
data Word { feed: Size, dated: Int, name: Name }

// A slow model of which name holds at a report's time, given all the words in the order heard.
fn name_at(time: Int, words: [Word]) -> Name {
  var best: Word? = none
  for index, word in words {
    is_outdated = words[..index].any(other => other.feed == word.feed and other.dated >= word.dated)
      or words.any(other => other.feed == word.feed and other.dated > word.dated)
    if is_outdated or word.name == :unnamed or time - word.dated > 90 { continue }
    if best is some(rival) and rival.dated >= word.dated { continue }
    best = word
  }

  best?.name else :unnamed
}

// Times are in steps of 15 s, so that they often tie.
type Steps = Int where 0 <= it <= 3
type Delay = Int where -1 <= it <= 6
type OneOfThree = Int where 0 <= it <= 2
type Saying { feed: OneOfThree, name: Name, wait: Steps, delay: Delay, if_late: ClearOfTown }
type Sayings = List<Saying> where it.size <= 24

test "in whatever order feeds are heard, their names count and late positions don't" (
  sayings: Sayings,
) {
  var replay = from_feed_a([(-10, 400), (0, 500)]), now = 0, newest = 0
  var words: List<Word> = [Word { feed: feed_a, dated: 0, name: :unnamed }]
  for Saying { feed, name, wait, delay, if_late } in sayings {
    now = min(now + wait * 15, newest + 90)
    dated = now - delay * 15
    words.push(Word { feed, dated, name })
    is_late = dated <= newest
    replay.hear_line(feed, now, line(dated, if is_late { if_late } else { 500 + dated }, name.json))
    if is_late { continue }
    newest = dated
    expect replay.named_row("fork", now) == "coming on {name_at(dated, words).routes}"
  }
}

test "a route can be a whole number, and no other" {
  (route, row) = each(("111", "coming on 111"), ("1.5", ""))
  var replay = Replay.new()
  for now in 0..=150 by 10 {
    replay.hear_line(feed_a, now, line(now, drive(now), route))
    if now >= 10 {
      expect replay.named_row("school", now) == row and replay.named_row("fork", now) == row
    }
  }
}

test "a line with a route name of 201 bytes might as well never have come" {
  var replay = from_feed_a([(0, 400), (10, 500)])
  replay.hear_line(feed_a, 20, line(20, 1100, "\"{"x".repeat(201)}\""))
  expect replay.named_row("market", 100) == "coming on 46, 111"
    and replay.named_row("market", 101) == ""
}

// The town, with route 7 from Fork to School along 111's road.
fn with_route_7() -> Network {
  var seven = town.route("7", ["fork", "school"])
  seven.path.insert(1, :bend(0.0, degrees(2500)))
  Network.new(town.stops(), town.routes() + [seven])
}

// Where a minibus is that drives at 10 m/s from 1,500 m, and stands at Fork until 170 s.
fn through_fork(now: Int) -> Int { min(1500 + now * 10, 2000) + max(now - 170, 0) * 10 }

// Feed A reports that minibus every 10 s, up to this second.
fn through_fork_until(end: Int, route: Str = `"46"`) -> Replay {
  var replay = Replay.new([], with_route_7())
  for now in 0..=end by 10 {
    replay.hear_line(feed_a, now, line(now, through_fork(now), route))
  }

  replay
}

test "a named minibus keeps its route while it stands at another route's terminus" {
  for now in 40..=210 {
    expected = if now < 210 { "near Fork on 46" } else { "coming on 46" }
    expect through_fork_until(now).named_row("estate", now) == expected
  }
}

test "a minibus that stands at a terminus loads there, if it has that route's name or none" {
  var replay = through_fork_until(110, each("null", `"7"`))
  expect replay.named_row("school", 110) == "loading at Fork on 7"
    and replay.named_row("estate", 110) == ""
}

test "turning, going stale or losing its name removes a through minibus" {
  var replay = through_fork_until(170)
  expect replay.named_row("estate", 260) == "near Fork on 46"
    and replay.named_row("estate", 261) == ""
  replay.hear_line(feed_a, 180, each(line(180, 1925, `"46"`), line(180, 2000)))
  expect replay.named_row("estate", 180) == ""
}

test "parking ends a through minibus's trip" {
  var replay = through_fork_until(50)
  for now in 110..=3650 by 60 {
    replay.hear_line(feed_a, now, line(now, 2000, `"46"`))
    expect replay.named_row("estate", now) == if now < 3650 { "near Fork on 46" } else { "" }
  }

  replay.hear_line(feed_a, 3660, line(3660, 2050, `"46"`))
  expect replay.named_row("estate", 3660) == ""
}

test "standing within 100 m of its own name's loading area ends a trip" {
  (east, row) = each((2779, "near Yard on 46"), (2780, ""))
  stops = town.stops() + [town.stop("yard", "Yard", 2700)]
  var replay =
    Replay.new([], Network.new(stops, town.routes() + [town.route("7", ["yard", "school"])]))
  for (now, place) in [(0, 2500), (30, east), (90, east)] {
    replay.hear_line(feed_a, now, line(now, place, `"46"`))
  }

  expect replay.named_row("estate", 90) == row
}

// A minibus drives up to 150 m in 10 s, and then stands.
type Hop = Int where 0 <= it <= 150
type Pause = Int where 0 <= it <= 4
type Hops = List<(Hop, Pause)> where it.size <= 8
type Behind = Int where 0 <= it <= 400

test "another route's terminus takes a named minibus off no display ahead" (
  hops: Hops,
  behind: Behind?,
) {
  var both = [Replay.new([], with_route_7()), Replay.new()]
  var places: List<Int> = [1500, 1700] + List.filled(8, 1890)
  for (metres, minutes) in hops {
    places += List.filled(1 + minutes * 6, min(places[places.size - 1] + metres, 2700))
  }

  for step, east in places {
    now = step * 10
    for edit replay in both {
      replay.hear_line(feed_a, now, line(now, east, `"46"`))

      // A second tracker joins in once the minibus is standing, and reports more often.
      if step >= 9 and behind is some(metres) {
        for later in [now + 3, now + 6] {
          replay.hear_line(feed_b, later, line(later, east - metres))
        }
      }
    }

    for stop in town.stops() {
      (row, usual) = (both[0].named_row(stop.id, now + 6), both[1].named_row(stop.id, now + 6))

      // Beyond a stop's point, a minibus is listed only as `waiting`, which it isn't at a terminus.
      is_beyond_point = stop.id == "fork" and east > 2000 and usual == "waiting at Fork on 46"
      expect row.is_empty() == (usual.is_empty() or is_beyond_point)
      if 1880 <= east <= 2220 { expect row == "" or row == "near Fork on 46" }
    }
  }
}

// A report from Town's loading area, under a numbered plate.
fn loading(feed: Size, number: Int, now: Int) -> Seen {
  unnamed(now, 20, feed: feed, plate: "KDA{number}")
}

test "a feed's plates beyond 50,000 are skipped, and nothing else is" {
  var replay = Replay.new()
  for number in 0..50_000 { replay.hear(loading(feed_a, number, 0)) }
  expect replay.hear(loading(feed_a, 50_000, 0)) fails TooManyPlates {}
  expect replay.fleet.vehicles.size == 50_000 and not replay.fleet.vehicles.has("KDA50000")

  replay.hear(loading(feed_a, 0, 10))
  replay.hear(loading(feed_b, 50_000, 0))
  replay.hear(loading(feed_a, 50_000, 10))
  expect replay.named_row("market", 100) == "loading at Town on 46, 111; loading at Town on 46, 111"
}

test "a plate counts against the feed that first reported it, until it's forgotten" {
  var replay = Replay.new()
  for number in 0..50_000 { replay.hear(loading(feed_a, number, min(number, 1))) }
  replay.hear(unnamed(600, 1500, feed: feed_b, plate: "KDA1"))
  replay.fleet.forget_silent(second(2100))
  expect replay.hear(loading(feed_a, 50_000, 2100)) fails TooManyPlates {}

  replay.fleet.forget_silent(second(2101))
  expect replay.hear(loading(feed_a, 50_000, 2101)) succeeds
  expect replay.hear(loading(feed_a, 50_001, 2101)) fails TooManyPlates {}
}
