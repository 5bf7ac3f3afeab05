// Plays reports to a fleet and reads the displays. Every test of what a display shows uses these
// helpers, except main.tests, which runs the whole program.
import ./board { Arrival, Picture, Status }
import ./fleet { Fleet }
import ./geometry { Point }
import ./network { Network }
import ./reports { Plate, Report }
import ./town { degrees }

// A report, dated in seconds from the start of the test. `name` is the route that it names.
pub data Seen { second: Int, point: Point, feed: Size = 0, plate: Plate = "A", name: Text? = "46" }

// A report from so many metres east and north of Town.
pub fn seen(
  second: Int,
  east: Int,
  north: Int = 0,
  feed: Size = 0,
  plate: Plate = "A",
  name: Text? = "46",
) -> Seen {
  Seen { second, point: Point { east, north }, feed, plate, name }
}

// The same, with no route name.
pub fn unnamed(second: Int, east: Int, north: Int = 0, feed: Size = 0, plate: Plate = "A") -> Seen {
  seen(second, east, north, feed, plate, name: none)
}

// Returns the distances from this one to each of those in turn, a step apart.
pub fn path(from: Int, ends: [Int], step: Int = 100) -> List<Int> {
  var places: List<Int> = [from], place = from
  for end in ends {
    while place != end {
      place += (end - place).clamp(-step, step)
      places.push(place)
    }
  }

  places
}

// A street whose pieces each run east, west, north or south.
pub data Street { corners: List<(Int, Int)> }

pub fn main_road() -> Street { Street { corners: [(0, 0), (3000, 0)] } }

pub fn Street.point(self, metres: Int) -> Point {
  var left = metres
  for index in 1..@corners.size {
    (from, to) = (@corners[index - 1], @corners[index])
    (east, north) = (to.0 - from.0, to.1 - from.1)
    if left <= east.abs() + north.abs() {
      return Point { east: from.0 + east.sign() * left, north: from.1 + north.sign() * left }
    }

    left -= east.abs() + north.abs()
  }

  panic("the street isn't that long")
}

// Returns a report from each of these distances along the street.
pub fn Street.reports(
  self,
  places: [Int],
  start: Int = 0,
  interval: Int = 10,
  feed: Size = 0,
  plate: Plate = "A",
  name: Text? = "46",
) -> List<Seen> {
  List.filled_by(places.size, n => {
    Seen { second: start + n * interval, point: @point(places[n]), feed, plate, name }
  })
}

// Adds the next reports of the script's last minibus, 10 s apart, from these metres east of Town.
pub fn followed_by(script: [Seen], places: [Int], north: Int = 0) -> List<Seen> {
  last = script.last() else panic("the script is empty")
  script + List.filled_by(places.size, n => {
    Seen { ..last, second: last.second + (n + 1) * 10, point: Point { east: places[n], north } }
  })
}

// A fleet, and a script of reports for it. Looking at a display first plays the script up to that
// second. A test can also give it reports one at a time, in any order, with `hear`.
pub type Replay { pub fleet: Fleet, to_come: List<Seen> }

// Reports of the same second are heard in the order that they're given.
pub fn Replay.new(script: [Seen] = [], network: Network = town.new()) -> Replay {
  Replay { fleet: Fleet.new(network), to_come: script.sorted_by(next => next.second).reversed() }
}

// A replay that has already heard these reports in this order, whatever their dates.
pub fn Replay.having_heard(past: [Seen], network: Network = town.new()) -> Replay {
  var replay = Replay.new([], network)
  replay.hear_all(past)
  replay
}

// A report arrives as soon as it's made, unless another second is given.
pub fn Replay.hear(edit self, report: Seen, arrives: Int? = none) {
  Seen { second, point, feed, plate, name } = report
  (lat, lon) = (degrees(point.north), degrees(point.east))
  sent = Report { plate, time: town.second(second), lat, lon, route: name }
  @fleet.accept(sent, feed, town.second(arrives else second))
}

pub fn Replay.hear_all(edit self, in_order: [Seen]) {
  for report in in_order { @hear(report) }
}

// Hears a line as a feed sends it, and skips a bad one. The program also forgets silent minibuses
// from time to time, so this does that first.
pub fn Replay.hear_line(edit self, feed: Size, now: Int, line: Str) {
  @fleet.forget_silent(town.second(now))
  report = reports.parse(line, town.second(now)) catch _ { return }
  @fleet.accept(report, feed, town.second(now))
}

pub fn Replay.play_to(edit self, now: Int) {
  while @to_come.last() is some(next) and next.second <= now {
    @hear(@to_come.pop() else panic("there's one to come"))
  }
}

pub fn Replay.picture(edit self, stop_id: Str, now: Int) -> Picture {
  @play_to(now)
  stop = @fleet.network.find_stop(stop_id) else panic("the network has no such stop")
  board.picture(@fleet, stop, town.second(now), 30s)
}

pub fn Replay.arrivals(edit self, stop_id: Str, now: Int) -> List<Arrival> {
  @picture(stop_id, now).arrivals
}

pub fn Replay.statuses(edit self, stop_id: Str, now: Int) -> List<Status> {
  @arrivals(stop_id, now).map(arrival => arrival.status.value)
}

// What a stop shows in words, such as "coming to Town, 200 m", or "" if there's no row.
pub fn Replay.row(edit self, stop_id: Str, now: Int) -> Text {
  @in_words(stop_id, now, arrival => {
    "to {arrival.routes.map(route => route.to).join(" or ")}, {arrival.metres} m"
  })
}

// The same with just the routes' names, such as "near Town on 46, 111".
pub fn Replay.named_row(edit self, stop_id: Str, now: Int) -> Text {
  @in_words(stop_id, now, arrival => "on {arrival.routes.map(route => route.name).join(", ")}")
}

fn Replay.in_words(edit self, stop_id: Str, now: Int, details: fn(Arrival) -> Text) -> Text {
  rows = @arrivals(stop_id, now).map(arrival => {
    status: Text = match arrival.status.value {
      :coming(_) => "coming"
      :loading(place) => "loading at {place.at}"
      :near(place) => "near {place.at}"
      :waiting(place) => "waiting at {place.at}"
      :held_up => "held up"
    }

    "{status} {details(arrival)}"
  })

  rows.join("; ")
}
