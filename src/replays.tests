// Plays reports to a fleet and reads the displays, for the other tests.
import ./board { Arrival }
import ./fleet { Fleet }
import ./geometry { Point }
import ./network { Network }
import ./reports { Plate, Report }
import ./town { degrees }

// A report, which arrives as soon as it's made.
pub data Seen { second: Int, point: Point, feed: Size = 0, plate: Plate = "A", name: Text? = "46" }

// Returns the distances from this one to each of those in turn, a step apart.
pub fn path(from: Int, ends: [Int], step: Int = 100) -> List<Int> {
  var places: List<Int> = [from], place = from
  for end in ends {
    while place != end {
      place += (end - place).clamp(-step, step)
      places.push(place)
    }
  }

  places
}

// A street whose pieces each run east, west, north or south.
pub data Street { corners: List<(Int, Int)> }

pub fn main_road() -> Street { Street { corners: [(0, 0), (3000, 0)] } }

pub fn Street.point(self, metres: Int) -> Point {
  var left = metres
  for index in 1..@corners.size {
    (from, to) = (@corners[index - 1], @corners[index])
    (east, north) = (to.0 - from.0, to.1 - from.1)
    if left <= east.abs() + north.abs() {
      return Point { east: from.0 + east.sign() * left, north: from.1 + north.sign() * left }
    }

    left -= east.abs() + north.abs()
  }

  panic("the street isn't that long")
}

// Returns a report from each of these distances along the street.
pub fn Street.reports(
  self,
  places: [Int],
  start: Int = 0,
  interval: Int = 10,
  feed: Size = 0,
  plate: Plate = "A",
) -> List<Seen> {
  List.filled_by(places.size, n => {
    Seen { second: start + n * interval, point: @point(places[n]), feed, plate }
  })
}

pub type Replay { pub readonly fleet: Fleet, to_come: List<Seen> }

// Reports of the same second are heard in the order that they're given.
pub fn Replay.new(reports: [Seen], network: Network = town.new()) -> Replay {
  Replay { fleet: Fleet.new(network), to_come: reports.sorted_by(seen => seen.second).reversed() }
}

// Hears the reports up to a second, and returns what a stop shows then.
pub fn Replay.arrivals(edit self, stop_id: Str, now: Int) -> List<Arrival> {
  while @to_come.last() is some(next) and next.second <= now {
    Seen { second, point, feed, plate, name } = @to_come.pop() else panic("there's one to come")
    (lat, lon) = (degrees(point.north), degrees(point.east))
    time = town.second(second)
    @fleet.accept(Report { plate, time, lat, lon, route: name }, feed, time)
  }

  stop = @fleet.network.find_stop(stop_id) else panic("the network has no such stop")
  board.picture(@fleet, stop, town.second(now), 30s).arrivals
}

// The same in words, such as "coming to Town, 200 m", or "" if there's no row.
pub fn Replay.row(edit self, stop_id: Str, now: Int) -> Text {
  rows = @arrivals(stop_id, now).map(arrival => {
    status: Text = match arrival.status.value {
      :coming(_) => "coming"
      :loading(place) => "loading at {place.at}"
      :near(place) => "near {place.at}"
      :waiting(place) => "waiting at {place.at}"
      :held_up => "held up"
    }

    "{status} to {arrival.routes.map(route => route.to).join(" or ")}, {arrival.metres} m"
  })

  rows.join("; ")
}
