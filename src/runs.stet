// Follows one minibus along every route whose road it's on. A road may come by the same spot more
// than once, and a position there could be on any of those passes, so each is followed until the
// direction tells them apart.
part specs/runs

import ./geometry { Metres, Point }
import ./network { Network, Places, Route }
import ./stopwatch { LegTime, Step, Stopwatch }
import ./tracks { Mark, Track }
import ./travel_times { Lap }
import ./witnesses { Witness }

// A minibus's move to its latest position.
pub data Move {
  to: Point,
  witness: Witness,
  reach: Int,        // the most metres that it could have driven
  took: Duration?,   // none if it was loading or waiting
  is_resting: Bool,  // whether it has stood here between stops for too long to be in traffic
}

// The minibus on one pass of the road.
pub type Run {
  pub readonly track: Track,
  stopwatch: Stopwatch = Stopwatch.new(),
  timed_to: Metres,  // The track falls back when a feed goes quiet, but no stretch is timed twice.
}
  claim @stopwatch.metres <= @timed_to

// For each route whose road the minibus is on, there's a run for each pass, in order.
pub type Runs { by_route: Map<Size, List<Run>> = Map() }

pub fn Runs.new() -> Runs { Runs {} }

pub fn Runs.on(self, route: Size) -> [Run] { @by_route.get(route) else [] }

// Moves on to the minibus's next position, and returns the laps that this ends.
pub fn Runs.follow(edit self, network: Network, places: Places, move: Move) -> List<Lap> {
  proved require network.has_places(move.to, places)
  claim @are_placed(network, move.to, move.witness)
  claim @drives_on(old self, network, move.to, move.witness)

  var followed = Map<Size, List<Run>>(), laps = List<Lap>()
  for index, along in places {
    var times = List<LegTime>()
    followed[index] = follow_route(@on(index), network.routes[index], along, move, edit times)
    for time in times {
      laps.push(Lap { route: index, leg: time.leg, took: time.took, finished: move.witness.time })
    }
  }

  @by_route = followed
  laps
}

// A route that the minibus is driving forward along, how far along it is, and for how many metres
// it has followed it.
pub data UnderWay { route: Size, progress: Metres, followed: Metres }

pub fn Runs.under_way(self) -> List<UnderWay> {
  claim every found in result { @is_under_way_at(found.route, found.progress) }

  var under_way = List<UnderWay>()
  for route, on_route in @by_route {
    for Run { track, .. } in on_route {
      if not track.is_under_way { continue }
      under_way.push(UnderWay {
        route,
        progress: track.progress,
        followed: track.metres_followed(),
      })
    }
  }

  under_way
}

pub fn Runs.has_set_off(self, route: Size) -> Bool { @on(route).any(run => run.track.has_set_off) }

// Whether it has set off along any route of this name.
pub fn Runs.is_on_trip(self, network: Network, name: Str) -> Bool {
  @by_route.any((route, _) => network.routes.get(route)?.name == name and @has_set_off(route))
}

pub fn Runs.has_gone_forward(self, route: Size, feed: Size) -> Bool {
  @on(route).any(run => run.track.has_gone_forward(feed))
}

// Returns the routes on which this witness's position was a turn, whichever pass it's on.
pub fn Runs.reversed_at(self, witness: Witness) -> List<Size> {
  @by_route.filter_map((route, on_route) => {
    if on_route.all(run => run.track.has_turned_at(witness)) { route } else { none }
  })
}

// Returns a run for each place on the route where the minibus may be now, in order. The legs that
// it has just finished are added to `times`.
fn follow_route(
  runs: [Run],
  route: Route,
  places: [Metres],
  move: Move,
  edit times: List<LegTime>,
) -> List<Run> {
  proved require places == route.road.places(move.to)
  claim result.size == route.road.places(move.to).size
  claim every run in result { run.has_reached(route, move.to, move.witness.feed) }
  claim every run in result { run.track.is_current_at(move.witness.time) }
  claim every run in result {
    if run.track.is_under_way { run.drives_on(runs, route, move.to, move.witness) }
  }

  var followed = List<Run>()
  followed.reserve(places.size)
  for metres in places {
    mark = Mark { metres, witness: move.witness }
    earlier = leading_to(runs, places, mark, move.reach)
    var run = if earlier is some(index) {
      copy runs[index]
    } else {
      Run { track: Track.new(mark), timed_to: metres }
    }

    if earlier is not none { times += run.advance(route, mark, move.took) }
    if move.is_resting { run.stopwatch.void_leg() }
    followed.push(run)
  }

  followed
}

// Returns the index of the run that a mark continues. Each run goes to the nearest of the places,
// so that a step back is a turn, and not a leap to the way home.
fn leading_to(runs: [Run], places: [Metres], mark: Mark, reach: Int) -> Size? {
  nearest = try runs.find_min_by(run => run.track.metres_from(mark))
  track = runs[nearest].track
  has_nearer_place =
    places.any(metres => track.metres_from(Mark { ..mark, metres }) < track.metres_from(mark))
  if has_nearer_place or mark.metres - track.progress > reach { none } else { nearest }
}

fn Run.advance(edit self, route: Route, mark: Mark, took: Duration?) -> List<LegTime> {
  start = @track.followed_from

  // It's behind its start if a feed that has now gone quiet had it there from before a turn.
  if not @track.advance(mark) or @track.progress < start {
    @stopwatch = Stopwatch.new()
    @timed_to = @track.progress
    return []
  }

  step = Step { from: @timed_to, to: max(@timed_to, @track.progress), took }
  @timed_to = step.to
  times = @stopwatch.run(route, step)
  if @track.is_under_way { times } else { [] }
}
