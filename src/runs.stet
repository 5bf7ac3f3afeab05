// Follows one minibus along a route whose road may come by the same spot more than once. A position
// there could be on any of those passes, so each is followed until the direction tells them apart.
import ./geometry { Metres, Point }
import ./network { Route }
import ./stopwatch { LegTime, Step, Stopwatch }
import ./tracks { Mark, Track }
import ./witnesses { Witness }

// A minibus's move to its latest position.
pub data Move {
  to: Point,
  witness: Witness,
  reach: Int,        // the most metres that it could have driven
  took: Duration?,   // none if it was loading or waiting
  is_resting: Bool,  // whether it has stood here between stops for too long to be in traffic
}

// The minibus on one pass of the road.
pub type Run {
  pub readonly track: Track,
  stopwatch: Stopwatch = Stopwatch.new(),
  timed_to: Metres,  // The track falls back when a feed goes quiet, but no stretch is timed twice.
}
  claim @stopwatch.metres <= @timed_to

// Whether the run has come at least as far as one of a point's places on the route.
pub spec fn Run.has_reached(self, route: Route, point: Point, feed: Size) -> Bool {
  any metres in route.road.places(point) { @track.has_reached(metres, feed) }
}

// Whether the run is one of the earlier ones, after a position that's on the road and is no turn.
pub spec fn Run.drives_on(
  self,
  earlier: [Run],
  route: Route,
  point: Point,
  witness: Witness,
) -> Bool {
  any run in earlier {
    any metres in route.road.places(point) { @track.drives_on(run.track, Mark { metres, witness }) }
  }
}

// Returns a run for each place on the route where the minibus may be now, in order. The legs that
// it has just finished are added to `times`.
pub fn follow(
  runs: [Run],
  route: Route,
  places: [Metres],
  move: Move,
  edit times: List<LegTime>,
) -> List<Run> {
  proved require places == route.road.places(move.to)
  claim result.size == route.road.places(move.to).size
  claim every run in result { run.has_reached(route, move.to, move.witness.feed) }
  claim every run in result { run.track.is_current_at(move.witness.time) }
  claim every run in result {
    if run.track.is_under_way { run.drives_on(runs, route, move.to, move.witness) }
  }

  var followed = List<Run>()
  followed.reserve(places.size)
  for metres in places {
    mark = Mark { metres, witness: move.witness }
    earlier = leading_to(runs, places, mark, move.reach)
    var run = if earlier is some(index) {
      copy runs[index]
    } else {
      Run { track: Track.new(mark), timed_to: metres }
    }

    if earlier is not none { times += run.advance(route, mark, move.took) }
    if move.is_resting { run.stopwatch.void_leg() }
    followed.push(run)
  }

  followed
}

// Returns the index of the run that a mark continues. Each run goes to the nearest of the places,
// so that a step back is a turn, and not a leap to the way home.
fn leading_to(runs: [Run], places: [Metres], mark: Mark, reach: Int) -> Size? {
  nearest = try runs.find_min_by(run => run.track.metres_from(mark))
  track = runs[nearest].track
  has_nearer_place =
    places.any(metres => track.metres_from(Mark { ..mark, metres }) < track.metres_from(mark))
  if has_nearer_place or mark.metres - track.progress > reach { none } else { nearest }
}

fn Run.advance(edit self, route: Route, mark: Mark, took: Duration?) -> List<LegTime> {
  start = @track.followed_from

  // It's behind its start if a feed that has now gone quiet had it there from before a turn.
  if not @track.advance(mark) or @track.progress < start {
    @stopwatch = Stopwatch.new()
    @timed_to = @track.progress
    return []
  }

  step = Step { from: @timed_to, to: max(@timed_to, @track.progress), took }
  @timed_to = step.to
  times = @stopwatch.run(route, step)
  if @track.is_under_way { times } else { [] }
}
