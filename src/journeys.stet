// Works out which stops a minibus reaches as it moves along a route.
import ./geometry { Metres }
import ./network { Route }
import ./runs { Run }
import ./tracks { Track }

// What came of a minibus, for the call that's `call` metres along a route.
pub data Outcome {
  route: Size,
  call: Metres,
  turned_at: Metres? = none,  // It's none if the minibus reached the stop.
}

// A route that a minibus was matched to before its latest position.
pub data Journey {
  route: Size,
  track: Track,      // before that position
  furthest: Metres,  // by any feed's account
}

// Takes in the route's runs after that position, and returns an outcome for each call that it has
// reached. The minibus needn't be matched any more, since it loses a route by finishing it.
pub fn Journey.reach_stops(edit self, route: Route, on_route: [Run]) -> List<Outcome> {
  from = @track.progress
  onward =
    on_route.filter_map(run => if run.track.covers(from) { run.track.progress } else { none })
  to = onward.min() else return []
  @furthest = max(@furthest, to)
  route.calls
    .filter(call => route.is_reached(call, to) and not route.is_reached(call, from))
    .map(call => Outcome { route: @route, call: call.at })
}
