// Works out what a minibus's move along a route means for the passengers at that route's stops.
import ./geometry { Metres }
import ./network { Route }
import ./runs { Run }
import ./tracks { Track }

// What came of a minibus, for the call that's `call` metres along a route.
pub data Outcome { route: Size, call: Metres }

// A route that a minibus was matched to before its latest position, and its track until then.
pub data Journey { route: Size, track: Track }

// How far the journey has come, given the route's runs after that position. The minibus needn't be
// matched any more, since it loses a route by finishing it.
fn Journey.progress(self, on_route: [Run]) -> Metres {
  onward = on_route.filter_map(run => {
    if run.track.covers(@track.progress) { run.track.progress } else { none }
  })

  onward.min() else @track.progress
}

// Returns an outcome for each call that the position has reached.
pub fn Journey.arrivals(self, route: Route, on_route: [Run]) -> List<Outcome> {
  progress = @progress(on_route)
  route.calls
    .filter(
      call => route.is_reached(call, progress) and not route.is_reached(call, @track.progress)
    )
    .map(call => Outcome { route: @route, call: call.at })
}
