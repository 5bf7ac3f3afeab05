// Works out which stops a minibus reaches as it moves along a route.
import ./geometry { Metres }
import ./matching { Match }
import ./network { Network, Route }
import ./runs { Run, Runs }
import ./sightings { Sightings }
import ./tracks { Track }

// What came of a minibus, for the call that's `call` metres along a route.
pub data Outcome {
  route: Size,
  call: Metres,
  turned_at: Metres? = none,  // It's none if the minibus reached the stop.
}

// A route that a minibus was matched to before its latest position.
pub data Journey {
  route: Size,
  track: Track,      // before that position
  furthest: Metres,  // by any feed's account
}

// Returns the journeys that a minibus is on, given its matches.
pub fn current(matches: [Match], followed: Runs, sightings: Sightings) -> List<Journey> {
  claim every journey in result {
    any found in matches { found.route == journey.route }
  }

  claim every journey in result {
    if journey.track.is_established() { followed.is_established_on(journey.route) }
  }

  var journeys = List<Journey>()
  for found in matches {
    for Run { track, .. } in followed.on(found.route) {
      if track.is_under_way and track.progress == found.progress {
        journeys.push(Journey { route: found.route, track, furthest: found.reached(sightings) })
      }
    }
  }

  journeys
}

// Takes the journeys on to the runs after that position, and returns an outcome for each call that
// they've reached. The minibus needn't be matched any more, since it loses a route by finishing it.
pub fn reach_stops(
  edit journeys: List<Journey>,
  network: Network,
  followed: Runs,
) -> List<Outcome> {
  proved require every journey in journeys { journey.route < network.routes.size }
  claim every outcome in result { outcome.turned_at is none }

  var outcomes = List<Outcome>()
  for edit journey in journeys {
    outcomes += journey.reach_stops(network.routes[journey.route], followed.on(journey.route))
  }

  outcomes
}

fn Journey.reach_stops(edit self, route: Route, on_route: [Run]) -> List<Outcome> {
  from = @track.progress
  onward =
    on_route.filter_map(run => if run.track.covers(from) { run.track.progress } else { none })
  to = onward.min() else return []
  @furthest = max(@furthest, to)
  route.calls
    .filter(call => route.is_reached(call, to) and not route.is_reached(call, from))
    .map(call => Outcome { route: @route, call: call.at })
}
