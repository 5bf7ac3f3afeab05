// The terms in which claims speak of a minibus's runs. None of this is ever run.
part of runs

// Whether the run has come at least as far as one of a point's places on the route.
spec fn Run.has_reached(self, route: Route, point: Point, feed: Size) -> Bool {
  any metres in route.road.places(point) { @track.has_reached(metres, feed) }
}

// Whether the run is one of the earlier ones, after a position that's on the road and is no turn.
spec fn Run.drives_on(self, earlier: [Run], route: Route, point: Point, witness: Witness) -> Bool {
  any run in earlier {
    any metres in route.road.places(point) { @track.drives_on(run.track, Mark { metres, witness }) }
  }
}

pub spec fn Runs.are_in(self, network: Network) -> Bool {
  every index, _ in @by_route { index < network.routes.size }
}

// Whether there's a run for each of a position's places, and none rests on a quiet feed's place.
pub spec fn Runs.are_placed(self, network: Network, point: Point, by: Witness) -> Bool {
  every index, on_route in @by_route {
    network.routes.get(index) is some(route)
      and on_route.size == route.road.places(point).size
      and every run in on_route {
        run.has_reached(route, point, by.feed) and run.track.is_current_at(by.time)
      }
  }
}

// Whether the minibus is under way only where a position took it on, without a turn, from one of
// the earlier runs. With none, it's under way nowhere.
pub spec fn Runs.drives_on(
  self,
  earlier: Runs?,
  network: Network,
  point: Point,
  by: Witness,
) -> Bool {
  every index, on_route in @by_route {
    every run in on_route {
      if run.track.is_under_way {
        earlier is some(all)
          and all.by_route.get(index) is some(before)
          and network.routes.get(index) is some(route)
          and run.drives_on(before, route, point, by)
      }
    }
  }
}

pub spec fn Runs.is_at(self, route: Size, progress: Metres) -> Bool {
  @by_route.get(route) is some(on_route) and any run in on_route { run.track.progress == progress }
}

pub spec fn Runs.is_under_way_at(self, route: Size, progress: Metres) -> Bool {
  @by_route.get(route) is some(on_route)
    and any run in on_route { run.track.is_under_way and run.track.progress == progress }
}

pub spec fn Runs.is_established_on(self, route: Size) -> Bool {
  @by_route.get(route) is some(on_route) and any run in on_route { run.track.is_established() }
}

// Whether a feed is remembered to have put the minibus at least this far along a route.
pub spec fn Runs.remembers(self, route: Size, metres: Int, feed: Size) -> Bool {
  if @by_route.get(route) is some(on_route) {
    every run in on_route { run.track.remembers(metres, feed) }
  }
}
