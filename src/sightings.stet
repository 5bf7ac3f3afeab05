// Remembers where each feed last put a minibus on each route. Unlike a match, that outlasts a
// detour or a jump, so a feed that lags can't take the minibus back to a stop that it has passed.
import ./geometry { Metres, Point }
import ./network { Network, Places }
import ./tracks { Mark }
import ./witnesses { Witness }

pub type Sightings { by_route: Map<Size, List<Mark>> = Map() }

pub fn Sightings.new() -> Sightings { Sightings {} }

pub spec fn Sightings.has(self, route: Size, mark: Mark) -> Bool {
  @by_route.get(route) is some(marks) and marks.has(mark)
}

pub spec fn Sightings.are_current_at(self, time: Moment) -> Bool {
  every _, marks in @by_route {
    every mark in marks { time - mark.witness.time <= 90s }
  }
}

// How far along a route the minibus is known to have come.
pub fn Sightings.furthest(self, route: Size) -> Metres {
  claim every mark: Mark {
    if @has(route, mark) { mark.metres <= result }
  }

  claim result == 0 or any mark in @by_route[route] { mark.metres == result }

  @by_route.get(route)?.max_by(mark => mark.metres)?.metres else 0
}

// Whether these have a position, and all the earlier ones of the last 90 s that it doesn't replace.
pub spec fn Sightings.follow(
  self,
  earlier: Sightings?,
  network: Network,
  point: Point,
  by: Witness,
) -> Bool {
  (every index, route in network.routes {
    if not route.is_in_own_loading_area(point)
        and route.road.places(point).first() is some(metres) {
      @has(index, Mark { metres, witness: by })
    }
  })
    and if earlier is some(before) {
      every index, marks in before.by_route {
        every mark in marks {
          if outlasts(mark, index, network, point, by) { @has(index, mark) }
        }
      }
    }
}

spec fn outlasts(mark: Mark, index: Size, network: Network, point: Point, by: Witness) -> Bool {
  route = network.routes.get(index) else return false
  is_off = route.road.places(point).is_empty() and not route.is_in_own_loading_area(point)
  by.time - mark.witness.time <= 90s and (mark.witness.feed != by.feed or is_off)
}

pub fn Sightings.observe(
  edit self,
  network: Network,
  point: Point,
  places: Places,
  witness: Witness,
) {
  proved require network.has_places(point, places)
  claim @follow(old self, network, point, witness)
  claim @are_current_at(witness.time)

  var next = Sightings.new()
  for index, marks in @by_route {
    invariant every done, earlier in @by_route {
      _rest.has(done) or every mark in earlier {
        if outlasts(mark, done, network, point, witness) { next.has(done, mark) }
      }
    }

    is_replaced =
      places.has(index) or network.routes.get(index)?.is_in_own_loading_area(point) == true
    kept = marks.filter(
      mark => mark.witness.stands_at(witness.time)
        and not (is_replaced and mark.witness.feed == witness.feed)
    )
    if not kept.is_empty() { next.by_route[index] = kept }
  }

  next.add(network, point, places, witness)
  self = next
}

// Inside a loading area, a minibus hasn't passed any stop. Where the road comes by twice, it has at
// least reached the first pass.
fn Sightings.add(edit self, network: Network, point: Point, places: Places, witness: Witness) {
  proved require network.has_places(point, places)
  claim @follow(none, network, point, witness)
  claim if (old self).are_current_at(witness.time) { @are_current_at(witness.time) }
  claim every index: Size, mark: Mark {
    if (old self).has(index, mark) { @has(index, mark) }
  }

  for index, along in places {
    invariant every done, at in places {
      _rest.has(done)
        or network.routes[done].is_in_own_loading_area(point)
        or @has(done, Mark { metres: at[0], witness })
    }

    if network.routes[index].is_in_own_loading_area(point) { continue }
    @by_route.get_or_insert(index, []).push(Mark { metres: along[0], witness })
  }
}
