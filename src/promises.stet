// The program's rules, from end to end. Each function here gives reports to the keeper as the feeds
// do, asks for a picture as a display does, and returns whether a rule held. None is ever run. They
// are proved to return true for every network, every earlier state and every report.
import ./board { Picture, Service }
import ./geometry { Metres, Point }
import ./keeper { State }
import ./network { Network, Route }
import ./reports { Plate, Report }
import ./stages
import ./termini
import ./tracks { Mark }
import ./vehicles
import ./witnesses { Witness }

// A report, the feed that sent it, and when it arrived.
pub data Heard { report: Report, feed: Size, at: Moment }

// What a display asks for.
pub data Request { stop_id: Text, at: Moment, lifetime: Duration }

// A feed skips a report that there's no room for, and carries on.
fn hear(edit state: State, heard: Heard) {
  claim state.fleet.has_accepted(heard.report, heard.feed, old state.fleet)

  state.accept(heard.report, heard.feed, heard.at) catch _ {}
}

spec fn Heard.point(self, network: Network) -> Point {
  network.plane.point(@report.lat, @report.lon)
}

spec fn Heard.places(self, network: Network, route: Size) -> [Metres] {
  found = network.routes.get(route) else return []
  found.road.places(@point(network))
}

spec fn has_countdown(picture: Picture?, plate: Plate) -> Bool {
  picture is some(shown)
    and any listed in shown.arrivals { listed.plate == plate and listed.status.value is :coming(_) }
}

// Once a minibus has been reported in a loading area, it has no countdown for as long as its
// reports are within 100 m of one. They can be from any feeds, in any order, among other
// minibuses'.
pub fn creeping_gets_no_countdown(
  take state: State,
  first: Heard,
  later: [Heard],
  request: Request,
) -> ProofOnly<Bool> {
  proved require state.fleet.is_news(first.report, first.feed)
  proved require state.fleet.network.is_in_any_loading_area(first.point(state.fleet.network))
  proved require every heard in later {
    if heard.report.plate == first.report.plate {
      termini.is_creeping(state.fleet.network, heard.point(state.fleet.network))
    }
  }

  claim result

  plate = first.report.plate
  hear(edit state, first)
  for heard in later {
    invariant state.fleet.vehicles.get(plate) is some(vehicle) and vehicle.visit is not none

    hear(edit state, heard)
  }

  picture = state.picture(request.stop_id, request.at, request.lifetime)
  proof_only(not has_countdown(picture, plate))
}

// Nor do wild positions give it one, however many there are and however far off. One feed has to
// put it further out twice, with no report from the terminus in between.
pub fn wild_positions_get_no_countdown(
  take state: State,
  first: Heard,
  later: [Heard],
  request: Request,
) -> ProofOnly<Bool> {
  proved require state.fleet.is_news(first.report, first.feed)
  proved require state.fleet.network.is_in_any_loading_area(first.point(state.fleet.network))
  claim result

  plate = first.report.plate
  hear(edit state, first)
  spec var wild_feeds = List<Size>()
  spec var may_have_left = false
  for heard in later {
    invariant may_have_left
      or (state.fleet.vehicles.get(plate)?.visit is some(visit)
        and every feed in visit.seen_away { wild_feeds.has(feed) })

    spec is_news = state.fleet.is_news(heard.report, heard.feed)
    hear(edit state, heard)
    if heard.report.plate != plate { continue }

    point = state.fleet.network.plane.point(heard.report.lat, heard.report.lon)
    spec is_out = not termini.is_creeping(state.fleet.network, point)
    spec may_have_left = may_have_left or (is_out and wild_feeds.has(heard.feed))
    spec wild_feeds = if is_out {
      wild_feeds + [heard.feed]
    } else if is_news {
      []
    } else {
      wild_feeds
    }
  }

  picture = state.picture(request.stop_id, request.at, request.lifetime)
  proof_only(may_have_left or not has_countdown(picture, plate))
}

// Whether all of a minibus's reports are from other feeds than `first`'s, and at most 90 s newer.
spec fn are_from_other_feeds(later: [Heard], first: Heard) -> Bool {
  every heard in later {
    if heard.report.plate == first.report.plate {
      heard.feed != first.feed and heard.report.time - first.report.time <= 90s
    }
  }
}

// For 90 s after one feed has a minibus loading or creeping, no other can give it a countdown.
pub fn other_feeds_give_no_countdown(
  take state: State,
  first: Heard,
  later: [Heard],
  request: Request,
) -> ProofOnly<Bool> {
  proved require state.fleet.is_news(first.report, first.feed), are_from_other_feeds(later, first)
  proved require state.fleet.network.is_in_any_loading_area(first.point(state.fleet.network))
    or (state.fleet.vehicles.get(first.report.plate)?.visit is not none
      and termini.is_creeping(state.fleet.network, first.point(state.fleet.network)))
  claim result

  plate = first.report.plate
  hear(edit state, first)
  for heard in later {
    invariant state.fleet.vehicles.get(plate)?.visit is some(visit)
      and visit.seen_here.has(Witness { feed: first.feed, time: first.report.time })

    hear(edit state, heard)
  }

  picture = state.picture(request.stop_id, request.at, request.lifetime)
  proof_only(not has_countdown(picture, plate))
}

spec fn is_listed(picture: Picture?, plate: Plate, service: Service) -> Bool {
  picture is some(shown)
    and any listed in shown.arrivals { listed.plate == plate and listed.routes.has(service) }
}

// The same, but out on the road. A minibus that has gone back to load is rightly listed as loading.
spec fn is_on_its_way(picture: Picture?, plate: Plate, service: Service) -> Bool {
  picture is some(shown) and any listed in shown.arrivals {
    listed.plate == plate and listed.routes.has(service) and listed.status.value is not :loading(_)
  }
}

spec fn is_ahead(network: Network, route: Route, stop_id: Text, metres: Int) -> Bool {
  any call in route.calls {
    call.at >= metres and network.stops.get(call.stop) is some(stop) and stop.id == stop_id
  }
}

// Whether the minibus's row says that it's waiting at this very stop, with no way left to go.
spec fn is_waiting_here(picture: Picture?, plate: Plate) -> Bool {
  picture is some(shown) and any listed in shown.arrivals {
    listed.plate == plate
      and listed.metres == 0
      and listed.status.value is :waiting(place)
      and place.at == shown.stop
  }
}

// What a row for a route says of the minibus's place on it.
proof fn is_listed_near(
  state: State,
  picture: Picture?,
  plate: Plate,
  service: Service,
  request: Request,
) {
  require picture == state.picture(request.stop_id, request.at, request.lifetime)
  require is_listed(picture, plate, service)
  claim state.fleet.vehicles.get(plate) is some(vehicle) and any found in vehicle.matches {
    network = state.fleet.network
    sighted = vehicle.sightings.furthest(found.route)
    network.routes.get(found.route) is some(route)
      and service.names(route)
      and (is_ahead(network, route, request.stop_id, max(found.progress, sighted))
        or (is_waiting_here(picture, plate)
          and is_ahead(network, route, request.stop_id, max(found.progress - 134, sighted - 100))))
  }

  if state.fleet.network.find_stop(request.stop_id) is some(stop) {
    stages.stands_near(state.fleet.network, state.fleet.vehicles[plate], stop)
  }
}

// Whether a report is off the service's roads, or more than so many metres beyond the stop.
spec fn Heard.is_clear_of(
  self,
  network: Network,
  service: Service,
  stop_id: Text,
  beyond: Int,
) -> Bool {
  every route in network.routes {
    point = @point(network)
    if service.names(route) {
      not route.is_in_own_loading_area(point) and every metres in route.road.places(point) {
        not is_ahead(network, route, stop_id, metres - beyond)
      }
    }
  }
}

// A minibus that's reported beyond a stop, or off the road, isn't listed there for that route,
// unless it's at most 100 m beyond and is shown as waiting there.
pub fn passing_removes(
  take state: State,
  heard: Heard,
  service: Service,
  request: Request,
) -> ProofOnly<Bool> {
  proved require state.fleet.is_news(heard.report, heard.feed)
  proved require heard.is_clear_of(state.fleet.network, service, request.stop_id, 0)
  claim result

  hear(edit state, heard)
  picture = state.picture(request.stop_id, request.at, request.lifetime)
  proof vehicles.matches_are_placed(state.fleet.vehicles[heard.report.plate], state.fleet.network)

  // This step keeps the search short.
  prove every found in state.fleet.vehicles[heard.report.plate].matches {
    if state.fleet.network.routes.get(found.route) is some(route) and service.names(route) {
      not is_ahead(state.fleet.network, route, request.stop_id, found.progress)
    }
  }

  proof if is_listed(picture, heard.report.plate, service) {
    is_listed_near(state, picture, heard.report.plate, service, request)
  }

  spec may_wait = not heard.is_clear_of(state.fleet.network, service, request.stop_id, 100)
  proof_only(
    not is_listed(picture, heard.report.plate, service)
      or (may_wait and is_waiting_here(picture, heard.report.plate))
  )
}

// Once a feed has put a minibus beyond a stop, nothing that other feeds say in the next 90 s brings
// it back there, even if it leaves the road meanwhile. If that was at most 100 m beyond, it may be
// shown as waiting there.
pub fn other_feeds_bring_back_no_stop(
  take state: State,
  route: Size,
  service: Service,
  first: Heard,
  later: [Heard],
  request: Request,
) -> ProofOnly<Bool> {
  proved require route < state.fleet.network.routes.size
  proved require every index, other in state.fleet.network.routes {
    if service.names(other) { index == route }
  }

  proved require state.fleet.is_news(first.report, first.feed)
  proved require first.is_beyond(state.fleet.network, route, request.stop_id)
  proved require every heard in later {
    if heard.report.plate == first.report.plate {
      heard.report.time - first.report.time <= 90s
        and (heard.feed != first.feed or heard.is_off(state.fleet.network, route))
    }
  }

  claim result

  spec network = state.fleet.network
  plate = first.report.plate
  hear(edit state, first)
  start = state.fleet.network.plane.point(first.report.lat, first.report.lon)
  spec mark = Mark {
    metres: network.routes[route].road.places(start)[0],
    witness: Witness { feed: first.feed, time: first.report.time },
  }

  for heard in later {
    invariant state.fleet.vehicles.get(plate) is some(vehicle)
      and vehicle.sightings.has(route, mark)

    hear(edit state, heard)

    // Making the call here shows that it returns, which keeps the search out of `hear`.
    point = state.fleet.network.plane.point(heard.report.lat, heard.report.lon)
    prove point == heard.point(network)
  }

  picture = state.picture(request.stop_id, request.at, request.lifetime)
  proof if is_listed(picture, plate, service) {
    is_listed_near(state, picture, plate, service, request)
  }

  spec may_wait = is_ahead(network, network.routes[route], request.stop_id, mark.metres - 100)
  proof_only(
    not is_listed(picture, plate, service) or (may_wait and is_waiting_here(picture, plate))
  )
}

spec fn Heard.is_beyond(self, network: Network, index: Size, stop_id: Text) -> Bool {
  route = network.routes.get(index) else return false
  places = @places(network, index)
  not route.is_in_own_loading_area(@point(network))
    and places.size > 0
    and every metres in places { not is_ahead(network, route, stop_id, metres) }
}

spec fn Heard.is_off(self, network: Network, index: Size) -> Bool {
  route = network.routes.get(index) else return false
  not route.is_in_own_loading_area(@point(network)) and @places(network, index).is_empty()
}

// Whether a move is 75 m backward, or begins or ends more than so many metres beyond the stop.
// Where the road comes by twice, that has to be so whichever passes are meant.
spec fn leaves_stop(
  network: Network,
  service: Service,
  stop_id: Text,
  from: Heard,
  to: Heard,
  beyond: Int,
) -> Bool {
  every route in network.routes {
    if service.names(route) {
      every before in route.road.places(from.point(network)) {
        every after in route.road.places(to.point(network)) {
          after <= before - 75 or not is_ahead(network, route, stop_id, max(before, after) - beyond)
        }
      }
    }
  }
}

// A minibus whose feed puts it 75 m back along a route is no longer on its way to any of that
// route's stops. A smaller slip doesn't bring back a stop that it has passed, unless it was less
// than 135 m beyond and is shown as waiting there.
pub fn turning_back_removes(
  take state: State,
  first: Heard,
  second: Heard,
  service: Service,
  request: Request,
) -> ProofOnly<Bool> {
  proved require state.fleet.is_news(first.report, first.feed)
    and second.report.time > first.report.time
  proved require second.report.plate == first.report.plate and second.feed == first.feed
  proved require leaves_stop(state.fleet.network, service, request.stop_id, first, second, 0)
  claim result

  hear(edit state, first)
  spec earlier = state.fleet.vehicles[first.report.plate]
  hear(edit state, second)
  spec vehicle = state.fleet.vehicles[first.report.plate]
  picture = state.picture(request.stop_id, request.at, request.lifetime)
  proof if is_on_its_way(picture, first.report.plate, service) {
    network = state.fleet.network
    is_listed_near(state, picture, first.report.plate, service, request)
    vehicles.matches_drove_on(earlier, vehicle, network)
    prove every found in vehicle.matches {
      if network.routes.get(found.route) is some(route) and service.names(route) {
        not is_ahead(network, route, request.stop_id, found.progress)
      }
    }
  }

  spec may_wait = not leaves_stop(state.fleet.network, service, request.stop_id, first, second, 134)
  proof_only(
    not is_on_its_way(picture, first.report.plate, service)
      or (may_wait and is_waiting_here(picture, first.report.plate))
  )
}

// However slowly a minibus comes back, and whatever other feeds say meanwhile, it can't stay on a
// display while one feed's reports fall back 75 m. This is for a stretch that its route uses once.
pub fn turning_back_slowly_removes(
  take state: State,
  route: Size,
  service: Service,
  first: Heard,
  metres: Int,
  later: [Heard],
  request: Request,
) -> ProofOnly<Bool> {
  proved require route < state.fleet.network.routes.size
  proved require every index, other in state.fleet.network.routes {
    if service.names(other) { index == route }
  }

  proved require state.fleet.is_news(first.report, first.feed)
  proved require every place in first.places(state.fleet.network, route) { place >= metres }
  proved require every heard in later {
    if heard.report.plate == first.report.plate {
      heard.places(state.fleet.network, route).size <= 1
    }
  }

  claim result

  spec network = state.fleet.network
  plate = first.report.plate
  hear(edit state, first)
  proof vehicles.remembers_its_place(state.fleet.vehicles[plate], network, route, metres)
  spec var has_stayed = true
  spec var has_fallen_back = false
  for heard in later {
    invariant if has_stayed {
      state.fleet.vehicles[plate].remembers(route, metres, first.feed) and not has_fallen_back
    }

    spec before = state.fleet
    hear(edit state, heard)
    picture = state.picture(request.stop_id, request.at, request.lifetime)
    spec has_stayed = has_stayed and is_on_its_way(picture, plate, service)
    if heard.report.plate != plate { continue }

    point = state.fleet.network.plane.point(heard.report.lat, heard.report.lon)
    places = state.fleet.network.routes[route].road.places(point)
    spec is_back = heard.feed == first.feed and every place in places { place <= metres - 75 }
    spec has_fallen_back = has_fallen_back or (is_back and before.is_news(heard.report, heard.feed))

    spec earlier = before.vehicles[plate]
    proof if has_stayed and state.fleet.has_taken(heard.report, heard.feed, earlier) {
      vehicle = state.fleet.vehicles[plate]
      vehicles.still_remembers(earlier, vehicle, network, route, metres, first.feed)

      // It's still listed, so this report can't be the one that fell back.
      prove not is_back
    }
  }

  proof_only(not (has_stayed and has_fallen_back))
}

// A minibus is gone 90 s after its newest report, whatever else the feeds go on sending.
pub fn silence_removes(
  take state: State,
  plate: Plate,
  newest: Moment,
  later: [Heard],
  request: Request,
) -> ProofOnly<Bool> {
  proved require if state.fleet.vehicles.get(plate) is some(known) { known.last.time <= newest }
  proved require every heard in later {
    if heard.report.plate == plate { heard.report.time <= newest }
  }

  proved require newest < request.at - 90s
  claim result

  for heard in later {
    invariant if state.fleet.vehicles.get(plate) is some(known) { known.last.time <= newest }

    hear(edit state, heard)
  }

  picture = state.picture(request.stop_id, request.at, request.lifetime)
  proof_only(
    if picture is some(shown) {
      every listed in shown.arrivals { listed.plate != plate }
    }
  )
}

spec fn has_row(picture: Picture?, plate: Plate) -> Bool {
  picture is some(shown) and shown.arrivals.any(listed => listed.plate == plate)
}

// A minibus that's waiting at my stop has at most one row there, and no countdown. It does have a
// row if it's fresh and matched, and has come at most 100 m beyond a call there on each of its
// routes, none of which ends there.
pub fn waiting_is_shown_once(
  state: State,
  plate: Plate,
  stop: Size,
  request: Request,
) -> ProofOnly<Bool> {
  proved require state.fleet.network.find_stop(request.stop_id) == stop
  proved require state.fleet.vehicles.get(plate) is some(known) and known.activity == :waiting(stop)
  claim result

  spec vehicle = state.fleet.vehicles[plate]
  spec is_boarding = request.at - 90s <= vehicle.last.time <= request.at
    and vehicle.matches.size > 0
    and stages.can_be_boarded(state.fleet.network, vehicle, stop)
  proof if is_boarding {
    stages.stands_or_is_short(state.fleet.network, vehicle, stop)
  }

  picture = state.picture(request.stop_id, request.at, request.lifetime)
  proof_only(
    picture is some(shown)
      and shown.arrivals.count(listed => listed.plate == plate) <= 1
      and not has_countdown(picture, plate)
      and if is_boarding { has_row(picture, plate) }
  )
}

// Whatever a late report says, it puts no minibus on a display and takes none off, at any time
// before the next report. So it neither keeps one fresh nor brings back a stop.
pub fn a_late_report_changes_no_listing(
  take state: State,
  heard: Heard,
  plate: Plate,
  request: Request,
) -> ProofOnly<Bool> {
  proved require state.fleet.is_late(heard.report, heard.at)
  claim result

  before = state.picture(request.stop_id, request.at, request.lifetime)
  spec earlier = state.fleet.vehicles[heard.report.plate]
  hear(edit state, heard)
  proof if state.fleet.network.find_stop(request.stop_id) is some(stop) {
    vehicle = state.fleet.vehicles[heard.report.plate]
    stages.signs_play_no_part(state.fleet.network, vehicle, earlier, stop)
  }

  after = state.picture(request.stop_id, request.at, request.lifetime)
  proof_only(has_row(after, plate) == has_row(before, plate))
}

// However many plates other feeds make up, a minibus stays on the displays that it's on, and its
// own feed's report of it is still taken, even if that's its first.
pub fn made_up_plates_cost_no_minibus(
  take state: State,
  made_up: [Heard],
  real: Heard,
  request: Request,
) -> ProofOnly<Bool> {
  proved require state.fleet.is_news(real.report, real.feed)
  proved require every heard in made_up {
    heard.feed != real.feed and heard.report.plate != real.report.plate
  }

  claim result

  plate = real.report.plate
  spec start = state.fleet
  before = state.picture(request.stop_id, request.at, request.lifetime)
  for heard in made_up {
    invariant identical(state.fleet.vehicles.get(plate), start.vehicles.get(plate))
    invariant state.fleet.has_room_for(plate, real.feed)

    hear(edit state, heard)
  }

  after = state.picture(request.stop_id, request.at, request.lifetime)
  hear(edit state, real)
  proof_only(
    has_row(after, plate) == has_row(before, plate)
      and state.fleet.has_taken(real.report, real.feed, start.vehicles.get(plate))
  )
}
