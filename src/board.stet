// What a stop's display shows.
import format { Flat }
import json { Json }
import ./fleet { Fleet }
import ./geometry { Metres }
import ./matching { Match }
import ./network { Network, Route }
import ./reports { Plate }
import ./stages
import ./travel_times { Span }
import ./vehicles { Vehicle }
import ./warnings { Entry, Tally }

// One message to a display. It replaces all earlier ones, and is void after `expires_at`.
pub data Picture is Json {
  stop: Text,
  issued_at: Moment,
  expires_at: Moment,
  arrivals: List<Arrival>,  // the nearest first
}

pub data Arrival {
  plate: Plate,
  routes: List<Service>,  // several, if it could be serving any of them
  metres: Int,
  status: Flat<Status>,
  may_turn: Warning?,
}

// Of the last `of` minibuses, `turned` turned back before this stop, the earliest after this other.
pub data Warning { after: Text, turned: Int, of: Int }

pub data Service { name: Text, to: Text }

pub spec fn Service.names(self, route: Route) -> Bool {
  @name == route.name and @to == route.destination.name
}

// Only a minibus that's moving has a countdown.
pub type Status = coming(Countdown) | loading(Place) | near(Place) | waiting(Place) | held_up

pub Status is Json { tag = :member("status") }

pub data Countdown { min_minutes: Int, max_minutes: Int }
pub data Place { at: Text }

// A minibus belongs on a display if it's reporting and in service, and it's standing at the stop or
// has it still ahead on every route that it may be serving.
pub spec fn is_due(network: Network, vehicle: Vehicle, stop: Size, now: Moment) -> Bool {
  now - 90s <= vehicle.last.time <= now + 15s
    and vehicle.activity is not :parked
    and vehicle.matches.size > 0
    and (stages.stands_at(network, vehicle, stop)
      or every found in vehicle.matches { has_ahead(network, vehicle, found, stop) })
}

spec fn has_ahead(network: Network, vehicle: Vehicle, found: Match, stop: Size) -> Bool {
  network.routes.get(found.route) is some(route) and any call in route.calls {
    call.stop == stop
      and call.at >= found.progress
      and call.at >= vehicle.sightings.furthest(found.route)
  }
}

// The minibus is due, and has no countdown if it's standing or is at a terminus.
pub spec fn is_honest(listed: Arrival, fleet: Fleet, stop: Size, now: Moment) -> Bool {
  vehicle = fleet.vehicles.get(listed.plate) else return false
  may_count_down =
    vehicle.activity is :moving and not fleet.network.is_in_any_loading_area(vehicle.last.point)
  is_due(fleet.network, vehicle, stop, now)
    and (listed.status.value is :coming(_)) == may_count_down
    and describes(listed, vehicle, fleet.network)
    and if stages.stands_at(fleet.network, vehicle, stop) { is_here(listed, fleet.network, stop) }
}

// The row says that the minibus is waiting at this very stop, with no way left to go.
spec fn is_here(listed: Arrival, network: Network, stop: Size) -> Bool {
  listed.metres == 0
    and listed.status.value is :waiting(place)
    and network.stops.get(stop)?.name == place.at
}

// The row names at least one route, names only those that the minibus is matched to, and says
// whether it's loading.
spec fn describes(listed: Arrival, vehicle: Vehicle, network: Network) -> Bool {
  (listed.status.value is :loading(_)) == (vehicle.activity is :loading(_))
    and listed.routes.size > 0
    and every service in listed.routes { is_matched_to(service, vehicle, network) }
}

spec fn is_matched_to(service: Service, vehicle: Vehicle, network: Network) -> Bool {
  any found in vehicle.matches {
    network.routes.get(found.route) is some(route) and service.names(route)
  }
}

// What's remembered at the minibus's next call at the stop, on one of its routes.
spec fn remembered(fleet: Fleet, vehicle: Vehicle, found: Match, stop: Size) -> [Entry] {
  route = fleet.network.routes.get(found.route) else return []
  call = route.next_call(stop, vehicle.reached(found)) else return []
  fleet.history.at(found.route, call)
}

spec fn turns_ahead(fleet: Fleet, vehicle: Vehicle, found: Match, stop: Size, now: Moment) -> Int {
  remembered(fleet, vehicle, found, stop).count(entry => entry.warns(vehicle.reached(found), now))
}

// There's a warning exactly when one of the minibus's routes has two turns that it hasn't left
// behind, and its numbers are those of a route that has the most.
spec fn is_fair(
  may_turn: Warning?,
  fleet: Fleet,
  vehicle: Vehicle,
  stop: Size,
  now: Moment,
) -> Bool {
  (every found in vehicle.matches {
    turns_ahead(fleet, vehicle, found, stop, now) <= (may_turn?.turned else 1)
  })
    and if may_turn is some(shown) {
      shown.turned >= 2 and any found in vehicle.matches {
        shown.turned == turns_ahead(fleet, vehicle, found, stop, now)
          and shown.of
            == shown.turned
              + remembered(fleet, vehicle, found, stop).count(entry => entry.reassures(now))
      }
    }
}

// A minibus that's standing at the stop can't turn short of it.
pub spec fn is_fairly_warned(listed: Arrival, fleet: Fleet, stop: Size, now: Moment) -> Bool {
  vehicle = fleet.vehicles.get(listed.plate) else return false
  if stages.stands_at(fleet.network, vehicle, stop) { return listed.may_turn is none }
  is_fair(listed.may_turn, fleet, vehicle, stop, now)
}

// Returns what the stop with this index should show now.
pub fn picture(fleet: Fleet, stop: Size, now: Moment, lifetime: Duration) -> Picture {
  require stop < fleet.network.stops.size
  claim result.issued_at == now and result.expires_at == now + lifetime
  claim result.stop == fleet.network.stops[stop].name

  // No minibus is listed twice.
  claim every plate: Plate { result.arrivals.count(listed => listed.plate == plate) <= 1 }

  // All that's listed is true, and no minibus that's due is left out.
  claim every listed in result.arrivals { is_honest(listed, fleet, stop, now) }
  claim every listed in result.arrivals { is_fairly_warned(listed, fleet, stop, now) }
  claim every plate, vehicle in fleet.vehicles {
    if is_due(fleet.network, vehicle, stop, now) {
      result.arrivals.any(listed => listed.plate == plate)
    }
  }

  var arrivals = List<Arrival>()
  for plate, vehicle in fleet.vehicles {
    if arrival(fleet, plate, vehicle, stop, now) is some(found) { arrivals.push(found) }
  }

  arrivals.sort_by_int(found => found.metres)
  Picture {
    stop: fleet.network.stops[stop].name,
    issued_at: now,
    expires_at: now + lifetime,
    arrivals,
  }
}

fn arrival(fleet: Fleet, plate: Plate, vehicle: Vehicle, stop: Size, now: Moment) -> Arrival? {
  proved require vehicle.belongs_to(fleet.network)
  claim (result is not none) == is_due(fleet.network, vehicle, stop, now)
  claim if result is some(listed) {
    listed.plate == plate and (listed.status.value is :coming(_)) == (vehicle.activity is :moving)
  }

  claim if result is some(listed) { describes(listed, vehicle, fleet.network) }
  claim if result is some(listed) {
    if stages.stands_at(fleet.network, vehicle, stop) {
      is_here(listed, fleet.network, stop) and listed.may_turn is none
    } else {
      is_fair(listed.may_turn, fleet, vehicle, stop, now)
    }
  }

  network = fleet.network
  if not reports.is_fresh(vehicle.last.time, now) { return none }
  has_pulled_up = stages.has_pulled_up(network, vehicle, stop)
  if not has_pulled_up and not is_bound_for(network, vehicle, stop) { return none }
  status: Status = match vehicle.activity {
    :moving => :coming(countdown(time_to(fleet, vehicle, stop, now), now - vehicle.last.time))
    :loading(at) => :loading(Place { at: network.stops[at].name })
    :near(at) => :near(Place { at: network.stops[at].name })
    :waiting(at) => :waiting(Place { at: network.stops[at].name })
    :held_up => :held_up
    :parked => return none
  }

  routes = services(network, vehicle)
  metres = if has_pulled_up { 0 } else { metres_to(network, vehicle, stop) }
  may_turn = if has_pulled_up { none } else { warning(fleet, vehicle, stop, now) }
  Arrival { plate, routes, metres, status: Flat(status), may_turn }
}

fn services(network: Network, vehicle: Vehicle) -> List<Service> {
  proved require vehicle.belongs_to(network)
  claim result.is_empty() == vehicle.matches.is_empty()
  claim every service in result { is_matched_to(service, vehicle, network) }

  var routes = List<Service>()
  for found in vehicle.matches {
    route = network.routes[found.route]
    routes.push_unique(Service { name: route.name, to: route.destination.name })
  }

  routes
}

// The distance to the stop, by the shortest of the minibus's routes.
fn metres_to(network: Network, vehicle: Vehicle, stop: Size) -> Int {
  proved require every found in vehicle.matches { has_ahead(network, vehicle, found, stop) }

  var metres = Int.max_value()
  for found in vehicle.matches {
    metres = min(metres, call_at(network, vehicle, found, stop) - found.progress)
  }

  metres
}

// Of its routes' warnings, this is the one with the most turns, or of those, the first route's.
fn warning(fleet: Fleet, vehicle: Vehicle, stop: Size, now: Moment) -> Warning? {
  proved require every found in vehicle.matches { has_ahead(fleet.network, vehicle, found, stop) }
  claim is_fair(result, fleet, vehicle, stop, now)

  var best: Warning? = none, best_route = 0
  for found in vehicle.matches {
    Tally { turned, of, earliest } = tally(fleet, vehicle, found, stop, now) else continue
    if best is some(rival)
        and (turned < rival.turned or (turned == rival.turned and found.route >= best_route)) {
      continue
    }

    best = Warning { after: fleet.network.last_reached(found.route, earliest), turned, of }
    best_route = found.route
  }

  best
}

fn tally(fleet: Fleet, vehicle: Vehicle, found: Match, stop: Size, now: Moment) -> Tally? {
  proved require has_ahead(fleet.network, vehicle, found, stop)
  claim (result is not none) == (turns_ahead(fleet, vehicle, found, stop, now) >= 2)
  claim if result is some(counted) {
    counted.turned == turns_ahead(fleet, vehicle, found, stop, now)
      and counted.of
        == counted.turned
          + remembered(fleet, vehicle, found, stop).count(entry => entry.reassures(now))
  }

  call = call_at(fleet.network, vehicle, found, stop)
  fleet.history.warning(found.route, call, vehicle.reached(found), now)
}

// A minibus that could be serving several routes is promised only to the stops on all of them.
fn is_bound_for(network: Network, vehicle: Vehicle, stop: Size) -> Bool {
  proved require vehicle.belongs_to(network)

  not vehicle.matches.is_empty() and vehicle.matches.all(found => {
    // The first test is only for speed. Most routes don't call at the stop at all.
    route = network.routes[found.route]
    route.calls.any(call => call.stop == stop)
      and route.next_call(stop, vehicle.reached(found)) is not none
  })
}

fn call_at(network: Network, vehicle: Vehicle, found: Match, stop: Size) -> Metres {
  proved require has_ahead(network, vehicle, found, stop)

  network.routes[found.route].next_call(stop, vehicle.reached(found))
    else panic("the minibus is bound for this stop")
}

// The time from the minibus's last fix to the stop, whichever of its routes it's serving.
fn time_to(fleet: Fleet, vehicle: Vehicle, stop: Size, now: Moment) -> Span {
  proved require every found in vehicle.matches { has_ahead(fleet.network, vehicle, found, stop) }

  var span = Span { shortest: forever, longest: 0s }
  for found in vehicle.matches {
    route = fleet.network.routes[found.route]
    to = call_at(fleet.network, vehicle, found, stop)
    span = span.covering(fleet.times.estimate(route, found.route, found.progress, to, now))
  }

  span
}

// However short the distance that's left, the minibus may halt on the way to pick someone up.
const halt_allowance = 45s

// Since its last fix the minibus may have driven on or stood still, so the fix's age brings only
// the early end forward. Both ends are rounded outward.
fn countdown(span: Span, age: Duration) -> Countdown {
  earliest = max(span.shortest - max(age, 0s), 0s)
  latest = span.longest + halt_allowance
  Countdown { min_minutes: earliest.seconds() / 60, max_minutes: latest.ms().ceil_div(60_000) }
}
