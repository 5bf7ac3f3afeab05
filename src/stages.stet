// Tells a minibus that has pulled up beyond a stop's point from one that has passed the stop. A
// stage is a stretch of kerb, and crews pull up wherever there's room.
part proofs/stages

import ./geometry { Metres }
import ./halts { halt_metres, stop_metres }
import ./matching { Match }
import ./network { Call, Network, Route }
import ./tracks { turn_metres }
import ./vehicles { Vehicle }

// `waiting` can rest on one feed's word, while another has the minibus well down the road. It has
// passed the stop if any feed has it further on than a minibus that's standing there could be.
const stage_metres = stop_metres + halt_metres

// One that has overshot can back up, but from this far on that would be a turn.
const overshoot_metres = stop_metres + turn_metres

// Whether a minibus that's waiting at a stop has yet to leave one of a route's calls there.
spec fn is_open(call: Call, vehicle: Vehicle, found: Match, stop: Size) -> Bool {
  is_seen_here = call.at - 100 <= vehicle.sightings.furthest(found.route) <= call.at + 100
  call.stop == stop and vehicle.reached(found) <= call.at + if is_seen_here { 134 } else { 100 }
}

// Whether it's the nearest of those calls, or on a tie, the first.
spec fn is_nearest(call: Call, route: Route, vehicle: Vehicle, found: Match, stop: Size) -> Bool {
  metres = (call.at - vehicle.reached(found)).abs()
  is_open(call, vehicle, found, stop) and every other in route.calls {
    if is_open(other, vehicle, found, stop) {
      other_metres = (other.at - vehicle.reached(found)).abs()
      if other.at < call.at { metres < other_metres } else { metres <= other_metres }
    }
  }
}

spec fn takes_passengers(network: Network, vehicle: Vehicle, found: Match, stop: Size) -> Bool {
  network.routes.get(found.route) is some(route) and any call in route.calls {
    is_nearest(call, route, vehicle, found, stop) and call.at != route.road.length
  }
}

spec fn is_at_point(network: Network, vehicle: Vehicle, found: Match, stop: Size) -> Bool {
  network.routes.get(found.route) is some(route) and any call in route.calls {
    is_nearest(call, route, vehicle, found, stop) and call.at <= vehicle.reached(found)
  }
}

// The minibus is waiting at the stop, takes passengers there on every route that it may be serving,
// and has come as far as the point on one of them.
pub spec fn stands_at(network: Network, vehicle: Vehicle, stop: Size) -> Bool {
  opaque
  vehicle.activity == :waiting(stop)
    and (every found in vehicle.matches { takes_passengers(network, vehicle, found, stop) })
    and any found in vehicle.matches { is_at_point(network, vehicle, found, stop) }
}

// Whether the minibus is taking passengers at a stop, at its point or a little beyond.
pub fn has_pulled_up(network: Network, vehicle: Vehicle, stop: Size) -> Bool {
  proved require vehicle.belongs_to(network)
  claim result == stands_at(network, vehicle, stop)

  if vehicle.activity != :waiting(stop) { return false }
  var has_reached_point = false
  for at, found in vehicle.matches {
    invariant every done in vehicle.matches[..at] { takes_passengers(network, vehicle, done, stop) }

    route = network.routes[found.route]
    call = nearest_call(route, vehicle, found, stop) else return false
    if call == route.road.length { return false }  // Nobody boards at the last stop.
    if call <= vehicle.reached(found) { has_reached_point = true }
  }

  has_reached_point
}

// Returns how far along the route its nearest call at a stop is, of those that it hasn't left.
fn nearest_call(route: Route, vehicle: Vehicle, found: Match, stop: Size) -> Metres? {
  claim every call in route.calls {
    is_nearest(call, route, vehicle, found, stop) == (call.stop == stop and result == call.at)
  }

  claim (result is not none) == any call in route.calls { is_open(call, vehicle, found, stop) }
  claim if result is some(at) {
    any call in route.calls { call.stop == stop and call.at == at }
  }

  reached = vehicle.reached(found)
  sighted = vehicle.sightings.furthest(found.route)
  open = route.calls.filter(call => call.stop == stop and not has_left(call.at, reached, sighted))
  open.min_by(call => ((call.at - reached).abs(), call.at))?.at
}

// The minibus has come as far as `reached`, and the feeds' latest positions go as far as `sighted`.
fn has_left(call: Metres, reached: Metres, sighted: Metres) -> Bool {
  has_backed_up = reached - call < overshoot_metres and (sighted - call).abs() <= stage_metres
  reached - call > stage_metres and not has_backed_up
}
