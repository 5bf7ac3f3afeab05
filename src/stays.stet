// Decides when a minibus has left a terminus.
import ./geometry { Point }
import ./network { Network }
import ./witnesses { Witness }

// A visit to a terminus.
pub data Stay {
  stop: Size,
  seen_inside: Witness?,      // the last feed to put it in the loading area, while that stands
  has_strayed: Bool = false,  // whether the last fix was outside the loading area
}

pub spec fn is_in(stay: Stay?, network: Network) -> Bool {
  if stay is some(visit) { visit.stop < network.stops.size }
}

// Crews circle and creep forward to find passengers, so a minibus hasn't left until it's this far
// beyond the loading area.
const clearance_metres = 100

// Whether a point is in a loading area, or at most 100 m outside one.
pub spec fn is_creeping(network: Network, point: Point) -> Bool {
  any route in network.routes {
    east = point.east - route.terminus.point.east
    north = point.north - route.terminus.point.north
    reach = route.terminus.terminus_metres + 100
    east * east + north * north <= reach * reach
  }
}

pub fn is_by_terminus(network: Network, point: Point) -> Bool {
  claim result == is_creeping(network, point)

  network.routes.any(route => {
    point.is_within(route.terminus.terminus_metres + clearance_metres, route.terminus.point)
  })
}

// Whether a minibus with this stay is sure to have one after a fix at this point.
pub spec fn is_kept(stay: Stay?, network: Network, point: Point) -> Bool {
  network.is_in_loading_area(point)
    or (stay is some(visit) and (is_creeping(network, point) or not visit.has_strayed))
}

// It takes two fixes in a row to end a stay, since one may be a GPS error.
pub fn next(stay: Stay?, network: Network, point: Point, witness: Witness) -> Stay? {
  claim if is_in(stay, network) { is_in(result, network) }
  claim if is_kept(stay, network, point) { result is not none }
  claim if network.is_in_loading_area(point) { result is some(visit) and not visit.has_strayed }

  if network.terminus_at(point) is some(stop) { return Stay { stop, seen_inside: witness } }
  Stay { stop, seen_inside, has_strayed } = try stay

  // A feed that lags still shows the minibus on its way in.
  is_overruled = seen_inside is some(inside) and inside.overrules(witness)
  if has_strayed and not is_overruled and not is_by_terminus(network, point) { return none }
  Stay { stop, seen_inside: if is_overruled { seen_inside } else { none }, has_strayed: true }
}
