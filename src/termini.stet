// Decides when a minibus has left a terminus.
import ./geometry { Point }
import ./network { Network, Route }
import ./witnesses { Witness }

// It lasts from a position in a loading area until the minibus has left, even if it never stands.
pub data TerminusVisit {
  stop: Size,
  was_inside: Bool = true,        // whether it has been seen in that stop's loading area
  seen_here: List<Witness> = [],  // when each feed last had it by the terminus, while that stands
  seen_away: List<Size> = [],     // the feeds that have put it further out since any had it there
}

pub spec fn is_in(current: TerminusVisit?, network: Network) -> Bool {
  if current is some(visit) { visit.stop < network.stops.size }
}

// Crews circle and creep forward to find passengers, so a minibus hasn't left until it's this far
// beyond the loading area.
const clearance_metres = 100

// Whether a point is in a loading area, or at most 100 m outside one.
pub spec fn is_creeping(network: Network, point: Point) -> Bool {
  any route in network.routes {
    east = point.east - route.terminus.point.east
    north = point.north - route.terminus.point.north
    reach = route.terminus.terminus_metres + 100
    east * east + north * north <= reach * reach
  }
}

// Whether a point is in any route's loading area, or within the clearance around it.
pub fn is_near_any_loading_area(network: Network, point: Point) -> Bool {
  claim result == is_creeping(network, point)

  network.routes.any(route => is_near_own_loading_area(route, point))
}

// The same, for just the loading area that this route begins in.
pub fn is_near_own_loading_area(route: Route, point: Point) -> Bool {
  point.is_within(route.terminus.terminus_metres + clearance_metres, route.terminus.point)
}

// Whether a visit goes on after a position, if it has to be.
pub spec fn follows(
  current: TerminusVisit?,
  earlier: TerminusVisit?,
  network: Network,
  point: Point,
  by: Witness,
) -> Bool {
  if network.is_in_any_loading_area(point)
      or (earlier is not none and is_creeping(network, point)) {
    current is some(visit) and visit.seen_away.is_empty() and visit.seen_here.has(by)
  } else if earlier is some(before) and not before.seen_away.has(by.feed) {
    current is some(visit) and visit.seen_away == before.seen_away + [by.feed]
  } else {
    true
  }
}

// Whether a visit still has all that other feeds saw in the 90 s before this witness.
pub spec fn remembers(current: TerminusVisit?, earlier: TerminusVisit?, by: Witness) -> Bool {
  before = earlier else return true
  every seen in before.seen_here {
    if seen.feed != by.feed and by.time - seen.time <= 90s {
      current is some(visit) and visit.seen_here.has(seen)
    }
  }
}

pub fn next(
  current: TerminusVisit?,
  network: Network,
  point: Point,
  witness: Witness,
) -> TerminusVisit? {
  claim if is_in(current, network) { is_in(result, network) }
  claim follows(result, current, network, point, witness)
  claim remembers(result, current, witness)

  inside = network.terminus_at(point)
  var visit = current else TerminusVisit { stop: try inside }

  // A feed that lags still shows the minibus on its way in, so each has to see it leave for itself.
  others = visit.seen_here.filter(seen => seen.overrules(witness))
  if inside is some(stop) { return TerminusVisit { stop, seen_here: others + [witness] } }
  if is_near_any_loading_area(network, point) {
    if not visit.seen_here.any(seen => seen.stands_at(witness.time)) {
      visit.move_to(network, point)
    }

    return TerminusVisit { ..visit, seen_here: others + [witness], seen_away: [] }
  }

  // That takes two positions, since one may be a GPS error, which other feeds may pass on too.
  if not visit.seen_away.has(witness.feed) {
    visit.seen_away.push(witness.feed)
    return visit
  }

  if others.is_empty() { none } else { TerminusVisit { ..visit, seen_here: others } }
}

// A minibus that hasn't been seen at its terminus lately may have driven to another.
fn TerminusVisit.move_to(edit self, network: Network, point: Point) {
  if network.routes.any(
    route => route.calls[0].stop == @stop and is_near_own_loading_area(route, point)
  ) {
    return
  }

  other = network.routes.first_where(route => is_near_own_loading_area(route, point)) else return
  @stop = other.calls[0].stop
  @was_inside = false
}
