// Remembers which way a minibus came into a dead end. Both directions of a route use one alike, so
// nothing that the minibus does in there can tell them apart.
import ./geometry { Metres, Point, Road }
import ./network { Network, Places }
import ./runs { Runs }

// Where a minibus is on a route's road. All but the first are on a stretch that it uses twice.
type Way =
  | outside(Metres)
  | with_route     // It came in as the route does.
  | against_route  // It came in by the route's way out, or by the other direction's own road.
  | unknown

fn Way.is_settled(self) -> Bool { self is :with_route | :against_route }

pub type DeadEnds {
  by_route: Map<Size, Way> = Map(),
  before: Map<Size, Way> = Map(),  // The last position may be wild, so the one before it is kept.
}

pub fn DeadEnds.new() -> DeadEnds { DeadEnds {} }

// Takes in the next position, and the runs after it.
pub fn DeadEnds.observe(edit self, network: Network, point: Point, places: Places, followed: Runs) {
  proved require network.has_places(point, places)

  // A minibus that pulls off the road, as into a forecourt, hasn't come in again.
  if places.is_empty() { return }

  // The far end may be a loop, which both directions go round once.
  is_on_loop = @drives_one(:with_route, followed) and @drives_one(:against_route, followed)
  var next = Map<Size, Way>()
  for index, along in places {
    route = network.routes[index]
    is_outside = along.size == 1 and not route.road.doubles_back_at(along[0])
    next[index] = match (@by_route.get(index), @before.get(index)) {
      (some(way), _) if way.is_settled() and is_on_loop => way
      _ if is_outside => :outside(along[0])
      _ if route.is_in_own_loading_area(point) => :unknown
      (some(way), _) if way.is_settled() => way
      (_, some(way)) if way.is_settled() => way
      (some(:outside(from)), _) => if from < along[0] or followed.has_set_off(index) {
        :with_route
      } else {
        :against_route
      }
      (none, _) if @has_named(network, route.name) => :against_route
      (none, _) => first_way(route.road, point, along)
      _ => :unknown
    }
  }

  @before = replace(edit @by_route, next)
}

// By the mouth of a dead end, the road is near on both passes, though a minibus isn't in it yet.
fn first_way(road: Road, point: Point, along: [Metres]) -> Way {
  [way_in, .., way_out] = along else return :unknown
  if road.is_nearer_at(way_in, way_out, point) { return :with_route }
  if road.is_nearer_at(way_out, way_in, point) { :against_route } else { :unknown }
}

fn DeadEnds.drives_one(self, way: Way, followed: Runs) -> Bool {
  @by_route.any((route, own) => own == way and followed.has_set_off(route))
}

fn DeadEnds.has_named(self, network: Network, name: Str) -> Bool {
  @by_route.any((route, _) => network.routes.get(route)?.name == name)
}

// Returns the routes that the minibus came in against, if it came in with one that it may serve.
pub fn DeadEnds.ruled_out(self, network: Network, name: Str?) -> List<Size> {
  has_way_in = @by_route.any((route, way) => {
    way == :with_route and network.routes.get(route)?.goes_by(name) == true
  })

  if not has_way_in { return [] }
  @by_route.filter_map((route, way) => if way == :against_route { route } else { none })
}
