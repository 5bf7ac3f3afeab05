// Remembers which way a minibus came into a dead end. Both directions of a route use one alike, so
// nothing that the minibus does in there can tell them apart.
import ./geometry { Metres, Point, Road }
import ./network { Network, Places }
import ./runs { Runs }

// Where a minibus is on a route's road. All but the first are on a stretch that it uses twice.
type Way =
  | outside(Metres)
  | with_route     // It came in as the route does.
  | against_route  // It came in by the route's way out, or by the other direction's own road.
  | unknown

fn Way.is_settled(self) -> Bool { self is :with_route | :against_route }

pub type DeadEnds {
  by_route: Map<Size, Way> = Map(),
  before: Map<Size, Way> = Map(),  // The last position may be wild, so the one before it is kept.
}

pub fn DeadEnds.new() -> DeadEnds { DeadEnds {} }

// Takes in the next position, and the runs after it.
pub fn DeadEnds.observe(edit self, network: Network, point: Point, places: Places, followed: Runs) {
  proved require network.has_places(point, places)

  // A minibus that pulls off the road, as into a forecourt, hasn't come in again.
  if places.is_empty() { return }

  // The far end may be a loop, which both directions go round once. It looks like being outside,
  // except that the minibus is driving both the route that it came in with and one that it didn't.
  is_on_loop = @drives_one(:with_route, followed) and @drives_one(:against_route, followed)
  var next = Map<Size, Way>()
  for index, along in places {
    route = network.routes[index]
    next[index] = if is_on_loop and @by_route.get(index) is some(way) and way.is_settled() {
      way
    } else if along is [metres] and not route.road.may_be_dead_end_at(metres) {
      :outside(metres)
    } else if route.is_in_own_loading_area(point) {
      :unknown  // A trip begins here, so how the minibus came in says nothing about the next.
    } else {
      @settled_way(index) else @way_in(network, index, point, along, followed)
    }
  }

  @before = replace(edit @by_route, next)
}

// Inside, a minibus keeps the way that it came in, even across one position that's somewhere else.
fn DeadEnds.settled_way(self, route: Size) -> Way? {
  if @by_route.get(route) is some(way) and way.is_settled() { return way }
  if @before.get(route) is some(way) and way.is_settled() { way } else { none }
}

// Works out how a minibus has come to a stretch that a route uses twice, from where it was before.
fn DeadEnds.way_in(
  self,
  network: Network,
  index: Size,
  point: Point,
  along: [Metres],
  followed: Runs,
) -> Way {
  proved require index < network.routes.size and along.size > 0

  route = network.routes[index]
  match @by_route.get(index) {
    // It came as the route does if it was short of the first pass, or is driving the route forward.
    some(:outside(from)) => if from < along[0] or followed.has_set_off(index) {
      :with_route
    } else {
      :against_route
    }

    // It was already inside, and nothing in there tells the directions apart.
    some(_) => :unknown

    // It wasn't on this route's road, but on that of the other direction.
    none if @was_on_route_named(network, route.name) => :against_route
    none => first_way(route.road, point, along)
  }
}

// The way of a minibus that's first seen here. By the mouth of a dead end, the road is near on both
// passes though it isn't in there yet, so the pass that it's plainly nearer to shows its side.
fn first_way(road: Road, point: Point, along: [Metres]) -> Way {
  [way_in, .., way_out] = along else return :unknown
  if road.is_nearer_at(way_in, way_out, point) { return :with_route }
  if road.is_nearer_at(way_out, way_in, point) { :against_route } else { :unknown }
}

// Whether it has set off along any route that it came into in this way.
fn DeadEnds.drives_one(self, way: Way, followed: Runs) -> Bool {
  @by_route.any((route, own) => own == way and followed.has_set_off(route))
}

fn DeadEnds.was_on_route_named(self, network: Network, name: Str) -> Bool {
  @by_route.any((route, _) => network.routes.get(route)?.name == name)
}

// Returns the routes that the minibus came in against, if it came in with one that it may serve.
pub fn DeadEnds.ruled_out(self, network: Network, name: Str?) -> List<Size> {
  has_way_in = @by_route.any((route, way) => {
    way == :with_route and network.routes.get(route)?.goes_by(name) == true
  })

  if not has_way_in { return [] }
  @by_route.filter_map((route, way) => if way == :against_route { route } else { none })
}
