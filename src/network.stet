// The stops and routes, as the operator describes them and as they lie on the map.
import json { Json }
import ./geometry { Latitude, Longitude, Metres, Plane, Point, Road }

// A display sends its stop's id as a line of text.
pub type StopId = Text where is_stop_id(it), "must be letters, digits, - and _"

fn is_stop_id(id: Str) -> Bool {
  not id.is_empty() and id.bytes.all(c => c.is_letter() or c.is_digit() or c is '-' | '_')
}

pub type Name = Text where not it.is_blank(), "can't be blank"
pub type Radius = Int where 1 <= it <= 10_000

pub data StopPlan is Json {
  id: StopId,
  name: Name,
  lat: Latitude,
  lon: Longitude,
  // If a route begins here, this is how far its loading area reaches.
  terminus_metres: Radius = 120,
}

pub type Waypoint = stop(StopId) | bend(Latitude, Longitude)

// One direction of a route. The way back is another plan, usually of the same name.
pub data RoutePlan is Json { name: Name, path: List<Waypoint> }

pub type BadNetwork =
  | no_stops
  | repeated_stop(id: Text)
  | unknown_stop(route: Text, id: Text)
  | bad_ends(route: Text)
  | stops_coincide(route: Text, id: Text)
  | too_long(route: Text)

pub BadNetwork is Shown {
  fn text(self) -> LogLine {
    match self {
      :no_stops => "there are no stops"
      :repeated_stop(id) => "two stops have the id {id}"
      :unknown_stop(route, id) => "route {route} calls at {id}, which isn't a stop"
      :bad_ends(route) => "route {route} has to begin and end with a stop"
      :stops_coincide(route, id) => "route {route} reaches {id} at the same place as the last stop"
      :too_long(route) => "route {route} is longer than the equator"
    }
  }
}

pub data Stop { id: Text, name: Text, point: Point, terminus_metres: Radius }

pub spec fn Stop.has_in_area(self, point: Point) -> Bool {
  east = point.east - @point.east
  north = point.north - @point.north
  east * east + north * north <= @terminus_metres * @terminus_metres
}

// A route calls at the network's stop of this index, `at` metres from its terminus.
pub data Call { stop: Size, at: Metres }

fn are_in_order(calls: [Call]) -> Bool {
  every leg in 1..calls.size { calls[leg - 1].at < calls[leg].at }
}

// Leg n of a route runs from call n to call n + 1.
pub data Route { name: Text, terminus: Stop, destination: Stop, road: Road, calls: List<Call> }
  where calls.size > 0 and are_in_order(calls)

// Whether a minibus may be serving it, given the name that the feeds give, if any.
pub fn Route.goes_by(self, name: Str?) -> Bool { name is none or name == @name }

// Whether a point is in the loading area that this route begins in.
pub fn Route.is_in_own_loading_area(self, point: Point) -> Bool {
  point.is_within(@terminus.terminus_metres, @terminus.point)
}

pub fn Route.is_at_destination(self, point: Point) -> Bool {
  point.is_within(@destination.terminus_metres, @destination.point)
}

// Returns how far along the route its next call at a stop is, for a minibus that has come
// `progress` metres. It's none if the minibus has passed the stop, or the route doesn't go there.
pub fn Route.next_call(self, stop: Size, progress: Metres) -> Metres? {
  @calls.first_where(call => call.stop == stop and call.at >= progress)?.at
}

// A minibus often pulls up short of a stop, and a trip may begin or end a little outside a loading
// area.
const reach_metres = 120
const end_margin_metres = 100

// Whether a minibus that has come `progress` metres has reached one of the route's calls.
pub fn Route.is_reached(self, call: Call, progress: Metres) -> Bool {
  is_last = call.at == @road.length
  within = if is_last { @destination.terminus_metres + end_margin_metres } else { reach_metres }
  progress >= call.at - within
}

pub fn Route.is_by_an_end(self, progress: Metres) -> Bool {
  progress <= @terminus.terminus_metres + end_margin_metres
    or progress >= @road.length - (@destination.terminus_metres + end_margin_metres)
}

// The map is cut into strips from north to south, for ruling out most stops quickly.
const strip_metres = 100

fn strip_at(east: Int) -> Int { east.floor_div(strip_metres) }

// Other modules refer to a stop or a route by its index here.
pub type Network {
  pub readonly plane: Plane,
  pub readonly stops: List<Stop> = [],
  pub readonly routes: List<Route> = [],
  stops_by_id: Map<Text, Size> = Map(),
  stops_by_strip: Map<Int, List<Size>> = Map(),
}
  claim every _, strip in @stops_by_strip {
    every stop in strip { stop < @stops.size }
  }

  claim every id, stop in @stops_by_id { stop < @stops.size and @stops[stop].id == id }
  claim every route in @routes {
    every call in route.calls { call.stop < @stops.size }
  }

pub fn Network.new(stops: [StopPlan], routes: [RoutePlan]) -> Network {
  centre = stops.first() else fail BadNetwork.no_stops
  var network = Network { plane: Plane { lat: centre.lat, lon: centre.lon } }
  for stop in stops { network.add_stop(stop) }
  for route in routes {
    network.add_route(route) catch geometry.TooLong {} { fail BadNetwork.too_long(route.name) }
  }

  network
}

fn Network.add_stop(edit self, plan: StopPlan) {
  if @stops_by_id.has(plan.id) { fail BadNetwork.repeated_stop(plan.id) }
  point = @plane.point(plan.lat, plan.lon)
  @stops_by_id[plan.id] = @stops.size
  @stops_by_strip.get_or_insert(strip_at(point.east), []).push(@stops.size)
  @stops.push(Stop { id: plan.id, name: plan.name, point, terminus_metres: plan.terminus_metres })
}

fn Network.add_route(edit self, plan: RoutePlan) {
  [:stop(first), .., :stop(last)] = plan.path else fail BadNetwork.bad_ends(plan.name)
  terminus = @stops[@stop_on(plan, first)]
  var road = Road.new(terminus.point), calls = List<Call>()
  for waypoint in plan.path {
    invariant if calls.last() is some(call) { call.at <= road.length }

    match waypoint {
      :bend(lat, lon) => road.extend_to(@plane.point(lat, lon))
      :stop(id) => {
        stop = @stop_on(plan, id)
        road.extend_to(@stops[stop].point)
        if calls.last()?.at == road.length { fail BadNetwork.stops_coincide(plan.name, id) }
        calls.push(Call { stop, at: road.length })
      }
    }
  }

  destination = @stops[@stop_on(plan, last)]
  @routes.push(Route { name: plan.name, terminus, destination, road, calls })
}

fn Network.stop_on(self, plan: RoutePlan, id: Str) -> Size {
  claim if succeeds { result < @stops.size }

  @find_stop(id) else fail BadNetwork.unknown_stop(plan.name, id)
}

pub fn Network.find_stop(self, id: Str) -> Size? {
  claim if result is some(stop) { stop < @stops.size and @stops[stop].id == id }

  @stops_by_id.get(id)
}

// Returns the name of the last stop that a minibus has reached, or else of its terminus.
pub fn Network.last_reached(self, index: Size, progress: Metres) -> Str {
  require index < @routes.size

  route = @routes[index]
  call = route.calls.last_where(call => route.is_reached(call, progress)) else route.calls[0]
  @stops[call.stop].name
}

// A point's places along each route whose road it's on.
pub type Places = Map<Size, List<Metres>>

pub spec fn Network.has_places(self, point: Point, places: Places) -> Bool {
  (every index, along in places {
    along.size > 0 and @routes.get(index) is some(route) and along == route.road.places(point)
  }) and every index, route in @routes { places.has(index) or route.road.places(point).is_empty() }
}

pub fn Network.places(self, point: Point) -> Places {
  claim @has_places(point, result)

  var places = Places()
  for index, route in @routes {
    along = route.road.places(point)
    if not along.is_empty() { places[index] = along }
  }

  places
}

// Returns the nearest stop that's within so many metres of a point.
pub fn Network.stop_near(self, point: Point, metres: Metres) -> Size? {
  @nearest_stop(point, @stops_near(point, metres))
}

// Returns the nearest of these stops to a point, or on a tie, the first in the network.
pub fn Network.nearest_stop(self, point: Point, among: [Size]) -> Size? {
  proved require every stop in among { stop < @stops.size }

  among.min_by(stop => (point.metres_to(@stops[stop].point), stop))
}

pub fn Network.stops_near(self, point: Point, metres: Metres) -> List<Size> {
  claim every stop in result { stop < @stops.size }

  var near = List<Size>()
  for strip in strip_at(point.east - metres)..=strip_at(point.east + metres) {
    for stop in @stops_by_strip.get(strip) else [] {
      if point.is_within(metres, @stops[stop].point) { near.push(stop) }
    }
  }

  near
}

pub spec fn Network.is_in_any_loading_area(self, point: Point) -> Bool {
  any route in @routes {
    east = point.east - route.terminus.point.east
    north = point.north - route.terminus.point.north
    east * east + north * north <= route.terminus.terminus_metres * route.terminus.terminus_metres
  }
}

// Returns the stop whose loading area a point is in, or the nearest if there are several.
pub fn Network.terminus_at(self, point: Point) -> Size? {
  claim (result is not none) == @is_in_any_loading_area(point)
  claim if result is some(stop) { stop < @stops.size }

  var nearest: Size? = none
  for route in @routes {
    if not route.is_in_own_loading_area(point) { continue }
    if nearest is some(other)
        and point.metres_to(@stops[other].point) <= point.metres_to(route.terminus.point) {
      continue
    }

    nearest = route.calls[0].stop
  }

  nearest
}
