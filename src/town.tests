// A small town on the equator, for the other tests. Stops are 1 km apart, and north is up.
//
//                                  school
//                                    |
//     town ---- market ---- fork ----+----- estate
//
// Route 46 runs from town to estate and back. Route 111 runs from town to school, turning off
// halfway between fork and estate.
import ./network { Network, RoutePlan, StopPlan }

pub fn degrees(metres: Int) -> F64 { F64(metres) / 111_195.0 }

pub fn stop(id: Str, name: Str, east: Int, north: Int = 0) -> StopPlan {
  StopPlan { id, name, lat: degrees(north), lon: degrees(east) }
}

pub fn route(name: Str, stops: [Str]) -> RoutePlan {
  RoutePlan { name, path: stops.map(id => :stop(id)) }
}

pub fn stops() -> List<StopPlan> {
  [
    stop("town", "Town", 0),
    stop("market", "Market", 1000),
    stop("fork", "Fork", 2000),
    stop("estate", "Estate", 3000),
    stop("school", "School", 2500, 500),
  ]
}

pub const outbound = 0
pub const inbound = 1
pub const to_school = 2

pub fn routes() -> List<RoutePlan> {
  var school = route("111", ["town", "market", "fork", "school"])
  school.path.insert(3, :bend(0.0, degrees(2500)))
  [
    route("46", ["town", "market", "fork", "estate"]),
    route("46", ["estate", "fork", "market", "town"]),
    school,
  ]
}

pub fn new() -> Network {
  Network.new(stops(), routes()) catch e { panic("{e}") }
}

// Route 9 runs out to fork, round a loop of 2 km by way of school, and home along the same road.
pub fn loop_route() -> RoutePlan {
  var plan = route("9", ["town", "market", "fork", "school", "fork", "market", "town"])
  plan.path.insert(4, :bend(degrees(500), degrees(2000)))
  plan.path.insert(3, :bend(0.0, degrees(2500)))
  plan
}

// A time, in seconds from the start of a test.
pub fn second(n: Int) -> Moment { Moment.from_seconds(1_800_000_000 + n) }
