import ./town

test "a route's calls are measured along its bends" {
  route = town.new().routes[town.to_school]
  expect route.calls.map(call => call.at) == [0, 1000, 2000, 3000]
  expect route.destination.name == "School"
}

test "a call is ahead until the minibus is beyond it" {
  network = town.new()
  route = network.routes[town.outbound]
  market = network.find_stop("market") else panic("the town has a market")
  school = network.find_stop("school") else panic("the town has a school")
  expect route.next_call(market, each(0, 1000)) == 1000
  expect route.next_call(market, 1001) is none
  expect route.next_call(school, 0) is none
}

test "a circular route calls at its terminus twice" {
  network = Network.new(town.stops(), [town.route("9", ["town", "market", "town"])])
  expect network.routes[0].next_call(0, 0) == 0 and network.routes[0].next_call(0, 1) == 2000
}

test "a terminus reaches 120 m by default" {
  route = town.new().routes[town.outbound]
  expect route.is_in_own_loading_area(Point { east: 0, north: -120 })
  expect not route.is_in_own_loading_area(Point { east: 121, north: 0 })
}

test "the nearest stop is found only if it's near" {
  expect town.new().stop_near(Point { east: 1060, north: 0 }, 60) == 1
  expect town.new().stop_near(Point { east: 1061, north: 0 }, 60) is none
}

test "mistakes in the plans are refused" {
  stops = town.stops()
  expect Network.new([], []) fails :no_stops
  expect Network.new(stops + [town.stop("fork", "Other", 5)], []) fails :repeated_stop("fork")
  expect Network.new(stops, [town.route("9", ["town", "moon"])]) fails :unknown_stop("9", "moon")
  expect Network.new(stops, [town.route("9", ["town"])]) fails :bad_ends("9")
  expect Network.new(stops, [town.route("9", ["town", "town"])]) fails :stops_coincide("9", "town")

  open_ended = RoutePlan { name: "9", path: [:stop("town"), :stop("fork"), :bend(0.0, 1.0)] }
  expect Network.new(stops, [open_ended]) fails :bad_ends("9")
}

test "a route that's longer than the equator is refused" {
  stops = town.stops() + [town.stop("far", "Far", 20_000_000)]
  expect Network.new(stops, [town.route("9", ["town", "far", "town"])]) succeeds
  expect Network.new(stops, [town.route("9", ["town", "far", "town", "far"])]) fails :too_long("9")
}

test "where loading areas overlap, the nearer terminus is meant" {
  stops = town.stops() + [town.stop("yard", "Yard", 100)]
  network = Network.new(stops, town.routes() + [town.route("9", ["yard", "fork"])])
  expect network.terminus_at(Point { east: 40, north: 0 }) == network.find_stop("town")
  expect network.terminus_at(Point { east: 60, north: 0 }) == network.find_stop("yard")
  expect network.terminus_at(Point { east: 1000, north: 0 }) is none
}

type Nearby = Int where -250 <= it <= 250

test "the stops near a point are all that a search of every stop finds" (
  places: List<(Nearby, Nearby)>,
  from: (Nearby, Nearby),
) {
  stops = List.filled_by(places.size, n => town.stop("{n}", "Stop", places[n].0, places[n].1))
  network = Network.new([town.stop("centre", "Centre", 0)] + stops, [])
  point = Point { east: from.0, north: from.1 }
  all = List.filled_by(network.stops.size, n => Size(n))
  expect network.stops_near(point, 60).sorted()
    == all.filter(stop => point.is_within(60, network.stops[stop].point))
}
