// What a vehicle's claims say about its matches, in terms of positions alone.
part of vehicles

pub proof fn matches_are_placed(vehicle: Vehicle, network: Network) {
  require vehicle.is_placed(network)
  claim every found in vehicle.matches {
    network.routes.get(found.route) is some(route)
      and (route.is_in_own_loading_area(vehicle.last.point)
        or any metres in route.road.places(vehicle.last.point) { metres <= found.progress })
  }
}

pub proof fn matches_drove_on(earlier: Vehicle, vehicle: Vehicle, network: Network) {
  require earlier.is_placed(network),
    vehicle.is_placed(network),
    vehicle.drives_on(earlier, network)
  require vehicle.last.feed == earlier.last.feed, vehicle.activity is not :loading(_)
  claim every found in vehicle.matches {
    network.routes.get(found.route) is some(route)
      and any before in route.road.places(earlier.last.point) {
        any after in route.road.places(vehicle.last.point) {
          after > before - 75 and max(before, after) <= found.progress
        }
      }
  }
}

// Whether a feed is remembered to have put the minibus at least this far along a route.
pub spec fn Vehicle.remembers(self, route: Size, metres: Int, feed: Size) -> Bool {
  @runs.remembers(route, metres, feed)
}

pub proof fn remembers_its_place(vehicle: Vehicle, network: Network, route: Size, metres: Int) {
  require vehicle.is_placed(network), route < network.routes.size
  require every place in network.routes[route].road.places(vehicle.last.point) { place >= metres }
  claim vehicle.remembers(route, metres, vehicle.last.feed)
}

// While a minibus stays matched to a route, no place that it has reached is forgotten.
pub proof fn still_remembers(
  earlier: Vehicle,
  vehicle: Vehicle,
  network: Network,
  route: Size,
  metres: Int,
  feed: Size,
) {
  require earlier.remembers(route, metres, feed)
  require vehicle.is_placed(network), vehicle.drives_on(earlier, network)
  require vehicle.activity is not :loading(_), any found in vehicle.matches { found.route == route }
  require route < network.routes.size
  require network.routes[route].road.places(vehicle.last.point).size <= 1
  claim vehicle.remembers(route, metres, feed)
  claim if vehicle.last.feed == feed {
    any place in network.routes[route].road.places(vehicle.last.point) { place > metres - 75 }
  }
}
