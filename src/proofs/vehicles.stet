// What a vehicle's claims say about its matches, in terms of positions alone.
part of vehicles

pub proof fn matches_are_placed(vehicle: Vehicle, network: Network) {
  require vehicle.is_placed(network)
  claim every found in vehicle.matches {
    network.routes.get(found.route) is some(route)
      and (route.is_at_terminus(vehicle.last.point)
        or any metres in route.road.places(vehicle.last.point) { metres <= found.progress })
  }
}

pub proof fn matches_drove_on(earlier: Vehicle, vehicle: Vehicle, network: Network) {
  require earlier.is_placed(network),
    vehicle.is_placed(network),
    vehicle.drives_on(earlier, network)
  require vehicle.last.feed == earlier.last.feed, vehicle.activity is not :loading(_)
  claim every found in vehicle.matches {
    network.routes.get(found.route) is some(route)
      and any before in route.road.places(earlier.last.point) {
        any after in route.road.places(vehicle.last.point) {
          after > before - 75 and max(before, after) <= found.progress
        }
      }
  }
}
