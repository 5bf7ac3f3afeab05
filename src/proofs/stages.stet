// What standing at a stop implies, and what's enough for it, without naming the nearest call.
part of stages

pub proof fn stands_near(network: Network, vehicle: Vehicle, stop: Size) {
  claim if stands_at(network, vehicle, stop) {
    every found in vehicle.matches {
      network.routes.get(found.route) is some(route) and any call in route.calls {
        call.stop == stop
          and vehicle.sightings.furthest(found.route) <= call.at + 100
          and found.progress < call.at + 135
      }
    }
  }
}

pub proof fn signs_play_no_part(network: Network, vehicle: Vehicle, earlier: Vehicle, stop: Size) {
  require vehicle.differs_only_in_signs(earlier)
  claim stands_at(network, vehicle, stop) == stands_at(network, earlier, stop)
}

// Whether on each of its routes, it has come at most 100 m beyond a call at the stop, and the route
// doesn't end there.
pub spec fn can_be_boarded(network: Network, vehicle: Vehicle, stop: Size) -> Bool {
  every found in vehicle.matches {
    network.routes.get(found.route) is some(route)
      and (any call in route.calls {
        call.stop == stop and vehicle.reached(found) <= call.at + 100
      })
      and every call in route.calls { call.stop != stop or call.at != route.road.length }
  }
}

pub proof fn stands_or_is_short(network: Network, vehicle: Vehicle, stop: Size) {
  require vehicle.activity == :waiting(stop), can_be_boarded(network, vehicle, stop)
  claim stands_at(network, vehicle, stop) or every found in vehicle.matches {
    any call in network.routes[found.route].calls {
      call.stop == stop and call.at >= vehicle.reached(found)
    }
  }

  prove every found in vehicle.matches { takes_passengers(network, vehicle, found, stop) } by {
    prove nearest_call(network.routes[found.route], vehicle, found, stop) is not none
  }
}
