// The terms in which claims speak of a vehicle. None of this is ever run.
part of vehicles

// Whether all the stops and routes that it names are in this network.
pub spec fn Vehicle.belongs_to(self, network: Network) -> Bool {
  (every found in @matches { found.route < network.routes.size })
    and termini.is_in(@visit, network)
    and @short_turns.are_in(network)
    and if @activity is :loading(stop) | :near(stop) | :waiting(stop) { stop < network.stops.size }
}

// Whether its last fix has left it at a terminus, if it should have, given its visit before that.
pub spec fn Vehicle.keeps_visit(self, earlier: TerminusVisit?, network: Network) -> Bool {
  witness = Witness { feed: @last.feed, time: @last.time }
  termini.follows(@visit, earlier, network, @last.point, witness)
    and termini.remembers(@visit, earlier, witness)
    and if @visit is not none { @activity is not :moving }
}

pub spec fn Vehicle.keeps_sightings(self, earlier: Sightings?, network: Network) -> Bool {
  @sightings.follow(earlier, network, @last.point, Witness { feed: @last.feed, time: @last.time })
}

// Whether its runs and its matches agree with its last position, and rest on no quiet feed's place.
pub spec fn Vehicle.is_placed(self, network: Network) -> Bool {
  @runs.are_placed(network, @last.point, Witness { feed: @last.feed, time: @last.time })
    and @sightings.are_current_at(@last.time)
    and every found in @matches {
      if @activity is :loading(_) {
        found.fits_loading_at(@last.point, network, @runs)
      } else {
        @runs.is_under_way_at(found.route, found.progress)
      }
    }
}

// Whether it's under way only where its last fix took it on, without a turn, from its earlier
// state. With no earlier state, it's under way nowhere.
pub spec fn Vehicle.drives_on(self, earlier: Vehicle?, network: Network) -> Bool {
  witness = Witness { feed: @last.feed, time: @last.time }
  @runs.drives_on(earlier?.runs, network, @last.point, witness)
}

// Whether a turn is already open on a route, or it has made the advances that a new one needs.
spec fn Vehicle.may_turn_on(self, route: Size) -> Bool {
  @short_turns.is_open_on(route) or @runs.is_established_on(route)
}

pub spec fn Vehicle.differs_only_in_signs(self, earlier: Vehicle) -> Bool {
  identical(self, Vehicle { ..earlier, signs: @signs })
}
