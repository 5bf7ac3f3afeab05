// Works out, from one minibus's positions, which routes it may be serving and what it's doing.
part proofs/vehicles

import ./dead_ends { DeadEnds }
import ./fixes { Fix }
import ./geometry { Metres, Point }
import ./halts { Halt, halt_metres }
import ./journeys { Journey, Outcome }
import ./matching { Match }
import ./network { Network, Places, Route }
import ./reversals { Reversals }
import ./runs { Move, Run, Runs }
import ./short_turns { ShortTurns }
import ./sightings { Sightings }
import ./signs { Signs }
import ./termini { TerminusVisit }
import ./travel_times { Lap }
import ./witnesses { Witness }

// The cases that hold a number name a stop.
pub type Activity =
  | moving
  | loading(Size)  // at the terminus of its route
  | near(Size)     // passing through a terminus, where it may yet stop to load
  | waiting(Size)  // standing at a stop along the way, for passengers
  | held_up        // standing between stops
  | parked

// Whether time that's spent like this is part of the time that the road takes.
table Activity.is_driving(self) -> Bool {
  :moving or :near(_) or :held_up       => true
  :loading(_) or :waiting(_) or :parked => false
}

const parked_after = 1h

// Positions can't tell a rest from a jam, so a longer halt between stops is taken for a rest.
const longest_jam = 15m

pub type Vehicle {
  pub readonly first_feed: Size,  // the feed that first reported it
  pub readonly last: Fix,
  // It's empty until the minibus is matched, and has several routes while they can't be told apart.
  pub readonly matches: List<Match> = [],
  pub readonly activity: Activity = :moving,
  halt: Halt = Halt.new(),
  pub readonly visit: TerminusVisit?,
  pub readonly sightings: Sightings,
  reversals: Reversals,
  signs: Signs,
  short_turns: ShortTurns = ShortTurns.new(),
  dead_ends: DeadEnds = DeadEnds.new(),
  runs: Runs = Runs.new(),
}

// Whether all the stops and routes that it names are in this network.
pub spec fn Vehicle.belongs_to(self, network: Network) -> Bool {
  (every found in @matches { found.route < network.routes.size })
    and termini.is_in(@visit, network)
    and @short_turns.are_in(network)
    and if @activity is :loading(stop) | :near(stop) | :waiting(stop) { stop < network.stops.size }
}

// Whether its last fix has left it at a terminus, if it should have, given its visit before that.
pub spec fn Vehicle.keeps_visit(self, earlier: TerminusVisit?, network: Network) -> Bool {
  witness = Witness { feed: @last.feed, time: @last.time }
  termini.follows(@visit, earlier, network, @last.point, witness)
    and termini.remembers(@visit, earlier, witness)
    and if @visit is not none { @activity is not :moving }
}

pub spec fn Vehicle.keeps_sightings(self, earlier: Sightings?, network: Network) -> Bool {
  @sightings.follow(earlier, network, @last.point, Witness { feed: @last.feed, time: @last.time })
}

// Whether its runs and its matches agree with its last position, and rest on no quiet feed's place.
pub spec fn Vehicle.is_placed(self, network: Network) -> Bool {
  @runs.are_placed(network, @last.point, Witness { feed: @last.feed, time: @last.time })
    and @sightings.are_current_at(@last.time)
    and every found in @matches {
      if @activity is :loading(_) {
        found.fits_loading_at(@last.point, network, @runs)
      } else {
        @runs.is_under_way_at(found.route, found.progress)
      }
    }
}

// Whether it's under way only where its last fix took it on, without a turn, from its earlier
// state. With no earlier state, it's under way nowhere.
pub spec fn Vehicle.drives_on(self, earlier: Vehicle?, network: Network) -> Bool {
  witness = Witness { feed: @last.feed, time: @last.time }
  @runs.drives_on(earlier?.runs, network, @last.point, witness)
}

// Whether it has a turn on a route, which is either still open or among these outcomes.
spec fn Vehicle.has_turn(self, route: Size, outcomes: [Outcome]) -> Bool {
  @short_turns.is_open_on(route)
    or any outcome in outcomes { outcome.route == route and outcome.turned_at is not none }
}

// Whether a turn is already open on a route, or it has made the advances that a new one needs.
spec fn Vehicle.may_turn_on(self, route: Size) -> Bool {
  @short_turns.is_open_on(route) or @runs.is_established_on(route)
}

// Whether it has no turn on any route whose last stop it's at.
spec fn Vehicle.spares_arrivals(self, outcomes: [Outcome], network: Network) -> Bool {
  every index, route in network.routes {
    if route.destination.has_in_area(@last.point) { not @has_turn(index, outcomes) }
  }
}

// A minibus that's matched afresh keeps its visit, sightings, reversals and signs, since a silence
// or a jump doesn't show it leaving a terminus, coming back or changing its route. Its halt can
// outlast a silence too, and so can the way that it came into a dead end.
pub fn Vehicle.new(network: Network, fix: Fix, earlier: read Vehicle? = none) -> Vehicle {
  claim result.last == fix and result.first_feed == (earlier?.first_feed else fix.feed)
  claim if termini.is_in(earlier?.visit, network) { result.belongs_to(network) }
  claim result.activity is :loading(_) | :parked or result.matches.is_empty()
  claim result.keeps_visit(earlier?.visit, network)
  claim result.keeps_sightings(earlier?.sightings, network)
  claim result.is_placed(network)
  claim result.drives_on(none, network)

  var vehicle = Vehicle {
    first_feed: earlier?.first_feed else fix.feed,
    last: fix,
    visit: earlier?.visit,
    sightings: earlier?.sightings else Sightings.new(),
    reversals: earlier?.reversals else Reversals.new(),
    signs: earlier?.signs else Signs.new(),
  }

  if earlier is some(known) {
    was_silent = known.last.is_long_before(fix)
    if was_silent { vehicle.halt = known.halt.after_silence(known.last, fix) }

    // If it has moved during a silence, it may have left a dead end and come in the other way.
    may_have_left = was_silent and not fix.point.is_within(halt_metres, known.last.point)
    if not may_have_left { vehicle.dead_ends = known.dead_ends }
  }

  _ = vehicle.observe(network, fix)
  vehicle
}

// The laps that a fix ends, and the outcomes that it settles.
pub data Findings { laps: List<Lap>, outcomes: List<Outcome> }

// Takes in the next fix, which mustn't be older than the last.
pub fn Vehicle.observe(edit self, network: Network, fix: Fix) -> Findings {
  proved require every found in @matches { found.route < network.routes.size }
  proved require @short_turns.are_in(network)
  claim @last == fix
  claim if (old self).belongs_to(network) { @belongs_to(network) }
  claim @keeps_visit(old @visit, network)
  claim @keeps_sightings(old @sightings, network)
  claim @is_placed(network)
  claim @drives_on(old self, network)
  claim @spares_arrivals(result.outcomes, network)
  claim every route: Size {
    if @has_turn(route, result.outcomes) { (old self).may_turn_on(route) }
  }

  was_driving = @activity.is_driving() and not @stands_at_terminus()
  journeys = @journeys()
  places = network.places(fix.point)
  @signs.lapse(fix.time)
  @read_sign(fix)
  @visit = termini.next(@visit, network, fix.point, fix.witness())
  @sightings.observe(network, fix.point, places, fix.witness())
  @halt.observe(network, fix)

  // Standing at a terminus ends a trip, so the way in says nothing about the way out.
  if @stands_at_terminus()
      and (@halt.length() >= parked_after
        or not matching.is_passing_through(network, @runs, @signs.name(), fix.point)) {
    @runs = Runs.new()
  }

  laps = @follow_routes(network, fix, places, was_driving)
  @reversals.observe(@runs, fix.witness())
  @dead_ends.observe(network, fix.point, places, @runs)
  @last = fix
  @classify(network)
  Findings { laps, outcomes: @settle(network, places, journeys) }
}

fn Vehicle.journeys(self) -> List<Journey> {
  claim every journey in result {
    any found in @matches { found.route == journey.route }
  }

  claim every journey in result {
    if journey.track.is_established() { @may_turn_on(journey.route) }
  }

  if @activity is :loading(_) { return [] }
  var journeys = List<Journey>()
  for found in @matches {
    for Run { track, .. } in @runs.on(found.route) {
      if track.is_under_way and track.progress == found.progress {
        journeys.push(Journey { route: found.route, track, furthest: @reached(found) })
      }
    }
  }

  journeys
}

// Returns what the last fix settles, given the journeys that the minibus was on before it.
fn Vehicle.settle(
  edit self,
  network: Network,
  places: Places,
  take journeys: List<Journey>,
) -> List<Outcome> {
  proved require every journey in journeys { journey.route < network.routes.size }
  proved require @short_turns.are_in(network)
  claim @short_turns.are_in(network)
  claim @spares_arrivals(result, network)
  claim every route: Size {
    if @has_turn(route, result) {
      (old @short_turns).is_open_on(route)
        or any journey in old journeys { journey.route == route and journey.track.is_established() }
    }
  }

  var outcomes = List<Outcome>()
  for edit journey in journeys {
    invariant every outcome in outcomes { outcome.turned_at is none }

    outcomes += journey.reach_stops(network.routes[journey.route], @runs.on(journey.route))
  }

  @short_turns.follow(journeys)
  keeps_a_route = journeys.any(journey => @matches.any(found => found.route == journey.route))
  if not keeps_a_route { @short_turns.begin(network, journeys, @last.time) }
  spec begun = @short_turns
  for found in @matches {
    invariant every route: Size {
      if @short_turns.is_open_on(route) { begun.is_open_on(route) }
    }

    @short_turns.call_off(found.route)
  }

  outcomes + @short_turns.observe(network, @last.point, places, @last.witness())
}

fn Vehicle.stands_at_terminus(self) -> Bool { @visit is not none and @halt.is_standing() }

// How far it has come along a route that it's matched to, by any feed's account.
pub fn Vehicle.reached(self, found: Match) -> Metres { found.reached(@sightings) }

fn Vehicle.classify(edit self, network: Network) {
  proved require @runs.are_in(network)

  name = @signs.name()
  ruled_out = @reversals.against(@last.witness()) + @dead_ends.ruled_out(network, name)
  @matches = matching.routes_under_way(network, @runs, name, ruled_out)
  if @halt.length() >= parked_after {
    @activity = :parked
  } else if @visit is some(visit) {
    @activity = if @matches.is_empty() { :loading(visit.stop) } else { :near(visit.stop) }
    if @matches.is_empty() {
      @matches = matching.routes_loading(network, @runs, name, visit, @last.point)
    }
  } else if @halt.is_standing() {
    stop = @halt.stop(network, @last)
    @activity = if stop is some(found) { :waiting(found) } else { :held_up }
  } else {
    @activity = :moving
  }
}

fn Vehicle.is_resting(self, network: Network, fix: Fix) -> Bool {
  @halt.length() > longest_jam and @visit is none and @halt.stop(network, fix) is none
}

// Takes in just a fix's route name, which shows once the next fix has been observed.
pub fn Vehicle.read_sign(edit self, fix: Fix) {
  claim @differs_only_in_signs(old self)

  @signs.hear(fix.route, fix.witness())
}

pub spec fn Vehicle.differs_only_in_signs(self, earlier: Vehicle) -> Bool {
  identical(self, Vehicle { ..earlier, signs: @signs })
}

fn Vehicle.follow_routes(
  edit self,
  network: Network,
  fix: Fix,
  places: Places,
  was_driving: Bool,
) -> List<Lap> {
  proved require network.has_places(fix.point, places)

  took = if was_driving { fix.time - @last.time } else { none }
  move = Move {
    to: fix.point,
    witness: fix.witness(),
    reach: @last.reach_to(fix),
    took,
    is_resting: @is_resting(network, fix),
  }

  @runs.follow(network, places, move)
}
