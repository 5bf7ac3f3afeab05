// All that's known of one minibus. Each part is worked out by a module of its own, and this one
// gives them each new fix, in the right order.
part specs/vehicles, proofs/vehicles

import ./activities { Activity }
import ./dead_ends { DeadEnds }
import ./fixes { Fix }
import ./geometry { Metres }
import ./halts { Halt, halt_metres }
import ./journeys { Journey, Outcome }
import ./matching { Match }
import ./network { Network }
import ./reversals { Reversals }
import ./runs { Move, Runs }
import ./short_turns { ShortTurns }
import ./sightings { Sightings }
import ./signs { Signs }
import ./termini { TerminusVisit }
import ./travel_times { Lap }
import ./witnesses { Witness }

pub type Vehicle {
  pub readonly first_feed: Size,  // the feed that first reported it
  pub readonly last: Fix,
  // It's empty until the minibus is matched, and has several routes while they can't be told apart.
  pub readonly matches: List<Match> = [],
  pub readonly activity: Activity = :moving,
  halt: Halt = Halt.new(),
  pub readonly visit: TerminusVisit?,
  pub readonly sightings: Sightings,
  reversals: Reversals,
  signs: Signs,
  short_turns: ShortTurns = ShortTurns.new(),
  dead_ends: DeadEnds = DeadEnds.new(),
  runs: Runs = Runs.new(),
}

// A minibus that's matched afresh keeps its visit, sightings, reversals and signs, since a silence
// or a jump doesn't show it leaving a terminus, coming back or changing its route. Its halt can
// outlast a silence too, and so can the way that it came into a dead end.
pub fn Vehicle.new(network: Network, fix: Fix, earlier: read Vehicle? = none) -> Vehicle {
  claim result.last == fix and result.first_feed == (earlier?.first_feed else fix.feed)
  claim if termini.is_in(earlier?.visit, network) { result.belongs_to(network) }
  claim result.activity is :loading(_) | :parked or result.matches.is_empty()
  claim result.keeps_visit(earlier?.visit, network)
  claim result.keeps_sightings(earlier?.sightings, network)
  claim result.is_placed(network)
  claim result.drives_on(none, network)

  var vehicle = Vehicle {
    first_feed: earlier?.first_feed else fix.feed,
    last: fix,
    visit: earlier?.visit,
    sightings: earlier?.sightings else Sightings.new(),
    reversals: earlier?.reversals else Reversals.new(),
    signs: earlier?.signs else Signs.new(),
  }

  if earlier is some(known) {
    was_silent = known.last.is_long_before(fix)
    if was_silent { vehicle.halt = known.halt.after_silence(known.last, fix) }

    // If it has moved during a silence, it may have left a dead end and come in the other way.
    may_have_left = was_silent and not fix.point.is_within(halt_metres, known.last.point)
    if not may_have_left { vehicle.dead_ends = known.dead_ends }
  }

  _ = vehicle.observe(network, fix)
  vehicle
}

// The laps that a fix ends, and the outcomes that it settles.
pub data Findings { laps: List<Lap>, outcomes: List<Outcome> }

// Takes in the next fix, which mustn't be older than the last. It becomes `last` only at the end.
pub fn Vehicle.observe(edit self, network: Network, fix: Fix) -> Findings {
  proved require every found in @matches { found.route < network.routes.size }
  proved require @short_turns.are_in(network)
  claim @last == fix
  claim if (old self).belongs_to(network) { @belongs_to(network) }
  claim @keeps_visit(old @visit, network)
  claim @keeps_sightings(old @sightings, network)
  claim @is_placed(network)
  claim @drives_on(old self, network)
  claim @short_turns.spares_arrivals(result.outcomes, network, @last.point)
  claim every route: Size {
    if @short_turns.has_turn(route, result.outcomes) { (old self).may_turn_on(route) }
  }

  // The move to this fix is judged by how things stood before it, so that's read first.
  reach = @last.reach_to(fix)
  took = if @is_driving() { fix.time - @last.time } else { none }
  var earlier = if @activity is :loading(_) {
    List<Journey>()
  } else {
    journeys.current(@matches, @runs, @sightings)
  }

  // These go by the fix alone, and all the later steps use them.
  places = network.places(fix.point)
  @signs.lapse(fix.time)
  @read_sign(fix)
  @visit = termini.next(@visit, network, fix.point, fix.witness())
  @sightings.observe(network, fix.point, places, fix.witness())
  @halt.observe(network, fix)

  // If the trip has ended, the way in says nothing about the way out, and this fix begins new runs.
  if @has_ended_trip(network, fix) { @runs = Runs.new() }
  is_resting = activities.is_resting(network, fix, @halt, @visit)
  move = Move { to: fix.point, witness: fix.witness(), reach, took, is_resting }
  laps = @runs.follow(network, places, move)

  // These two go by the new runs, and rule routes out, so they come before the matching.
  @reversals.observe(@runs, fix.witness())
  @dead_ends.observe(network, fix.point, places, @runs)
  @classify(network, fix)

  // Outcomes compare the earlier journeys with the new runs and matches. A turn's place is as far
  // as this fix has taken a journey, so reaching stops comes first.
  reached = journeys.reach_stops(edit earlier, network, @runs)
  turned = @short_turns.observe(network, fix, places, earlier, @matches)
  @last = fix
  Findings { laps, outcomes: reached + turned }
}

// Whether the time from the last fix on is part of the time that the road takes.
fn Vehicle.is_driving(self) -> Bool { @activity.is_driving() and not @stands_at_terminus() }

fn Vehicle.stands_at_terminus(self) -> Bool { @visit is not none and @halt.is_standing() }

// Standing at a terminus ends a trip, but for a through minibus, only once it's parked.
fn Vehicle.has_ended_trip(self, network: Network, fix: Fix) -> Bool {
  if not @stands_at_terminus() { return false }
  activities.is_parked(@halt)
    or not matching.is_passing_through(network, @runs, @signs.name(), fix.point)
}

// Sets the matches and the activity. At a terminus, a minibus that's under way on no route is
// loading, and is then matched to those that begin there.
fn Vehicle.classify(edit self, network: Network, fix: Fix) {
  proved require @runs.are_in(network)

  name = @signs.name()
  ruled_out = @reversals.against(fix.witness()) + @dead_ends.ruled_out(network, name)
  @matches = matching.routes_under_way(network, @runs, name, ruled_out)
  @activity =
    activities.classify(network, fix, @halt, @visit, is_under_way: not @matches.is_empty())
  if @activity is :loading(_) and @visit is some(visit) {
    @matches = matching.routes_loading(network, @runs, name, visit, fix.point)
  }
}

// How far it has come along a route that it's matched to, by any feed's account.
pub fn Vehicle.reached(self, found: Match) -> Metres { found.reached(@sightings) }

// Takes in just a fix's route name, which shows once the next fix has been observed.
pub fn Vehicle.read_sign(edit self, fix: Fix) {
  claim @differs_only_in_signs(old self)

  @signs.hear(fix.route, fix.witness())
}
