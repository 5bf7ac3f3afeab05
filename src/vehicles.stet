// Works out, from one minibus's positions, which routes it may be serving and what it's doing.
import ./geometry { Point }
import ./halts { Halt }
import ./network { Network }
import ./runs { Move, Run }
import ./stays { Stay }
import ./stopwatch { LegTime }
import ./tracks { Mark }
import ./travel_times { Lap }
import ./witnesses { Witness }

// A report, placed on the map.
pub data Fix { time: Moment, point: Point, feed: Size, route: Text? = none }

fn Fix.witness(self) -> Witness { Witness { feed: @feed, time: @time } }

// A move that's further than this speed and this error can explain didn't happen. Two trackers
// can each be out by as much.
const top_metres_per_second = 40
const error_metres = 250

// The most metres that the minibus can have moved between this fix and the next.
pub fn Fix.reach_to(self, next: Fix) -> Int {
  error = if next.feed == @feed { error_metres } else { 2 * error_metres }
  (next.time - @time).seconds() * top_metres_per_second + error
}

// A route that the minibus may be serving, and how many metres along it the minibus has come.
pub data Match { route: Size, progress: Int }

// Routes share roads. One that has been followed this much less far than another is ruled out.
const match_margin_metres = 300

// The cases that hold a number name a stop.
pub type Activity =
  | moving
  | loading(Size)  // at the terminus of its route
  | near(Size)     // driving by a terminus, where it may yet stop to load
  | waiting(Size)  // standing at a stop along the way, for passengers
  | held_up        // standing between stops
  | parked

// Whether time that's spent like this is part of the time that the road takes.
table Activity.is_driving(self) -> Bool {
  :moving or :near(_) or :held_up       => true
  :loading(_) or :waiting(_) or :parked => false
}

// A minibus is standing once it has stayed in one place for this long.
const standing_after = 1m
const parked_after = 1h

// A minibus that stands this close to a stop is waiting at it.
const stop_metres = 60

// The route name that a feed gave.
data Sign { name: Text, feed: Size }

pub type Vehicle {
  pub readonly last: Fix,
  // It's empty until the minibus is matched, and has several routes while they can't be told apart.
  pub readonly matches: List<Match> = [],
  pub readonly activity: Activity = :moving,
  halt: Halt = Halt.new(),
  pub readonly stay: Stay?,
  sign: Sign? = none,
  // There's an entry for each route whose road the minibus is on.
  runs: Map<Size, List<Run>> = Map(),
}

// A minibus that's matched afresh keeps its stay, since a silence or a jump doesn't show it
// leaving.
pub fn Vehicle.new(network: Network, fix: Fix, stay: Stay? = none) -> Vehicle {
  claim result.last == fix
  claim result.activity is :loading(_) | :parked or result.matches.is_empty()
  claim if network.is_in_loading_area(fix.point) { result.activity is not :moving }

  var vehicle = Vehicle { last: fix, stay }
  _ = vehicle.observe(network, fix)
  vehicle
}

// Whether this minibus, after one more fix, can have come `progress` metres along a route. The fix
// has to be on the road and no turn, and the progress is the furthest that it has been seen.
spec fn Vehicle.drives_on(self, network: Network, fix: Fix, index: Size, progress: Int) -> Bool {
  route = network.routes.get(index) else return false
  earlier = @runs.get(index) else return false
  any run in earlier {
    any metres in route.road.places(fix.point) {
      not run.track.is_reversed_by(Mark { metres, witness: fix.witness() })
        and progress == max(run.track.progress, metres)
    }
  }
}

// Takes in the next fix, which mustn't be older than the last, and returns the laps that it ends.
pub fn Vehicle.observe(edit self, network: Network, fix: Fix) -> List<Lap> {
  claim @last == fix
  claim if network.is_in_loading_area(fix.point) { @activity is not :moving }

  // Out on the road, a minibus that has turned back isn't matched, and a passed stop stays passed.
  claim if @activity is not :loading(_) | :parked {
    every found in @matches {
      (old self).drives_on(network, fix, found.route, found.progress)
    }
  }

  @read_sign(fix)
  @stay = stays.next(@stay, network, fix.point, fix.witness())
  @halt.observe(fix.point, fix.witness())

  // Standing at a terminus ends a trip, so the way in says nothing about the way out.
  if @stay is not none and @halt.length() >= standing_after { @runs.clear() }

  laps = @follow_routes(network, fix)
  @last = fix
  @classify(network)
  laps
}

fn Vehicle.classify(edit self, network: Network) {
  @matches = @routes_under_way(network)
  if @halt.length() >= parked_after {
    @activity = :parked
  } else if @stay is some(stay) {
    @activity = if @matches.is_empty() { :loading(stay.stop) } else { :near(stay.stop) }
    if @matches.is_empty() { @matches = @routes_loading(network, stay) }
  } else if @halt.longest() is some(spot) and spot.stayed >= standing_after {
    stop = network.stop_near(spot.point, stop_metres)
    @activity = if stop is some(found) { :waiting(found) } else { :held_up }
  } else {
    @activity = :moving
  }
}

// A feed that never names routes doesn't erase what another feed has said.
fn Vehicle.read_sign(edit self, fix: Fix) {
  if fix.route is some(name) {
    @sign = Sign { name, feed: fix.feed }
  } else if @sign?.feed == fix.feed {
    @sign = none
  }
}

fn Vehicle.may_serve(self, network: Network, route: Size) -> Bool {
  if @sign is some(sign) { sign.name == network.routes[route].name } else { true }
}

fn Vehicle.follow_routes(edit self, network: Network, fix: Fix) -> List<Lap> {
  took = if @activity.is_driving() { fix.time - @last.time } else { none }
  move = Move { to: fix.point, witness: fix.witness(), reach: @last.reach_to(fix), took }
  var followed = Map<Size, List<Run>>(), laps = List<Lap>()
  for index, route in network.routes {
    if not route.road.is_near(fix.point) { continue }
    var times = List<LegTime>()
    on_route = runs.follow(@runs.get(index) else [], route, move, edit times)
    if not on_route.is_empty() { followed[index] = on_route }
    for time in times {
      laps.push(Lap { route: index, leg: time.leg, took: time.took, finished: fix.time })
    }
  }

  @runs = followed
  laps
}

// Returns the routes that the minibus has driven along for longest, unless it has finished them.
fn Vehicle.routes_under_way(self, network: Network) -> List<Match> {
  var candidates = List<(Match, Int)>()
  for route, on_route in @runs {
    if not @may_serve(network, route) { continue }
    for Run { track, .. } in on_route {
      if not track.is_under_way { continue }
      candidates.push((Match { route, progress: track.progress }, track.metres_followed()))
    }
  }

  longest = candidates.map(((_, followed)) => followed).max() else return []
  matches = candidates
    .filter(((_, followed)) => followed > longest - match_margin_metres)
    .map(((found, _)) => found)

  has_finished = matches.all(found => found.progress >= network.routes[found.route].road.length)
  if has_finished { [] } else { matches }
}

// Returns the routes that begin where the minibus is staying. Inside a loading area, it hasn't
// passed any stop. Just outside, it has to be on the route's road.
fn Vehicle.routes_loading(self, network: Network, stay: Stay) -> List<Match> {
  if not stays.is_by_terminus(network, @last.point) { return [] }
  var matches = List<Match>()
  for index, route in network.routes {
    if not @may_serve(network, index) { continue }
    if route.is_at_terminus(@last.point) {
      matches.push(Match { route: index, progress: 0 })
    } else if route.calls[0].stop == stay.stop and @runs.get(index) is some([run, ..]) {
      matches.push(Match { route: index, progress: run.track.progress })
    }
  }

  matches
}
