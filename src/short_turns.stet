// Decides whether a minibus that has lost all its routes is turning short. A detour, a wild
// position or a tracker that lags loses them too, so one feed has to see it well on its way back.
import ./fixes { Fix }
import ./geometry { Metres, Point }
import ./journeys { Journey, Outcome }
import ./matching { Match }
import ./network { Network, Places, Route }
import ./witnesses { Witness }

// A turn counts once the minibus is this far back, if that takes no longer than this.
const back_metres = 300
const counts_within = 5m

// What one feed has seen, and whether its last report had the minibus `back_metres` behind that.
data Account { furthest: Metres, is_behind: Bool = false }

// A turn that doesn't count yet.
data ShortTurn {
  route: Size,
  place: Metres,
  lost_at: Moment,
  accounts: Map<Size, Account>,  // by feed
  branches: List<Size>,          // all the routes that the minibus had been matched to
}

pub type ShortTurns {
  open: List<ShortTurn> = [],
  routes: List<Size> = [],  // all that the minibus has been matched to, since it last lost them all
}

pub fn ShortTurns.new() -> ShortTurns { ShortTurns {} }

pub spec fn ShortTurns.are_in(self, network: Network) -> Bool {
  every turn in @open { turn.route < network.routes.size }
}

pub spec fn ShortTurns.is_open_on(self, route: Size) -> Bool {
  any turn in @open { turn.route == route }
}

// Whether there's a turn on a route, which is either still open or among these outcomes.
pub spec fn ShortTurns.has_turn(self, route: Size, outcomes: [Outcome]) -> Bool {
  @is_open_on(route)
    or any outcome in outcomes { outcome.route == route and outcome.turned_at is not none }
}

// Whether there's no turn on any route whose last stop a point is at.
pub spec fn ShortTurns.spares_arrivals(
  self,
  outcomes: [Outcome],
  network: Network,
  point: Point,
) -> Bool {
  every index, route in network.routes {
    if route.destination.has_in_area(point) { not @has_turn(index, outcomes) }
  }
}

// Takes in the next fix, with the journeys that the minibus was on before it and its matches after
// it. Returns the outcomes of the turns that it makes count.
pub fn ShortTurns.observe(
  edit self,
  network: Network,
  fix: Fix,
  places: Places,
  earlier: [Journey],
  matches: [Match],
) -> List<Outcome> {
  proved require every journey in earlier { journey.route < network.routes.size }
  proved require @are_in(network)
  claim @are_in(network)
  claim @spares_arrivals(result, network, fix.point)
  claim every route: Size {
    if @has_turn(route, result) {
      (old self).is_open_on(route)
        or any journey in earlier { journey.route == route and journey.track.is_established() }
    }
  }

  for journey in earlier { @routes.push_unique(journey.route) }
  keeps_a_route = earlier.any(journey => matches.any(found => found.route == journey.route))
  if not keeps_a_route { @begin(network, earlier, fix.time) }

  // A minibus isn't turning short on a route that it's matched to.
  @open.retain(turn => not matches.any(found => found.route == turn.route))
  @settle(network, fix.point, places, fix.witness())
}

// Takes in all the journeys that a minibus was on, when it has lost them at once.
fn ShortTurns.begin(edit self, network: Network, lost: [Journey], time: Moment) {
  proved require every journey in lost { journey.route < network.routes.size }
  claim if (old self).are_in(network) { @are_in(network) }
  claim every route: Size {
    if @is_open_on(route) and not (old self).is_open_on(route) {
      any journey in lost { journey.route == route and journey.track.is_established() }
    }
  }

  branches = replace(edit @routes, [])
  if lost.any(journey => is_usual_turn(network.routes[journey.route], journey.furthest)) { return }
  for Journey { route, furthest, track, .. } in lost {
    if not track.is_established() { continue }
    var accounts = Map<Size, Account>()
    for (feed, metres) in track.furthest_by_feed() { accounts[feed] = Account { furthest: metres } }
    @open.push(ShortTurn { route, place: furthest, lost_at: time, accounts, branches })
  }
}

// Whether a minibus that keeps to its route may be seen to go back from here.
fn is_usual_turn(route: Route, place: Metres) -> Bool {
  route.is_by_an_end(place) or route.road.is_used_twice_at(place)
}

// Returns the outcomes of the open turns that a position makes count, and drops those that it ends.
fn ShortTurns.settle(
  edit self,
  network: Network,
  point: Point,
  places: Places,
  witness: Witness,
) -> List<Outcome> {
  proved require @are_in(network)
  claim @are_in(network)
  claim every outcome in result { (old self).is_open_on(outcome.route) }
  claim every route: Size {
    if @is_open_on(route) { (old self).is_open_on(route) }
  }

  // In a route's last stop's loading area, no turn on it counts, or is left to count later.
  claim every index, route in network.routes {
    if route.destination.has_in_area(point) {
      not @is_open_on(index) and every outcome in result { outcome.route != index }
    }
  }

  var outcomes = List<Outcome>()
  for waiting in replace(edit @open, []) {
    route = network.routes[waiting.route]
    if witness.time - waiting.lost_at > counts_within { continue }

    // The last stop's loading area can be off the road, so getting there can look like leaving it.
    if route.is_at_destination(point) { continue }
    if waiting.has_branched_off(places) { continue }
    var turn = copy waiting
    if turn.is_confirmed_by(witness.feed, places.get(turn.route) else []) {
      outcomes += turn.outcomes(route)
    } else {
      @open.push(turn)
    }
  }

  outcomes
}

// A wild position can lose this route just as the minibus takes another branch. Its way home from
// there would then look like a turn here.
fn ShortTurn.has_branched_off(self, places: Places) -> Bool {
  not places.has(@route) and @branches.any(route => places.has(route))
}

// Takes in a report's places on the route, and returns whether it's its feed's second in a row
// that's far behind.
fn ShortTurn.is_confirmed_by(edit self, feed: Size, along: [Metres]) -> Bool {
  nearest = along.min_by(metres => (metres - @place).abs())

  // A feed that lags has yet to show the minibus coming up to the turn. But one that finds it
  // further on, after a detour, says nothing about a turn here.
  edit account = @accounts.get_or_insert(feed, Account { furthest: 0 })
  if nearest is some(metres) {
    account.furthest = max(account.furthest, min(metres, @place))
  }

  was_behind = account.is_behind
  account.is_behind = nearest is some(metres) and account.furthest - metres >= back_metres
  was_behind and account.is_behind
}

fn ShortTurn.outcomes(self, route: Route) -> List<Outcome> {
  route.calls
    .filter(call => not route.is_reached(call, @place))
    .map(call => Outcome { route: @route, call: call.at, turned_at: @place })
}
