// Chooses the routes that a minibus may be serving. In each function, `name` is the route name that
// the feeds give, if any.
import ./geometry { Metres, Point }
import ./network { Network }
import ./runs { Runs }
import ./sightings { Sightings }
import ./termini { TerminusVisit }

// A route that the minibus may be serving, and how many metres along it the minibus has come.
pub data Match { route: Size, progress: Metres }

// How far it has come by any feed's account, including those from before a detour or a jump.
pub fn Match.reached(self, sightings: Sightings) -> Metres {
  max(@progress, sightings.furthest(@route))
}

// Routes share roads. One that has been followed this much less far than another is ruled out.
const match_margin_metres = 300

// Returns the routes that the minibus has driven along for longest, unless it has finished them.
pub fn routes_under_way(
  network: Network,
  followed: Runs,
  name: Str?,
  ruled_out: [Size],
) -> List<Match> {
  proved require followed.are_in(network)
  claim every found in result { followed.is_under_way_at(found.route, found.progress) }

  var candidates = followed.under_way()
  candidates.retain(way => not ruled_out.has(way.route) and network.routes[way.route].goes_by(name))
  longest = candidates.max_by(way => way.followed)?.followed else return []
  matches = candidates
    .filter(way => way.followed + match_margin_metres > longest)
    .map(way => Match { route: way.route, progress: way.progress })

  has_finished = matches.all(found => found.progress >= network.routes[found.route].road.length)
  if has_finished { [] } else { matches }
}

// Whether a loading minibus is in the route's own loading area, or where one of its runs has it.
pub spec fn Match.fits_loading_at(self, point: Point, network: Network, followed: Runs) -> Bool {
  route = network.routes.get(@route) else return false
  route.is_in_own_loading_area(point) or followed.is_at(@route, @progress)
}

// Returns the routes that begin at the terminus that the minibus is visiting. Inside a loading
// area, it hasn't passed any stop. Just outside, it has to have been inside, and be on the route's
// road.
pub fn routes_loading(
  network: Network,
  followed: Runs,
  name: Str?,
  visit: TerminusVisit,
  point: Point,
) -> List<Match> {
  claim every found in result { found.fits_loading_at(point, network, followed) }

  if not termini.is_near_any_loading_area(network, point) { return [] }
  var matches = List<Match>()
  for index, route in network.routes {
    if not route.goes_by(name) { continue }
    if route.is_in_own_loading_area(point) {
      matches.push(Match { route: index, progress: 0 })
    } else if visit.was_inside
        and route.calls[0].stop == visit.stop
        and followed.on(index) is [run, ..] {
      matches.push(Match { route: index, progress: run.track.progress })
    }
  }

  matches
}

// Whether it's on a trip along a route that a feed names, and no route of that name begins here.
pub fn is_passing_through(network: Network, followed: Runs, name: Str?, point: Point) -> Bool {
  named = name else return false
  followed.is_on_trip(network, named) and not network.routes.any(route => {
    route.name == named and termini.is_near_own_loading_area(route, point)
  })
}
