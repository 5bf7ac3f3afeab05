// Works out, from one minibus's positions, which routes it may be serving and what it's doing.
import ./geometry { Point }
import ./network { Network }
import ./tracks { Mark, Track }

// A report, placed on the map.
pub data Fix { time: Moment, point: Point, feed: Size, route: Text? = none }

// A route that the minibus may be serving, and how many metres along it the minibus has come.
pub data Match { route: Size, progress: Int }

// Routes share roads. One that has been followed this much less far than another is ruled out.
const match_margin_metres = 300

// The route name that a feed gave.
data Sign { name: Text, feed: Size }

pub type Vehicle {
  pub readonly last: Fix,
  // It's empty until the minibus is matched, and has several routes while they can't be told apart.
  pub readonly matches: List<Match> = [],
  sign: Sign? = none,
  // There's a track for each route whose road the minibus is on.
  tracks: Map<Size, Track> = Map(),
}

pub fn Vehicle.new(network: Network, fix: Fix) -> Vehicle {
  var vehicle = Vehicle { last: fix }
  vehicle.observe(network, fix)
  vehicle
}

// Takes in the next fix, which mustn't be older than the last.
pub fn Vehicle.observe(edit self, network: Network, fix: Fix) {
  @read_sign(fix)
  @follow_routes(network, fix)
  @last = fix
  @matches = @routes_under_way(network)
}

// A feed that never names routes doesn't erase what another feed has said.
fn Vehicle.read_sign(edit self, fix: Fix) {
  if fix.route is some(name) {
    @sign = Sign { name, feed: fix.feed }
  } else if @sign?.feed == fix.feed {
    @sign = none
  }
}

fn Vehicle.may_serve(self, network: Network, route: Size) -> Bool {
  if @sign is some(sign) { sign.name == network.routes[route].name } else { true }
}

fn Vehicle.follow_routes(edit self, network: Network, fix: Fix) {
  var followed = Map<Size, Track>()
  for index, route in network.routes {
    earliest = @tracks.get(index)?.earliest_next() else 0
    metres = route.road.locate(fix.point, earliest) else continue
    mark = Mark { metres, feed: fix.feed }
    var track = @tracks.swap_remove(index) else Track.new(mark)
    _ = track.advance(mark)
    followed[index] = track
  }

  @tracks = followed
}

// Returns the routes that the minibus has driven along for longest, unless it has finished them.
fn Vehicle.routes_under_way(self, network: Network) -> List<Match> {
  candidates = @tracks.entry_list()
    .filter(entry => { entry.value.is_under_way and @may_serve(network, entry.key) })
  longest = candidates.map(entry => entry.value.metres_followed()).max() else return []
  matches = candidates
    .filter(entry => entry.value.metres_followed() > longest - match_margin_metres)
    .map(entry => Match { route: entry.key, progress: entry.value.progress() })

  has_finished = matches.all(found => found.progress >= network.routes[found.route].road.length)
  if has_finished { [] } else { matches }
}
