// Positions on the earth, and where they lie along a road. A city is small enough to treat as flat,
// so all but `Plane` works in whole metres.

pub type Latitude = F64 where -90.0 <= it <= 90.0, "must be -90 to 90"
pub type Longitude = F64 where -180.0 <= it <= 180.0, "must be -180 to 180"

// A little more than the length of the equator.
type Coordinate = Int where -41_000_000 <= it <= 41_000_000

// A distance along a road, which can't be longer than the equator.
pub type Metres = Int where 0 <= it <= 41_000_000

pub data Point { east: Coordinate, north: Coordinate }

pub fn Point.is_within(self, metres: Metres, other: Point) -> Bool {
  east = @east - other.east
  north = @north - other.north
  east * east + north * north <= metres * metres
}

pub fn Point.metres_to(self, other: Point) -> Size {
  east = @east - other.east
  north = @north - other.north
  (east * east + north * north).isqrt()
}

const metres_per_degree = 111_195.0

// A flat map that's true to scale around this centre.
pub data Plane { lat: Latitude, lon: Longitude }

pub fn Plane.point(self, lat: Latitude, lon: Longitude) -> Point {
  claim never panics
  claim terminates

  // The cosine of a latitude is always in this range, but the prover doesn't know that.
  scale = @lat.to_radians().cos().max_ignoring_nan(0.0).min_ignoring_nan(1.0)
  Point { east: coordinate(lon - @lon, scale), north: coordinate(lat - @lat, 1.0) }
}

fn coordinate(degrees: F64, scale: F64) -> Coordinate {
  proved require -361.0 <= degrees <= 361.0, 0.0 <= scale <= 1.0

  (degrees * scale * metres_per_degree).round().to_int()
    else panic("an angle is at most a full turn")
}

// How far from a road a position may be and still count as on it. This allows for GPS error, a
// second carriageway, and a curve that's drawn as a straight line.
const corridor_metres = 75

// Inside a bend, the road is near on two sides. Passes this close together are one place, which is
// the first unless the second is nearer by more than `tie_metres`.
const bend_metres = 2 * corridor_metres
const tie_metres = 25

// A rectangle around some points, for ruling out most of a city quickly.
data Bounds { low: Point, high: Point }

fn Bounds.of(point: Point) -> Bounds { Bounds { low: point, high: point } }

fn Bounds.including(self, point: Point) -> Bounds {
  Bounds {
    low: Point { east: min(@low.east, point.east), north: min(@low.north, point.north) },
    high: Point { east: max(@high.east, point.east), north: max(@high.north, point.north) },
  }
}

// This is false only if the point is off every road inside the rectangle.
fn Bounds.is_near(self, point: Point) -> Bool {
  @low.east - corridor_metres <= point.east <= @high.east + corridor_metres
    and @low.north - corridor_metres <= point.north <= @high.north + corridor_metres
}

// A straight piece of road, which begins `start` metres along it.
data Segment { from: Point, to: Point, start: Metres, length: Metres }
  where length > 0 and start + length <= 41_000_000

// The point of a road that's nearest to a position, and how far off the position is.
data Pass { along: Metres, offset: Size }

// A road in one direction, drawn as straight pieces.
pub type Road { segments: List<Segment>, end: Point, bounds: Bounds, pub readonly length: Metres }

pub fn Road.new(start: Point) -> Road {
  Road { segments: [], end: start, bounds: Bounds.of(start), length: 0 }
}

pub type TooLong {}

pub fn Road.extend_to(edit self, to: Point) {
  claim @length >= old @length

  length = @end.metres_to(to)
  if length == 0 { return }
  total = Metres.of(@length + length) else fail TooLong {}
  @segments.push(Segment { from: @end, to, start: @length, length })
  @length = total
  @end = to
  @bounds = @bounds.including(to)
}

// Returns how many metres along the road a point is, for each time that the road comes by it, in
// order. It's empty if the point is off the road.
pub fn Road.places(self, point: Point) -> List<Metres> {
  claim never panics
  claim terminates

  if not @bounds.is_near(point) { return [] }
  var kept = List<Pass>()
  for pass in @passes(point) {
    if edit kept.last() is some(last) and pass.along - last.along <= bend_metres {
      if pass.offset < last.offset - tie_metres { last = pass }
    } else {
      kept.push(pass)
    }
  }

  kept.map(pass => pass.along)
}

// Whether the road comes by its own point at this distance another time, far enough along for
// `places` to tell the two passes apart. They're one place at the tip of a dead end, so that's told
// by the way out's being beside the way in.
pub fn Road.is_used_twice_at(self, metres: Metres) -> Bool {
  beyond_tip = bend_metres + 1
  way_in = @point_at(max(metres - beyond_tip, 0))
  @places(@point_at(metres)).size > 1
    or @places(way_in).any(way_out => metres < way_out <= metres + 2 * beyond_tip)
}

// Whether this distance is in a dead end of any depth, or on some other stretch that's used twice.
// All of a short dead end is one place, so `is_used_twice_at` alone would miss it.
pub fn Road.may_be_dead_end_at(self, metres: Metres) -> Bool {
  @has_two_passes_at(metres) or @is_used_twice_at(metres)
}

// At the very tip of a dead end the two passes meet, so they're also looked for this far before it.
// Any distance will do that's more than rounding error, and less than the dead end's depth.
const before_tip_metres = 10

// Whether the road comes by its own point at this distance another time, however soon.
fn Road.has_two_passes_at(self, metres: Metres) -> Bool {
  if @passes(@point_at(metres)).size > 1 { return true }
  way_in = @point_at(max(metres - before_tip_metres, 0))
  @passes(way_in).any(way_out => way_out.along > metres)
}

// Whether a point is plainly nearer to the road at this distance along it than at that other.
pub fn Road.is_nearer_at(self, metres: Metres, other: Metres, point: Point) -> Bool {
  point.metres_to(@point_at(metres)) < point.metres_to(@point_at(other)) - tie_metres
}

fn Road.point_at(self, metres: Metres) -> Point {
  segment =
    @segments.first_where(piece => 0 <= metres - piece.start < piece.length) else return @end
  Segment { from, to, start, length } = segment
  Point {
    east: from.east + (to.east - from.east) * (metres - start) / length,
    north: from.north + (to.north - from.north) * (metres - start) / length,
  }
}

// Lists, in order, each place where the road stops approaching the point and starts to recede.
fn Road.passes(self, point: Point) -> List<Pass> {
  var passes = List<Pass>(), is_approaching = true
  for index, segment in @segments {
    if not Bounds.of(segment.from).including(segment.to).is_near(point) {
      is_approaching = true
      continue
    }

    (along, aside) = segment.measure(point)
    is_last = index == @segments.size - 1
    if along <= 0 {
      offset = point.metres_to(segment.from)
      if is_approaching { passes.push(Pass { along: segment.start, offset }) }
    } else if along < segment.length {
      passes.push(Pass { along: segment.start + along, offset: aside })
    } else if is_last {
      passes.push(Pass { along: @length, offset: point.metres_to(segment.to) })
    }

    is_approaching = along >= segment.length
  }

  passes.retain(pass => pass.offset <= corridor_metres)
  passes
}

// Returns how far the point is along this segment's line, and how far to the side of it.
fn Segment.measure(self, point: Point) -> (Int, Size) {
  (east, north) = (@to.east - @from.east, @to.north - @from.north)
  (point_east, point_north) = (point.east - @from.east, point.north - @from.north)
  along = (point_east * east + point_north * north) / @length
  aside = (point_east * north - point_north * east).abs() / @length
  (along, aside)
}
