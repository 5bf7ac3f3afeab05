// Positions on the earth, and where they lie along a road. A city is small enough to treat as flat,
// so all but `Plane` works in whole metres.

pub type Latitude = F64 where -90.0 <= it <= 90.0, "must be -90 to 90"
pub type Longitude = F64 where -180.0 <= it <= 180.0, "must be -180 to 180"

// A little more than the length of the equator.
type Coordinate = Int where -41_000_000 <= it <= 41_000_000

pub data Point { east: Coordinate, north: Coordinate }

pub fn Point.is_within(self, metres: Int, other: Point) -> Bool {
  east = @east - other.east
  north = @north - other.north
  east * east + north * north <= metres * metres
}

pub fn Point.metres_to(self, other: Point) -> Int {
  east = @east - other.east
  north = @north - other.north
  (east * east + north * north).isqrt()
}

const metres_per_degree = 111_195.0

// A flat map that's true to scale around this centre.
pub data Plane { lat: Latitude, lon: Longitude }

pub fn Plane.point(self, lat: Latitude, lon: Longitude) -> Point {
  Point { east: coordinate((lon - @lon) * @lat.to_radians().cos()), north: coordinate(lat - @lat) }
}

fn coordinate(degrees: F64) -> Coordinate {
  (degrees * metres_per_degree).round().to_int() else panic("an angle is at most 360 degrees")
}

// How far from a road a position may be and still count as on it. This allows for GPS error, a
// second carriageway, and a curve that's drawn as a straight line.
const corridor_metres = 75

// Where a road comes by twice, a pass that's this much further off than the nearest isn't meant.
const tie_metres = 25

// A straight piece of road, which begins `start` metres along it.
data Segment { from: Point, to: Point, start: Int, length: Int } where length > 0

// The point of a road that's nearest to a position, and how far off the position is.
data Pass { along: Int, offset: Int }

// A road in one direction, drawn as straight pieces.
pub type Road { segments: List<Segment>, end: Point, pub readonly length: Int }

pub fn Road.new(start: Point) -> Road { Road { segments: [], end: start, length: 0 } }

pub fn Road.extend_to(edit self, to: Point) {
  length = @end.metres_to(to)
  if length == 0 { return }
  @segments.push(Segment { from: @end, to, start: @length, length })
  @length += length
  @end = to
}

// Returns how many metres along the road a point is, or none if it's off the road. Where the road
// comes by more than once, that's the first pass from `earliest` on, or else the last one before.
pub fn Road.locate(self, point: Point, earliest: Int = 0) -> Int? {
  var passes = @passes(point)
  nearest = (try passes.min_by(pass => pass.offset)).offset
  passes.retain(pass => pass.offset <= nearest + tie_metres)
  (passes.first_where(pass => pass.along >= earliest) else passes.last())?.along
}

// Lists, in order, each place where the road stops approaching the point and starts to recede.
fn Road.passes(self, point: Point) -> List<Pass> {
  var passes = List<Pass>(), is_approaching = true
  for index, segment in @segments {
    if not segment.is_near(point) {
      is_approaching = true
      continue
    }

    (along, aside) = segment.measure(point)
    is_last = index == @segments.size - 1
    if along <= 0 {
      offset = point.metres_to(segment.from)
      if is_approaching { passes.push(Pass { along: segment.start, offset }) }
    } else if along < segment.length {
      passes.push(Pass { along: segment.start + along, offset: aside })
    } else if is_last {
      passes.push(Pass { along: @length, offset: point.metres_to(segment.to) })
    }

    is_approaching = along >= segment.length
  }

  passes.retain(pass => pass.offset <= corridor_metres)
  passes
}

// A quick test, which is false only if the point is outside this segment's corridor.
fn Segment.is_near(self, point: Point) -> Bool {
  is_about_between(point.east, @from.east, @to.east)
    and is_about_between(point.north, @from.north, @to.north)
}

fn is_about_between(value: Coordinate, a: Coordinate, b: Coordinate) -> Bool {
  min(a, b) - corridor_metres <= value <= max(a, b) + corridor_metres
}

// Returns how far the point is along this segment's line, and how far to the side of it.
fn Segment.measure(self, point: Point) -> (Int, Int) {
  (east, north) = (@to.east - @from.east, @to.north - @from.north)
  (point_east, point_north) = (point.east - @from.east, point.north - @from.north)
  along = (point_east * east + point_north * north) / @length
  aside = (point_east * north - point_north * east).abs() / @length
  (along, aside)
}
