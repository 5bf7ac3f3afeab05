fn at(east: Int, north: Int) -> Point { Point { east, north } }

fn road_through(points: [Point]) -> Road {
  var road = Road.new(points[0])
  for point in points { road.extend_to(point) }
  road
}

test "Kencom is about 8 km from Kawangware" {
  plane = Plane { lat: -1.2860, lon: 36.8250 }
  expect plane.point(-1.2860, 36.8250) == at(0, 0)
  expect plane.point(-1.2850, 36.7510) == at(-8226, 111)
}

test "any position on the earth has a point" (plane: Plane, lat: Latitude, lon: Longitude) {
  expect plane.point(lat, lon).metres_to(at(0, 0)) < 45_000_000
}

test "a point is located along a road with a corner" {
  road = road_through([at(0, 0), at(1000, 0), at(1000, 500)])
  expect road.length == 1500
  expect road.places(at(400, 75)) == [400]
  expect road.places(at(400, 76)) == []
  expect road.places(at(-30, 0)) == [0]
  expect road.places(at(1030, -30)) == [1000]
  expect road.places(at(960, 50)) == [960]
  expect road.places(at(995, 70)) == [1070]
  expect road.places(at(1000, 560)) == [1500]
  expect road.places(at(1000, 580)) == []
}

test "the joints of a straight road make no difference" {
  road = road_through([at(0, 0), at(30, 0), at(60, 0), at(200, 0)])
  east = each(0..=200)
  expect road.places(at(east, each(0, 70))) == [east]
}

test "a road that doubles back comes by twice, except at its tip" {
  road = road_through([at(0, 0), at(1000, 0), at(0, 0)])
  expect road.places(at(300, 5)) == [300, 1700]
  expect road.places(at(950, 5)) == [950]
}

test "all of a dead end is used twice, including its tip, and the road beyond it isn't" {
  depth = each(200, 1000)
  road = road_through([at(0, 0), at(1000, 0), at(1000, depth), at(1000, 0), at(2000, 0)])
  for metres in 0..=road.length {
    if 1000 <= metres <= 1000 + 2 * depth { expect road.is_used_twice_at(metres) }
    if metres < 925 or metres > 1075 + 2 * depth { expect not road.is_used_twice_at(metres) }
  }
}

test "a road doubles back all through a dead end, however short, and not beyond it" {
  depth = each(20, 60, 100, 1000)
  road = road_through([at(0, 0), at(1000, 0), at(1000, depth), at(1000, 0), at(2000, 0)])
  for metres in 0..=road.length {
    if 1000 <= metres <= 1000 + 2 * depth { expect road.may_be_dead_end_at(metres) }
    if metres < 925 or metres > 1075 + 2 * depth { expect not road.may_be_dead_end_at(metres) }
  }
}

test "a road's corners aren't used twice" {
  road = road_through([at(0, 0), at(500, 0), at(900, 300), at(600, 700), at(600, 1000)])
  for metres in 0..=road.length { expect not road.is_used_twice_at(metres) }
}

type Near = Int where -300 <= it <= 300

test "a road's own points are on it" (first: (Near, Near), others: List<(Near, Near)>) {
  points = [at(first.0, first.1)] + others.map(((east, north)) => at(east, north))
  road = road_through(points)
  for point in points {
    places = road.places(point)
    expect road.length == 0 or not places.is_empty()
    expect places.all(along => 0 <= along <= road.length)
  }
}

// A slow model: how far the point is from the road, at each metre along it.
fn offsets_along(corners: [(Near, Near)], point: (Near, Near)) -> List<F64> {
  var offsets = List<F64>()
  for index in 1..corners.size {
    (from, to) = (corners[index - 1], corners[index])
    (east, north) = (F64(to.0 - from.0), F64(to.1 - from.1))
    length = (east * east + north * north).sqrt().to_int() else panic("the corners are near")
    if length == 0 { continue }
    _ = offsets.pop()  // This piece begins where the last one ended.
    for metres in 0..=length {
      share = F64(metres) / F64(length)
      (x, y) = (F64(from.0 - point.0) + east * share, F64(from.1 - point.1) + north * share)
      offsets.push((x * x + y * y).sqrt())
    }
  }

  offsets
}

type Corners = List<(Near, Near)> where 2 <= it.size <= 6

// The 3 m allow for rounding to whole metres.
test "places agree with a walk along the road" (corners: Corners, point: (Near, Near)) {
  places =
    road_through(corners.map(((east, north)) => at(east, north))).places(at(point.0, point.1))
  offsets = offsets_along(corners, point)
  expect places.is_sorted() and places.all(place => offsets[place] <= 75.0 + 3.0)

  // Wherever the road comes closest, a place is on that bend, and is nearly as close.
  for along, offset in offsets {
    around = offsets[max(along - 1, 0)..min(along + 2, offsets.size)]
    if offset > 75.0 - 3.0 or around.any(other => other < offset) { continue }
    expect places.any(
      place => offsets[place] <= offset + 25.0 + 3.0 and (place - along).abs() <= 450
    )
  }
}
