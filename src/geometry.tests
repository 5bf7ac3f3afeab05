fn at(east: Int, north: Int) -> Point { Point { east, north } }

fn road_through(points: [Point]) -> Road {
  var road = Road.new(points[0])
  for point in points { road.extend_to(point) }
  road
}

test "Kencom is about 8 km from Kawangware" {
  plane = Plane { lat: -1.2860, lon: 36.8250 }
  expect plane.point(-1.2860, 36.8250) == at(0, 0)
  expect plane.point(-1.2850, 36.7510) == at(-8226, 111)
}

test "any position on the earth has a point" (plane: Plane, lat: Latitude, lon: Longitude) {
  expect plane.point(lat, lon).metres_to(at(0, 0)) < 45_000_000
}

test "a point is located along a road with a corner" {
  road = road_through([at(0, 0), at(1000, 0), at(1000, 500)])
  expect road.length == 1500
  expect road.places(at(400, 75)) == [400]
  expect road.places(at(400, 76)) == []
  expect road.places(at(-30, 0)) == [0]
  expect road.places(at(1030, -30)) == [1000]
  expect road.places(at(995, 70)) == [1070]
  expect road.places(at(1000, 560)) == [1500]
  expect road.places(at(1000, 580)) == []
}

test "the joints of a straight road make no difference" {
  road = road_through([at(0, 0), at(30, 0), at(60, 0), at(200, 0)])
  east = each(0..=200)
  expect road.places(at(east, each(0, 70))) == [east]
}

test "a road that doubles back comes by twice, except at its tip" {
  road = road_through([at(0, 0), at(1000, 0), at(0, 0)])
  expect road.places(at(300, 5)) == [300, 1700]
  expect road.places(at(950, 5)) == [950]
}

type Near = Int where -300 <= it <= 300

test "a road's own points are on it" (first: (Near, Near), others: List<(Near, Near)>) {
  points = [at(first.0, first.1)] + others.map(((east, north)) => at(east, north))
  road = road_through(points)
  for point in points {
    places = road.places(point)
    expect road.length == 0 or not places.is_empty()
    expect places.all(along => 0 <= along <= road.length)
  }
}
