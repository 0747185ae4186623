fn seen_from(origin: (F64, F64), place: (F64, F64)) -> Point {
  plane = Plane.touching(Place { latitude: origin.0, longitude: origin.1 })
  plane.point(Place { latitude: place.0, longitude: place.1 })
}

fn is_near(point: Point, x: F64, y: F64) -> Bool { (point - Point { x, y }).length() < 0.01 }

// At 45 degrees, published tables give 111,132 m for a degree of latitude, and 78,847 m for one of
// longitude.
test "distances match the published lengths of a degree" {
  expect is_near(seen_from((45.0, -120.0), (45.0, -120.0)), 0.0, 0.0)
  expect is_near(seen_from((45.0, -120.0), (45.001, -120.0)), 0.0, 111.132)
  expect is_near(seen_from((-45.0, 142.0), (-45.0, 141.999)), -78.847, 0.0)
}

test "the date line is no edge" {
  expect is_near(seen_from((45.0, 179.9995), (45.0, -179.9995)), 78.847, 0.0)
}

test "the far side of the earth is far away" {
  expect seen_from((0.0, 180.0), (0.0, 0.0)).length() > 12_000_000.0
}
