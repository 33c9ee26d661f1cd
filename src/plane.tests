const corner = Place { latitude_e7: -300_000_000, longitude_e7: -610_000_000 }

test "distances match the published lengths of a degree at 30 degrees of latitude" {
  away = Plane.new(corner, corner)
    .point_of(Place { latitude_e7: -299_900_000, longitude_e7: -609_900_000 })

  expect away.x.is_near(964.86, 0.01) and away.y.is_near(1108.52, 0.01)
}

test "a place comes back from the map unchanged" (place: Place) {
  plane = Plane.new(corner, corner)
  expect plane.place_of(plane.point_of(place)) == place
}

test "bearings go clockwise from north" {
  expect (direction_of(0.0) - point(0.0, 1.0)).length() < 1e-9
  expect (direction_of(90.0) - point(1.0, 0.0)).length() < 1e-9
}
