fn at(latitude: Angle, longitude: Angle) -> Location { Location { latitude, longitude } }

test "digits spell an angle only if it's on the earth" {
  expect Axis.latitude.angle(51_28_437, false) == 51 * 60_000 + 28_437
  expect Axis.longitude.angle(265, true) == -265
  expect Axis.latitude.angle(51_60_000, false) is none
  expect Axis.latitude.angle(90_00_000, true) == -90 * 60_000
  expect Axis.latitude.angle(90_00_001, true) is none
  expect Axis.longitude.angle(180_00_000, false) == 180 * 60_000
  expect Axis.longitude.angle(180_00_001, false) is none
}

test "a location is shown as a listing shows it" {
  expect "{at(51 * 60_000 + 28_437, -265)}" == "N 51 28.437 W 000 00.265"
  expect "{at(-5 * 60_000 - 3_001, 151 * 60_000)}" == "S 05 03.001 E 151 00.000"
}

test "a rectangle includes its edges, on both sides of the equator and of Greenwich" {
  rectangle = Rectangle { south_west: at(-1, -2), north_east: at(1, 2) }
  place = at(each(-2..=2), each(-3..=3))
  expect rectangle.contains(place) == (place.latitude.abs() <= 1 and place.longitude.abs() <= 2)
}

test "a rectangle can cross the 180th meridian" {
  rectangle = Rectangle { south_west: at(0, 10_000_000), north_east: at(9, -10_000_000) }
  expect rectangle.contains(at(5, each(10_000_000, 10_800_000, -10_800_000, -10_000_000)))
  expect not rectangle.contains(at(5, each(9_999_999, 0, -9_999_999)))
}

test "an edge on the 180th meridian is inside, whether it's written as east or as west" {
  (west, east) = each(
    (10_000_000, 10_800_000),
    (-10_800_000, -10_000_000),
    (10_800_000, 10_800_000),
    (-10_800_000, -10_800_000),
  )
  rectangle = Rectangle { south_west: at(0, west), north_east: at(9, east) }
  expect rectangle.contains(at(5, each(10_800_000, -10_800_000)))
  expect not rectangle.contains(at(5, 0))
}

test "a rectangle that crosses the 180th meridian still limits the latitude" {
  rectangle = Rectangle { south_west: at(0, 10_000_000), north_east: at(9, -10_000_000) }
  latitude = each(-1, 0, 9, 10)
  expect rectangle.contains(at(latitude, each(10_500_000, -10_500_000))) == (latitude is 0 | 9)
}

test "a rectangle with no width holds just one longitude" {
  rectangle = Rectangle { south_west: at(0, 7), north_east: at(9, 7) }
  longitude = each(-10_800_000, -7, 6, 7, 8, 10_800_000)
  expect rectangle.contains(at(5, longitude)) == (longitude == 7)
}
