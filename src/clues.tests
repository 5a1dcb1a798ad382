test "a checksum adds the digits of the degrees, the minutes and the decimals" {
  // This is S 51 28.437 W 179 03.265.
  place = Location { latitude: -(51 * 60_000 + 28_437), longitude: -(179 * 60_000 + 3_265) }
  expect Part.latitude.checksum(place) == 30
  expect Part.longitude.checksum(place) == 33
  expect Part.coordinates.checksum(place) == 63
}

test "each coordinate is in its own hemisphere" {
  (is_south, is_west, expected) = each(
    (false, false, "N 51 28.437 E 179 03.265"),
    (false, true, "N 51 28.437 W 179 03.265"),
    (true, false, "S 51 28.437 E 179 03.265"),
    (true, true, "S 51 28.437 W 179 03.265"),
  )
  expect Hemispheres { is_south, is_west }.locate(51_28_437_179_03_265).map(place => "{place}")
    == expected
}

test "digits that are off the earth give no location" {
  hemispheres = Hemispheres { is_south: true, is_west: false }
  expect hemispheres.locate(90_00_000_180_00_000) is not none
  expect hemispheres.locate(
    each(90_00_001_000_00_000, 180_00_001, 60_000_000_00_000, 60_000, -1, Int.max_value())
  ) is none
}
