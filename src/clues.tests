test "a checksum adds the digits of the degrees, the minutes and the decimals" {
  // This is S 51 28.437 W 179 03.265.
  place = Location { latitude: -(51 * 60_000 + 28_437), longitude: -(179 * 60_000 + 3_265) }
  expect Part.latitude.checksum(place) == 30
  expect Part.longitude.checksum(place) == 33
  expect Part.coordinates.checksum(place) == 63
}
