import ./model
import ./samples { Place }

test "a patch is measured at the given latitude, north or south, up to 80 degrees" {
  (minutes, side, height, width): (Int, Side, Size, Size) = each(
    (0, 1, 0, 0),
    (0, 2, 1, 1),
    (0, 100, 53, 53),
    (51 * 60 + 28, 100, 53, 86),
    (60 * 60, 13, 7, 14),
    (79 * 60 + 58, 100, 53, 309),
    (80 * 60, 100, 53, 310),
    (85 * 60, 20, 10, 62),
    (90 * 60, 100, 53, 310),
  )
  expect Patch.at(each(-1000, 1000) * minutes, side) == Patch { height, width }
}

// These are the closest calls among all sides and latitudes, worked out to 50 digits.
test "a width that's a hair from a whole number is rounded the right way" {
  expect Patch.at(4_740_413, 95).width == 268
  expect Patch.at(2_728_393, 100).width == 77
  expect Patch.at(43_483, 50).width == 27
}

expect Patch.at(51 * 60_000 + 28_000, 100).capacity() == 54 * 87

// Each pair is a latitude and a longitude. A search's own are put in order.
fn grouped(pairs: [(Angle, Angle)], height: Size, width: Size) -> List<List<(Angle, Angle)>> {
  places = pairs.map(((latitude, longitude)) => Location { latitude, longitude })
  searches(places, Patch { height, width }).map(search => {
    search.places.map(place => (place.latitude, place.longitude)).sorted()
  })
}

expect grouped([], 1, 1).is_empty()

test "a search includes its edges" {
  expect grouped([(3, 0), (0, 4), (2, 3), (0, 0)], 2, 3) == [[(0, 0), (2, 3)], [(0, 4)], [(3, 0)]]
}

test "a strip's first search starts at its westernmost location, and not its southernmost" {
  expect grouped([(0, 2), (1, 0), (1, 3)], 1, 2) == [[(0, 2), (1, 0)], [(1, 3)]]
}

test "one more location can save a search" {
  expect grouped([(1, 0), (2, 5), (2, 9), (3, 5), (3, 9)], 1, 0).size == 5
  expect grouped([(0, 0), (1, 0), (2, 5), (2, 9), (3, 5), (3, 9)], 1, 0).size == 3
}

test "a search's middle is rounded toward the south and the west, in every hemisphere" {
  (low, high, expected): (Angle, Angle, Angle) =
    each((4, 4, 4), (2, 6, 4), (2, 5, 3), (-5, -2, -4), (-1, 0, -1))
  places: List<Location> = [
    Location { latitude: high, longitude: low },
    Location { latitude: low, longitude: high },
    Location { latitude: high, longitude: high },
  ]

  expect Search { places }.middle() == Location { latitude: expected, longitude: expected }
}

type Offset = Int where -9 <= it <= 9
type Reach = Int where 0 <= it <= 4

fn places_at(pairs: [(Offset, Offset)]) -> List<Location> {
  pairs.map(((latitude, longitude)) => Location { latitude, longitude })
}

test "scattered locations are more than a patch apart, one way or the other" {
  places = places_at([(3, 0), (2, -3), (0, 4), (2, 3), (0, 0), (-1, 1)])
  expect scattered(places, Patch { height: 2, width: 3 }) == places_at([(-1, 1), (2, -3), (2, 3)])
}

test "a row or a column has a scattered location for each of its searches" (
  offsets: List<Offset>,
  height: Reach,
  width: Reach,
) {
  places = places_at(each(offsets.map(at => (at, 0)), offsets.map(at => (0, at))))
  patch = Patch { height, width }
  expect scattered(places, patch).size == searches(places, patch).size
}

test "no other locations bring the searches below the scattered ones" (
  pairs: List<(Offset, Offset)>,
  others: List<(Offset, Offset)>,
  height: Reach,
  width: Reach,
) {
  patch = Patch { height, width }
  expect scattered(places_at(pairs), patch).size <= searches(places_at(pairs + others), patch).size
}

type Latitude = Int where -5_399_000 <= it <= 5_399_000
type WideOffset = Int where -40 <= it <= 40

// The samples' locations are seldom near enough to each other to try a search's edges.
test "searches match the model's on a crowded field" (
  latitude: Latitude,
  side: model.Metres,
  offsets: [(WideOffset, WideOffset); 60],
) {
  cache = Place { north: latitude, east: 0 }
  places =
    Set.of(offsets[..].map(((north, east)) => Place { north: latitude + north, east })).keys()
  locations = places.map(place => Location { latitude: place.north, longitude: place.east })
  patch = Patch.at(latitude, side)
  expect patch.capacity() == model.most_in_one_search(side, cache)

  made = searches(locations, patch).map(search => {
    Set.of(search.places.map(place => Place { north: place.latitude, east: place.longitude }))
  })

  expect made == model.searches(places, side, cache).map(search => Set.of(search))
}
