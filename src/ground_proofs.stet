// What the searches are, for the claims, and why the ceiling is high enough. It shares no function
// with the code that makes them.
part of ground

spec fn position(place: Location, axis: Axis) -> Int {
  if axis == :latitude { place.latitude } else { place.longitude }
}

spec fn lowest(places: [Location], axis: Axis) -> Int {
  claim every place in places { result <= position(place, axis) }
  claim places.is_empty() or any place in places { position(place, axis) == result }

  places.map(place => position(place, axis)).min() else 0
}

spec fn is_halfway(angle: Int, places: [Location], axis: Axis) -> Bool {
  any highest in places {
    (every place in places { position(place, axis) <= position(highest, axis) })
      and angle == (lowest(places, axis) + position(highest, axis)).floor_div(2)
  }
}

// The southernmost or the westernmost place takes all those that are within its reach.
spec fn taken(places: [Location], axis: Axis, reach: Size) -> [Location] {
  claim every place: Location {
    result.has(place)
      == (places.has(place) and position(place, axis) <= lowest(places, axis) + reach)
  }

  places.filter(place => position(place, axis) <= lowest(places, axis) + reach)
}

spec fn not_taken(places: [Location], axis: Axis, reach: Size) -> [Location] {
  claim every place: Location {
    result.has(place)
      == (places.has(place) and position(place, axis) > lowest(places, axis) + reach)
  }

  claim places.is_empty() or result.size < places.size

  places.filter(place => position(place, axis) > lowest(places, axis) + reach)
}

spec fn searches_in_strip(strip: [Location], width: Size) -> Int {
  decreases strip.size
  claim min(strip.size, 1) <= result <= strip.size

  if strip.is_empty() { return 0 }

  1 + searches_in_strip(not_taken(strip, :longitude, width), width)
}

// How many searches the places take.
pub spec fn search_count(places: [Location], patch: Patch) -> Int {
  decreases places.size

  // So a patch never hides a shortcut.
  claim min(places.size, 1) <= result <= places.size

  if places.is_empty() { return 0 }

  proof split_sizes(places, :latitude, patch.height)
  searches_in_strip(taken(places, :latitude, patch.height), patch.width)
    + search_count(not_taken(places, :latitude, patch.height), patch)
}

proof fn split_sizes(places: [Location], axis: Axis, reach: Size) {
  claim taken(places, axis, reach).size + not_taken(places, axis, reach).size == places.size
}

spec fn spans_at_most(places: [Location], axis: Axis, reach: Size) -> Bool {
  every a in places {
    every b in places { position(a, axis) - position(b, axis) <= reach }
  }
}

pub spec fn fits(places: [Location], patch: Patch) -> Bool {
  spans_at_most(places, :latitude, patch.height) and spans_at_most(places, :longitude, patch.width)
}

pub spec fn times_searched(searches: [Search], place: Location) -> Int {
  searches.sum(search => search.places.count_of(place))
}

pub spec fn has_same_places(a: [Location], b: [Location]) -> Bool {
  every place: Location { a.has(place) == b.has(place) }
}

proof fn same_lowest(a: [Location], b: [Location], axis: Axis) {
  require has_same_places(a, b)
  claim a.is_empty() == b.is_empty() and lowest(a, axis) == lowest(b, axis)
}

proof fn order_is_ignored_in_strip(a: [Location], b: [Location], width: Size) {
  require has_same_places(a, b)
  decreases a.size
  claim searches_in_strip(a, width) == searches_in_strip(b, width)

  same_lowest(a, b, :longitude)
  if a.is_empty() { return }

  order_is_ignored_in_strip(not_taken(a, :longitude, width), not_taken(b, :longitude, width), width)
}

// It doesn't matter in what order the locations were found.
pub proof fn order_is_ignored(a: [Location], b: [Location], patch: Patch) {
  require has_same_places(a, b)
  decreases a.size
  claim search_count(a, patch) == search_count(b, patch)

  same_lowest(a, b, :latitude)
  if a.is_empty() { return }

  Patch { height, width } = patch
  order_is_ignored_in_strip(taken(a, :latitude, height), taken(b, :latitude, height), width)
  order_is_ignored(not_taken(a, :latitude, height), not_taken(b, :latitude, height), patch)
}

spec fn is_in_order(places: [Location], axis: Axis) -> Bool {
  places.sorted((a, b) => position(a, axis) < position(b, axis))
}

pub spec fn has_no_repeats(places: [Location]) -> Bool { places.all_distinct(place => place) }

pub spec fn room_in(patch: Patch) -> Int { (patch.height + 1) * (patch.width + 1) }

proof fn one_search_is_bounded(places: [Location], patch: Patch) {
  require has_no_repeats(places), fits(places, patch)
  claim places.size <= room_in(patch)

  south = lowest(places, :latitude)
  west = lowest(places, :longitude)
  pigeonhole_in_range(
    places,
    place => (place.latitude - south) * (patch.width + 1) + place.longitude - west,
    0,
    room_in(patch),
  )
}

proof fn one_strip_is_bounded(strip: [Location], patch: Patch) {
  require has_no_repeats(strip), spans_at_most(strip, :latitude, patch.height)
  decreases strip.size
  claim strip.size <= searches_in_strip(strip, patch.width) * room_in(patch)

  if strip.is_empty() { return }

  split_sizes(strip, :longitude, patch.width)
  one_search_is_bounded(taken(strip, :longitude, patch.width), patch)
  one_strip_is_bounded(not_taken(strip, :longitude, patch.width), patch)
}

// So more locations than the limit's searches have room for can't be a shortcut.
pub proof fn searches_have_limited_room(places: [Location], patch: Patch) {
  require has_no_repeats(places)
  decreases places.size
  claim places.size <= search_count(places, patch) * room_in(patch)

  if places.is_empty() { return }

  split_sizes(places, :latitude, patch.height)
  one_strip_is_bounded(taken(places, :latitude, patch.height), patch)
  searches_have_limited_room(not_taken(places, :latitude, patch.height), patch)
}

spec fn are_close(a: Location, b: Location, patch: Patch) -> Bool {
  -patch.height <= a.latitude - b.latitude <= patch.height
    and -patch.width <= a.longitude - b.longitude <= patch.width
}

pub spec fn is_scattered(places: [Location], patch: Patch) -> Bool {
  has_no_repeats(places) and every a in places {
    every b in places { a == b or not are_close(a, b, patch) }
  }
}

proof fn close_places_are_in_adjacent_cells(a: Location, patch: Patch) {
  claim every b: Location {
    if are_close(a, b, patch) {
      -1 <= patch.cell_of(a).0 - patch.cell_of(b).0 <= 1
        and -1 <= patch.cell_of(a).1 - patch.cell_of(b).1 <= 1
    }
  }
}

spec fn how_many_in(picked: [Location], places: [Location]) -> Int {
  picked.count(place => places.has(place))
}

proof fn split_picked(picked: [Location], places: [Location], axis: Axis, reach: Size) {
  claim how_many_in(picked, places)
    == how_many_in(picked, taken(places, axis, reach))
      + how_many_in(picked, not_taken(places, axis, reach))
}

proof fn one_search_has_one_picked(picked: [Location], places: [Location], patch: Patch) {
  require is_scattered(picked, patch), fits(places, patch)
  claim how_many_in(picked, places) <= 1

  pigeonhole_in_range(picked.filter(place => places.has(place)), _ => 0, 0, 1)
}

proof fn scattered_in_strip(picked: [Location], strip: [Location], patch: Patch) {
  require is_scattered(picked, patch), spans_at_most(strip, :latitude, patch.height)
  decreases strip.size
  claim how_many_in(picked, strip) <= searches_in_strip(strip, patch.width)

  if strip.is_empty() { return }

  split_picked(picked, strip, :longitude, patch.width)
  one_search_has_one_picked(picked, taken(strip, :longitude, patch.width), patch)
  scattered_in_strip(picked, not_taken(strip, :longitude, patch.width), patch)
}

// Wherever the strips fall, each scattered place takes a search of its own.
pub proof fn scattered_take_a_search_each(picked: [Location], places: [Location], patch: Patch) {
  require is_scattered(picked, patch)
  decreases places.size
  claim how_many_in(picked, places) <= search_count(places, patch)

  if places.is_empty() { return }

  scattered_in_strip(picked, taken(places, :latitude, patch.height), patch)
  scattered_take_a_search_each(picked, not_taken(places, :latitude, patch.height), patch)
}
