// Groups locations into the searches that a solver would make on the ground.
import ./coordinates { Angle, Axis, Location, per_degree }

part ground_proofs

// The side of the square that one search covers, in metres.
pub type Side = Int where 1 <= it <= 100

// How far apart one search's locations may be, in thousandths of a minute.
pub data Patch { height: Size, width: Size }

// With no patch line, each location is its own search.
pub const single_spot = Patch { height: 0, width: 0 }

const millimetres_per_thousandth = 1852

// Nearer a pole, longitudes are taken to be as far apart as they are here.
const max_latitude = 80 * per_degree

pub fn Patch.at(latitude: Angle, side: Side) -> Patch {
  degrees = F64(min(latitude.abs(), max_latitude)) / F64(per_degree)

  // For every side and latitude, this is at least 2 parts in 10^11 from a whole number, so a
  // float's rounding can't change the width.
  width = F64(side * 1000) / (F64(millimetres_per_thousandth) * degrees.to_radians().cos())
  Patch {
    height: side * 1000 / millimetres_per_thousandth,
    width: width.floor().to_int() else panic("the cosine is positive"),
  }
}

// The most locations that one search can hold.
pub fn Patch.capacity(self) -> Int {
  claim result == room_in(self)

  (@height + 1) * (@width + 1)
}

pub data Search { places: List<Location> } where places.size > 0

// Returns the place halfway between the outermost ones, rounded toward the south and the west.
pub fn Search.middle(self) -> Location {
  claim is_halfway(result.latitude, @places, :latitude)
  claim is_halfway(result.longitude, @places, :longitude)

  Location { latitude: @halfway(:latitude), longitude: @halfway(:longitude) }
}

fn Search.halfway(self, axis: Axis) -> Angle {
  claim is_halfway(result, @places, axis)

  angles = @places.map(place => place.along(axis))
  (some(low), some(high)) = (angles.min(), angles.max()) else panic("a search is never empty")
  low + (high - low) / 2
}

// Returns how many of the places, which are in order along the axis, are within reach of the first.
fn count_in_reach(places: [Location], axis: Axis, reach: Size) -> Size {
  proved require not places.is_empty(), is_in_order(places, axis)
  claim 1 <= result <= places.size and spans_at_most(places[..result], axis, reach)
  claim has_same_places(places[..result], taken(places, axis, reach))
  claim has_same_places(places[result..], not_taken(places, axis, reach))

  edge = places[0].along(axis) + reach
  places.find_where(place => place.along(axis) > edge) else places.size
}

// Divides one strip into searches, from west to east.
fn sweep(take strip: List<Location>, patch: Patch, edit made: List<Search>) {
  proved require spans_at_most(strip, :latitude, patch.height)
  proved require every search in made { fits(search.places, patch) }
  claim every search in made { fits(search.places, patch) }
  claim made.size == old made.size + searches_in_strip(old strip, patch.width)
  claim every place: Location {
    times_searched(made, place) == times_searched(old made, place) + (old strip).count_of(place)
  }

  strip.sort_by_int(place => place.longitude)
  proof order_is_ignored_in_strip(strip, old strip, patch.width)
  var start: Size = 0
  while start < strip.size {
    invariant made.size + searches_in_strip(strip[start..], patch.width)
      == old made.size + searches_in_strip(strip, patch.width)
    invariant every place: Location {
      times_searched(made, place)
        == times_searched(old made, place) + strip[..start].count_of(place)
    }

    end = start + count_in_reach(strip[start..], :longitude, patch.width)
    made.push(Search { places: strip[start..end] })
    start = end
  }
}

// Returns the searches as they're made, strip by strip from south to north.
pub fn searches(take places: List<Location>, patch: Patch) -> List<Search> {
  claim result.size == search_count(old places, patch)
  claim every place: Location {
    times_searched(result, place) == (old places).count_of(place)
  }

  claim every search in result { fits(search.places, patch) }

  places.sort_by_int(place => place.latitude)
  proof order_is_ignored(places, old places, patch)
  var made = List<Search>(), start: Size = 0
  while start < places.size {
    invariant made.size + search_count(places[start..], patch) == search_count(places, patch)
    invariant every place: Location {
      times_searched(made, place) == places[..start].count_of(place)
    }

    end = start + count_in_reach(places[start..], :latitude, patch.height)
    spec left = places[start..]
    proof order_is_ignored_in_strip(
      places[start..end],
      taken(left, :latitude, patch.height),
      patch.width,
    )
    sweep(places[start..end], patch, edit made)
    start = end
  }

  made
}

// Returns some of the places, no two of which fit in one search. So however many other locations
// join them, they take a search each. That can't be said of `searches`, whose strips may shift.
pub fn scattered(take places: List<Location>, patch: Patch) -> List<Location> {
  claim every place in result { (old places).has(place) }
  claim is_scattered(result, patch)

  // Any order would be right, but this one picks the most from a row or a column.
  places.sort_by_int(place => place.longitude)
  places.sort_by_int(place => place.latitude)

  // The ground is divided into patches, and a place can only clash in its own or the eight around.
  var picked = Map<(Int, Int), Location>()
  for place in places {
    invariant every cell, other in picked { cell == patch.cell_of(other) and places.has(other) }
    invariant every a_cell, a in picked {
      every b_cell, b in picked { a_cell == b_cell or not are_close(a, b, patch) }
    }

    proof close_places_are_in_adjacent_cells(place, patch)
    (row, column) = patch.cell_of(place)
    clashes = [0, -1, 1].any(north => [0, -1, 1].any(east => {
      picked.get((row + north, column + east)) is some(other) and patch.holds_both(place, other)
    }))

    if not clashes { picked[(row, column)] = place }
  }

  picked.values()
}

fn Patch.cell_of(self, place: Location) -> (Int, Int) {
  (Int(place.latitude).floor_div(@height + 1), Int(place.longitude).floor_div(@width + 1))
}

fn Patch.holds_both(self, a: Location, b: Location) -> Bool {
  (a.latitude - b.latitude).abs() <= @height and (a.longitude - b.longitude).abs() <= @width
}
