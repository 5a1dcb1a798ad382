// Groups locations into the searches that a solver would make on the ground.
import ./coordinates { Angle, Axis, Location, per_degree }

// The side of the square that one search covers, in metres.
pub type Side = Int where 1 <= it <= 100

// How far apart one search's locations may be, in thousandths of a minute.
pub data Patch { height: Size, width: Size }

// With no patch line, each location is its own search.
pub const single_spot = Patch { height: 0, width: 0 }

const millimetres_per_thousandth = 1852

// Nearer a pole, longitudes are taken to be as far apart as they are here.
const max_latitude = 80 * per_degree

pub fn Patch.at(latitude: Angle, side: Side) -> Patch {
  degrees = F64(min(latitude.abs(), max_latitude)) / F64(per_degree)

  // For every side and latitude, this is at least 2 parts in 10^11 from a whole number, so a
  // float's rounding can't change the width.
  width = F64(side * 1000) / (F64(millimetres_per_thousandth) * degrees.to_radians().cos())
  Patch {
    height: side * 1000 / millimetres_per_thousandth,
    width: width.floor().to_int() else panic("the cosine is positive"),
  }
}

// The most locations that one search can hold.
pub fn Patch.capacity(self) -> Int { (@height + 1) * (@width + 1) }

pub data Search { places: List<Location> } where places.size > 0

// Returns the place halfway between the outermost ones, rounded toward the south and the west.
pub fn Search.middle(self) -> Location {
  Location { latitude: @halfway(:latitude), longitude: @halfway(:longitude) }
}

fn Search.halfway(self, axis: Axis) -> Angle {
  var low = @places[0].along(axis), high = low
  for place in @places {
    low = min(low, place.along(axis))
    high = max(high, place.along(axis))
  }

  low + (high - low) / 2
}

// Returns how many of the places, which are in order along the axis, are within reach of the first.
fn count_in_reach(places: [Location], axis: Axis, reach: Size) -> Size {
  edge = places[0].along(axis) + reach
  places.find_where(place => place.along(axis) > edge) else places.size
}

// Divides one strip into searches, from west to east.
fn sweep(take strip: List<Location>, width: Size, edit searches: List<Search>) {
  strip.sort_by_int(place => place.longitude)
  var start: Size = 0
  while start < strip.size {
    end = start + count_in_reach(strip[start..], :longitude, width)
    searches.push(Search { places: strip[start..end] })
    start = end
  }
}

// Returns the searches as they're made, strip by strip from south to north.
pub fn searches(take places: List<Location>, patch: Patch) -> List<Search> {
  places.sort_by_int(place => place.latitude)
  var made = List<Search>(), start: Size = 0
  while start < places.size {
    end = start + count_in_reach(places[start..], :latitude, patch.height)
    sweep(places[start..end], patch.width, edit made)
    start = end
  }

  made
}
