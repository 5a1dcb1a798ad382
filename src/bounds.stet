// Tells when digits that are only partly known can no longer spell a place in the area.
import ./clues { Hemispheres, Range, Term, latitude_weight, spells, total_of }
import ./coordinates { Axis, Location, Rectangle, is_inside, per_degree, reads_as }

// The terms add from `least` to `most` to the digits. Of what they add beyond `least`, at most
// `longitude_slack` goes to the longitude.
data Spread { least: Int, most: Int, longitude_slack: Int }

spec fn is_within(total: Int, spread: Spread) -> Bool {
  spread.least <= total <= spread.most
    and (total - spread.least) % latitude_weight <= spread.longitude_slack
}

fn spread_of(terms: [Term]) -> Spread {
  claim every guess: List<Int> {
    if total_of(terms, guess) is some(total) { is_within(total, result) }
  }

  var spread = Spread { least: 0, most: 0, longitude_slack: 0 }
  for at, Term { allowed, weight, .. } in terms {
    invariant every guess: List<Int> {
      if total_of(terms[..at], guess) is some(total) { is_within(total, spread) }
    }

    spread.least += allowed.low * weight
    spread.most += allowed.high * weight
    spread.longitude_slack += (allowed.high - allowed.low) * (weight % latitude_weight)
  }

  spread
}

// Returns bounds on the angles that the digits from `least` to `most` spell, if they spell any.
fn angles(axis: Axis, least: Int, most: Int, is_negative: Bool) -> Range? {
  claim every digits: Int, angle: Int {
    if least <= digits <= most and reads_as(digits, axis.max_degrees, is_negative, angle) {
      result is some(range) and range.low <= angle <= range.high
    }
  }

  // Digits with 60 minutes or more fall between two degrees, and are rounded inward.
  low = least / 100_000 * per_degree + min(least % 100_000, per_degree)
  unlimited = most / 100_000 * per_degree + min(most % 100_000, per_degree - 1)
  high = min(unlimited, axis.max_degrees * per_degree)
  if low > high { return none }

  if is_negative { Range { low: -high, high: -low } } else { Range { low, high } }
}

fn overlaps(area: Rectangle, latitudes: Range, longitudes: Range) -> Bool {
  claim every place: Location {
    if latitudes.has(place.latitude)
        and longitudes.has(place.longitude)
        and is_inside(place, area) {
      result
    }
  }

  if latitudes.high < area.south_west.latitude or latitudes.low > area.north_east.latitude {
    return false
  }

  // A place on 180° may be inside under its other name.
  if longitudes.has(180 * per_degree) or longitudes.has(-180 * per_degree) { return true }

  west = area.south_west.longitude
  east = area.north_east.longitude
  if west <= east {
    west <= longitudes.high and longitudes.low <= east
  } else {
    west <= longitudes.high or longitudes.low <= east
  }
}

// `settled` is the total of the digits that are known, and `open` has the terms for the rest.
pub fn may_reach(area: Rectangle, hemispheres: Hemispheres, settled: Int, open: [Term]) -> Bool {
  // It never rules out a place that some guess leads to.
  claim every guess: List<Int>, place: Location {
    if total_of(open, guess) is some(rest)
        and spells(hemispheres, settled + rest, place)
        and is_inside(place, area) {
      result
    }
  }

  spread = spread_of(open)
  least = settled + spread.least
  most = settled + spread.most
  latitudes = angles(
    :latitude,
    least / latitude_weight,
    most / latitude_weight,
    hemispheres.is_south,
  ) else return false

  // If the longitude could carry into the latitude, its bounds wouldn't hold. The terms of a
  // formula line never do.
  lowest = least.floor_mod(latitude_weight)
  highest = lowest + spread.longitude_slack
  if highest >= latitude_weight { return true }

  longitudes = angles(:longitude, lowest, highest, hemispheres.is_west) else return false
  overlaps(area, latitudes, longitudes)
}
