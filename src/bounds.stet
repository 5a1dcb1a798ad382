// Tells when digits that are only partly known can no longer spell a place that the hints allow.
//
// Bounds are a lowest and a highest value that something can't pass. They may be loose, which costs
// time but loses no location. Two kinds have names:
// - An extent bounds the value of one formula. extents.stet works it out from the letters' ranges.
// - A spread bounds the digits of one whole coordinate, and is built up from its terms' extents. It
//   also bounds their digit sum, which a range alone would do poorly.
//
// `may_reach` compares the two coordinates' spreads with the area and the checksums.
import ./clues { Clues, Hemispheres, Part, Range, Term, is_in_ranges, spells, total_of }
import ./coordinates {
  Axis, Digits, Location, Rectangle, digits_of, is_inside, pack, per_degree, reads_as,
}
import ./digit_sum_lemmas { digits_of_product, digits_of_sum }
import ./extents { digit_sums, extent_of }
import ./formula { Natural, digit_sum, sum_of_digits, value_of }

part bounds_proofs

// One coordinate's digits, read as a number, are from `least` to `most`. Their distance from either
// end has a digit sum of at most `slack`. So 4A7, with A in 0..9, is from 407 to 497, and has a
// slack of 9, since its distance from either end is one of 0, 10, … 90.
data Spread { least: Int, most: Int, slack: Int }

fn Spread.only(digits: Int) -> Spread { Spread { least: digits, most: digits, slack: 0 } }

// Adds a term that has one of these values. The digit sum of a product is at most the product of
// the digit sums, so that's how much the slack grows.
fn Spread.plus(self, values: Range, weight: Natural) -> Spread {
  claim every digits: Int, value: Int {
    if is_within(digits, self) and values.has(value) { is_within(digits + value * weight, result) }
  } by {
    most = digit_sums(0, values.high - values.low).high
    one_more_term(digits - @least, value - values.low, weight, most)
    one_more_term(@most - digits, values.high - value, weight, most)
  }

  if weight == 0 { return self }

  Spread {
    least: @least + values.low * weight,
    most: @most + values.high * weight,
    slack: @slack + digit_sums(0, values.high - values.low).high * digit_sum(weight),
  }
}

// A carry only lowers a digit sum, so adding a distance raises one by at most `slack`. The digits
// plus such a distance make `most`, so their digit sum is at most `slack` below that of `most`. The
// digit sum of `least` is no bound, since 100 is more than 99 and has a lower one.
fn Spread.lowest_checksum(self) -> Int { digit_sum(@most) - @slack }

// Likewise, `least` plus such a distance makes the digits. So 4A7 adds up to between 20 - 9 and
// 11 + 9.
fn Spread.highest_checksum(self) -> Int { digit_sum(@least) + @slack }

fn may_add_up(part: Part, total: Int, latitude: Spread, longitude: Spread) -> Bool {
  require latitude.least >= 0, longitude.least >= 0
  claim every place: Location {
    if is_within(digits_of(place.latitude), latitude)
        and is_within(digits_of(place.longitude), longitude)
        and part.checksum(place) == total {
      result
    }
  } by {
    checksum_is_bounded(digits_of(place.latitude), latitude)
    checksum_is_bounded(digits_of(place.longitude), longitude)
  }

  match part {
    :latitude => latitude.lowest_checksum() <= total <= latitude.highest_checksum()
    :longitude => longitude.lowest_checksum() <= total <= longitude.highest_checksum()
    :coordinates => latitude.lowest_checksum() + longitude.lowest_checksum() <= total
      and total <= latitude.highest_checksum() + longitude.highest_checksum()
  }
}

// Returns bounds on the angles that the digits from `least` to `most` spell, if they spell any.
fn angles(axis: Axis, least: Int, most: Int, is_negative: Bool) -> Range? {
  claim every digits: Int, angle: Int {
    if least <= digits <= most and reads_as(digits, axis.max_degrees, is_negative, angle) {
      result is some(range) and range.low <= angle <= range.high
    }
  }

  // Digits with 60 minutes or more fall between two degrees, and are rounded inward.
  low = least / 100_000 * per_degree + min(least % 100_000, per_degree)
  unlimited = most / 100_000 * per_degree + min(most % 100_000, per_degree - 1)
  high = min(unlimited, axis.max_degrees * per_degree)
  if low > high { return none }

  if is_negative { Range { low: -high, high: -low } } else { Range { low, high } }
}

fn overlaps(area: Rectangle, latitudes: Range, longitudes: Range) -> Bool {
  claim every place: Location {
    if latitudes.has(place.latitude)
        and longitudes.has(place.longitude)
        and is_inside(place, area) {
      result
    }
  }

  if latitudes.high < area.south_west.latitude or latitudes.low > area.north_east.latitude {
    return false
  }

  // A place on 180° may be inside under its other name.
  if longitudes.has(180 * per_degree) or longitudes.has(-180 * per_degree) { return true }

  west = area.south_west.longitude
  east = area.north_east.longitude
  if west <= east {
    west <= longitudes.high and longitudes.low <= east
  } else {
    west <= longitudes.high or longitudes.low <= east
  }
}

// Returns bounds on the values that the term can have and allows, or none if it can have none.
fn values_of(term: Term, ranges: [Range]) -> Range? {
  claim every answers: List<Int> {
    if is_in_ranges(answers, ranges)
        and value_of(term.formula, answers) is some(value)
        and term.allowed.low <= value <= term.allowed.high {
      result is some(values) and values.low <= value <= values.high
    }
  }

  extent = extent_of(term.formula, ranges) else return term.allowed
  (low, high) = (max(extent.low, term.allowed.low), min(extent.high, term.allowed.high))
  if low <= high { Range { low, high } } else { none }
}

// Returns the latitude's spread and the longitude's, or none if no answers suit every term.
fn spreads_of(settled: Int, open: [Term], ranges: [Range]) -> (Spread, Spread)? {
  claim every answers: List<Int> {
    if is_in_ranges(answers, ranges) and total_of(open, answers) is not none {
      result is some((latitude, longitude)) and fits(settled, open, answers, latitude, longitude)
    }
  }

  var latitude = Spread.only(Axis.latitude.unpack(settled))
  var longitude = Spread.only(Axis.longitude.unpack(settled))
  for at, term in open {
    invariant every answers: List<Int> {
      if is_in_ranges(answers, ranges) and total_of(open[..at], answers) is not none {
        fits(settled, open[..at], answers, latitude, longitude)
      }
    }

    values = try values_of(term, ranges)
    latitude = latitude.plus(values, Axis.latitude.unpack(term.weight))
    longitude = longitude.plus(values, Axis.longitude.unpack(term.weight))
    prove every answers: List<Int> {
      if is_in_ranges(answers, ranges) and total_of(open[..at + 1], answers) is not none {
        fits(settled, open[..at + 1], answers, latitude, longitude)
      }
    } by {
      value = value_of(term.formula, answers) else 0
      north = digits_along(:latitude, settled, open[..at], answers)
      east = digits_along(:longitude, settled, open[..at], answers)
      prove is_within(north + value * Axis.latitude.unpack(term.weight), latitude)
      prove is_within(east + value * Axis.longitude.unpack(term.weight), longitude)
    }
  }

  (latitude, longitude)
}

fn may_suit_hints(clues: Clues, latitude: Spread, longitude: Spread) -> Bool {
  claim every digits: Int, place: Location {
    if spells(clues.hemispheres, digits, place)
        and is_within(Axis.latitude.unpack(digits), latitude)
        and is_within(Axis.longitude.unpack(digits), longitude)
        and every hint in clues.hints { hint.allows(place) } {
      result
    }
  } by {
    spelled_digits(clues.hemispheres, digits, place)
  }

  Hemispheres { is_south, is_west } = clues.hemispheres
  latitudes = angles(:latitude, latitude.least, latitude.most, is_south) else return false
  longitudes = angles(:longitude, longitude.least, longitude.most, is_west) else return false
  clues.hints.all(hint => match hint {
    :area(area) => overlaps(area, latitudes, longitudes)
    :place_checksum(part, total) => may_add_up(part, total, latitude, longitude)
    :answer_checksum(_, _) => true  // It's one of the terms.
  })
}

// `settled` is the total of the digits that are known, and `open` has the terms for the rest. Only
// the answers in `ranges` are considered.
pub fn may_reach(clues: Clues, ranges: [Range], settled: Int, open: [Term]) -> Bool {
  // It never rules out a place that some answers lead to.
  claim every answers: List<Int>, place: Location {
    if is_in_ranges(answers, ranges)
        and total_of(open, answers) is some(rest)
        and spells(clues.hemispheres, settled + rest, place)
        and every hint in clues.hints { hint.allows(place) } {
      result
    }
  }

  (latitude, longitude) = spreads_of(settled, open, ranges) else return false

  // If the longitude could carry into the latitude, or borrow from it, their bounds wouldn't hold.
  // The terms of a formula line never do, and are never negative.
  if latitude.least < 0 or longitude.least < 0 or Digits.of(longitude.most) is none { return true }

  prove every answers: List<Int> {
    if total_of(open, answers) is some(rest) {
      settled + rest == pack(
        digits_along(:latitude, settled, open, answers),
        digits_along(:longitude, settled, open, answers),
      )
    }
  } by {
    halves_add_up(settled, open, answers)
  }

  may_suit_hints(clues, latitude, longitude)
}
