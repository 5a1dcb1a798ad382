// Places on the earth, in the degrees and decimal minutes that geocachers use.
import ./digit_sum_lemmas { split_digits }
import ./formula { sum_of_digits }

// An angle in thousandths of a minute, which is negative to the south and to the west.
pub type Angle = Int where -180 * per_degree <= it <= 180 * per_degree

pub const per_degree = 60_000

// An angle's digits, read as one number: 51° 28.437 is 5_128_437.
pub type Digits = Int where 0 <= it < 100_000_000

pub table Axis | max_degrees: Int | degree_digits: Int | positive: Str | negative: Str {
  latitude     | 90               | 2                  | "N"           | "S"
  longitude    | 180              | 3                  | "E"           | "W"
}

// The digits of both coordinates are packed into one number, with the longitude's eight last. So
// 51° 28.437 and 3° 01.265 are 51_28_437_003_01_265, and a formula's terms have just one total.
//
// This is what the last digit of the axis is worth in that number.
pub fn Axis.weight(self) -> Int {
  match self {
    :latitude => 100_000_000
    :longitude => 1
  }
}

// Returns this axis's digits from a packed number.
pub fn Axis.unpack(self, packed: Int) -> Int {
  match self {
    :latitude => packed / Axis.latitude.weight()
    :longitude => packed % Axis.latitude.weight()
  }
}

// Returns none for digits that spell no angle, such as those with 60 minutes or more.
pub fn Axis.angle(self, digits: Digits, is_negative: Bool) -> Angle? {
  claim (result is not none) == (digits % 100_000 < 60_000 and digits <= @max_degrees * 100_000)
  claim if result is some(angle) { digits_of(angle) == digits }
  claim if result is some(angle) and angle != 0 { (angle < 0) == is_negative }

  thousandths = digits % 100_000
  size = digits / 100_000 * per_degree + thousandths
  if thousandths >= per_degree or size > @max_degrees * per_degree { return none }

  if is_negative { -size } else { size }
}

pub fn digits_of(angle: Angle) -> Digits {
  claim sum_of_digits(result) == digit_total(angle) by {
    // Split off the decimals.
    split_digits(result, 1000)

    // Then split the minutes from the degrees.
    split_digits(result / 1000, 100)
  }

  angle.abs() / per_degree * 100_000 + angle.abs() % per_degree
}

fn Axis.format(self, angle: Angle) -> Text {
  hemisphere = if angle < 0 { @negative } else { @positive }
  degrees = (angle.abs() / per_degree).zero_pad(@degree_digits)
  thousandths = angle.abs() % per_degree
  "{hemisphere} {degrees} {(thousandths / 1000).zero_pad(2)}.{(thousandths % 1000).zero_pad(3)}"
}

pub data Location { latitude: Angle, longitude: Angle }

pub Location is Shown {
  fn text(self) -> Text {
    "{Axis.latitude.format(@latitude)} {Axis.longitude.format(@longitude)}"
  }
}

pub fn Location.along(self, axis: Axis) -> Angle {
  match axis {
    :latitude => @latitude
    :longitude => @longitude
  }
}

// E 180 and W 180 are the same meridian, so a place there has two names.
fn Location.is_on_180(self) -> Bool { @longitude.abs() == 180 * per_degree }

pub fn Location.is_at(self, other: Location) -> Bool {
  claim result == is_same_place(self, other)

  @latitude == other.latitude
    and (@longitude == other.longitude or (@is_on_180() and other.is_on_180()))
}

// Going east, it's at most 180° from the first place to the second. From W 180 to E 180 is 360°.
pub fn is_within_half_circle(west: Location, east: Location) -> Bool {
  gap = east.longitude - west.longitude
  0 <= gap <= 180 * per_degree or gap <= -180 * per_degree
}

// A wider one would be what's left of the earth when its sides are given the wrong way around.
pub data Rectangle { south_west: Location, north_east: Location }
  where is_within_half_circle(south_west, north_east)

// The edges are inside. A rectangle runs eastward from its first corner, so it can cross 180°.
pub fn Rectangle.contains(self, place: Location) -> Bool {
  claim result == is_inside(place, self)

  is_between_sides = @spans(place.longitude) or (place.is_on_180() and @spans(-place.longitude))
  is_between_sides and @south_west.latitude <= place.latitude <= @north_east.latitude
}

fn Rectangle.spans(self, longitude: Angle) -> Bool {
  west = @south_west.longitude
  east = @north_east.longitude
  if west <= east { west <= longitude <= east } else { west <= longitude or longitude <= east }
}

// The rest of this file says what the coordinates mean, for the claims. It shares no function or
// constant with the code above, so that one slip can't change both.

// The digits, read as DDD MM.ddd, are a real angle of at most `max_degrees`, and it's this one.
pub spec fn reads_as(digits: Int, max_degrees: Int, is_negative: Bool, angle: Int) -> Bool {
  degrees = digits / 100_000
  minutes = digits / 1000 % 100
  size = (degrees * 60 + minutes) * 1000 + digits % 1000

  digits >= 0
    and minutes < 60
    and size <= max_degrees * 60 * 1000
    and angle == if is_negative { -size } else { size }
}

pub spec fn pack(latitude: Int, longitude: Int) -> Int { latitude * 100_000_000 + longitude }

// Longitudes that are a full circle apart are the same meridian.
pub spec fn is_same_place(a: Location, b: Location) -> Bool {
  a.latitude == b.latitude and (a.longitude - b.longitude) % (360 * 60 * 1000) == 0
}

// Walking east from the rectangle's west side, you reach the place no later than its east side.
pub spec fn is_inside(place: Location, area: Rectangle) -> Bool {
  full_circle = 360 * 60 * 1000
  to_place = (place.longitude - area.south_west.longitude).floor_mod(full_circle)
  gap = area.north_east.longitude - area.south_west.longitude
  to_east_side = if gap < 0 { gap + full_circle } else { gap }

  to_place <= to_east_side
    and place.latitude >= area.south_west.latitude
    and place.latitude <= area.north_east.latitude
}

// No place in a rectangle is more than 180° east of its west side. Swapping its sides is always
// noticed, unless they're written with the same longitude or are on opposite meridians.
pub proof fn no_rectangle_is_inside_out(area: Rectangle, place: Location) {
  claim if is_inside(place, area) {
    (place.longitude - area.south_west.longitude).floor_mod(360 * 60 * 1000) <= 180 * 60 * 1000
  }

  claim is_within_half_circle(area.north_east, area.south_west)
    == ((area.north_east.longitude - area.south_west.longitude) is 0 | 10_800_000 | -10_800_000)
}

// The total of the digits in DDD MM.ddd.
pub spec fn digit_total(angle: Angle) -> Int {
  size = angle.abs()
  sum_of_digits(size / 1000 / 60) + sum_of_digits(size / 1000 % 60) + sum_of_digits(size % 1000)
}
