// What a solver knows: the range of each unknown, the formulas for the digits, and the hints.
import ./coordinates { Axis, Location, Rectangle, digits_of }
import ./formula { Formula, digit_sum }

// Both ends are included.
pub data Range { low: Int, high: Int } where low <= high

pub fn Range.only(value: Int) -> Range { Range { low: value, high: value } }

pub fn Range.has(self, value: Int) -> Bool { @low <= value <= @high }

// A formula that has to come out within a range. The digits of both coordinates are treated as one
// long number, and a term adds its value times its weight to that.
pub data Term { formula: Formula, allowed: Range, weight: Int }

// The longitude has the last eight digits of that number, and the latitude has those before them.
pub const latitude_weight = 100_000_000

pub data Hemispheres { is_south: Bool, is_west: Bool }

// Returns the location that the digits of both coordinates spell, if there is one.
pub fn Hemispheres.locate(self, digits: Int) -> Location? {
  north_south = try coordinates.Digits.of(digits / latitude_weight)
  east_west = try coordinates.Digits.of(digits % latitude_weight)
  Location {
    latitude: try Axis.latitude.angle(north_south, @is_south),
    longitude: try Axis.longitude.angle(east_west, @is_west),
  }
}

// The digits that a checksum adds up.
pub type Part = coordinates | latitude | longitude

pub fn Part.checksum(self, place: Location) -> Int {
  match self {
    :latitude => digit_sum(digits_of(place.latitude))
    :longitude => digit_sum(digits_of(place.longitude))
    :coordinates => digit_sum(digits_of(place.latitude)) + digit_sum(digits_of(place.longitude))
  }
}

pub type Hint = area(Rectangle) | place_checksum(Part, Int) | answer_checksum(Formula, Int)

// A hint about the answers allows any place. Its `term` tests it instead.
pub fn Hint.allows(self, place: Location) -> Bool {
  match self {
    :area(rectangle) => rectangle.contains(place)
    :place_checksum(part, total) => part.checksum(place) == total
    :answer_checksum(_, _) => true
  }
}

// A checksum of the answers is a term that has one allowed value, and adds no digit.
pub fn Hint.term(self) -> Term? {
  :answer_checksum(formula, total) = self else return none
  Term { formula, allowed: Range.only(total), weight: 0 }
}

pub data Clues {
  ranges: List<Range>,  // There's one for each unknown. A solved unknown's has just its answer.
  hemispheres: Hemispheres,
  digits: List<Term>,
  hints: List<Hint>,
} where ranges.size > 0
