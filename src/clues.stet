// What a solver knows: the range of each unknown, the formulas for the digits, and the hints.
import ./coordinates { Axis, Location, Rectangle, digit_total, digits_of, is_inside, reads_as }
import ./formula { Formula, Natural, digit_sum, value_of }

// Both ends are included.
pub data Range { low: Int, high: Int } where low <= high

pub fn Range.only(value: Int) -> Range { Range { low: value, high: value } }

pub fn Range.has(self, value: Int) -> Bool { @low <= value <= @high }

// A formula that has to come out within a range. It adds its value times its weight to the packed
// digits of both coordinates, which are described at `Axis.weight`.
pub data Term { formula: Formula, allowed: Range, weight: Natural }

// The coordinate whose digits the term fills. A checksum's term fills none.
pub fn Term.axis(self) -> Axis? { Axis.all.first_where(axis => axis.unpack(@weight) > 0) }

pub data Hemispheres { is_south: Bool, is_west: Bool }

// Returns the location that the packed digits spell, if there is one.
pub fn Hemispheres.locate(self, digits: Int) -> Location? {
  claim every place: Location { (result == place) == spells(self, digits, place) }
  claim if result is some(place) {
    digits == coordinates.pack(digits_of(place.latitude), digits_of(place.longitude))
  }

  north_south = try coordinates.Digits.of(Axis.latitude.unpack(digits))
  east_west = try coordinates.Digits.of(Axis.longitude.unpack(digits))
  Location {
    latitude: try Axis.latitude.angle(north_south, @is_south),
    longitude: try Axis.longitude.angle(east_west, @is_west),
  }
}

// The digits that a checksum adds up.
pub type Part = coordinates | latitude | longitude

pub fn Part.checksum(self, place: Location) -> Int {
  claim result == checksum_of(self, place)

  match self {
    :latitude => digit_sum(digits_of(place.latitude))
    :longitude => digit_sum(digits_of(place.longitude))
    :coordinates => digit_sum(digits_of(place.latitude)) + digit_sum(digits_of(place.longitude))
  }
}

pub type Hint = area(Rectangle) | place_checksum(Part, Int) | answer_checksum(Formula, Int)

// A hint about the answers allows any place. Its `term` tests it instead.
pub fn Hint.allows(self, place: Location) -> Bool {
  match self {
    :area(rectangle) => rectangle.contains(place)
    :place_checksum(part, total) => part.checksum(place) == total
    :answer_checksum(_, _) => true
  }
}

// A checksum of the answers is a term that has one allowed value, and adds no digit.
pub fn Hint.term(self) -> Term? {
  :answer_checksum(formula, total) = self else return none
  Term { formula, allowed: Range.only(total), weight: 0 }
}

pub data Clues {
  ranges: List<Range>,  // There's one for each unknown. A solved unknown's has just its answer.
  hemispheres: Hemispheres,
  digits: List<Term>,
  hints: List<Hint>,
} where ranges.size > 0

pub fn Clues.has_constant_digits(self) -> Bool {
  claim if result {
    every a: Location, b: Location {
      if is_possible(self, a) and is_possible(self, b) { a == b }
    }
  } by {
    constant_total(@digits)
  }

  @digits.all(term => term.formula.is_constant())
}

// The rest of this file says what the clues mean, for the claims about them. `answers` has
// one answer for each unknown, which needn't be the true one.

pub spec fn is_in_ranges(answers: [Int], ranges: [Range]) -> Bool {
  answers.size == ranges.size and every at in 0..ranges.size { ranges[at].has(answers[at]) }
}

// The weighted total of the terms, or none if one of them has no value or is out of range.
pub spec fn total_of(terms: [Term], answers: [Int]) -> Int? {
  term = terms.last() else return 0
  before = total_of(terms[..terms.size - 1], answers) else return none
  value = value_of(term.formula, answers) else return none
  if term.allowed.low <= value <= term.allowed.high { before + value * term.weight } else { none }
}

pub proof fn one_bad_term_spoils_all(terms: [Term], at: Size) {
  require at < terms.size
  claim every answers: List<Int> {
    if total_of(terms[..at + 1], answers) is none { total_of(terms, answers) is none }
  }
}

proof fn constant_total(terms: [Term]) {
  require every term in terms { term.formula.is_constant() }
  claim every answers: List<Int> { total_of(terms, answers) == total_of(terms, []) }

  if not terms.is_empty() { constant_total(terms[..terms.size - 1]) }
}

// The last eight digits are the place's longitude, and those before them are its latitude.
pub spec fn spells(hemispheres: Hemispheres, digits: Int, place: Location) -> Bool {
  reads_as(digits / 100_000_000, 90, hemispheres.is_south, place.latitude)
    and reads_as(digits % 100_000_000, 180, hemispheres.is_west, place.longitude)
}

spec fn checksum_of(part: Part, place: Location) -> Int {
  (if part == :longitude { 0 } else { digit_total(place.latitude) })
    + (if part == :latitude { 0 } else { digit_total(place.longitude) })
}

pub spec fn agrees_with(hint: Hint, answers: [Int], place: Location) -> Bool {
  match hint {
    :area(rectangle) => is_inside(place, rectangle)
    :place_checksum(part, total) => checksum_of(part, place) == total
    :answer_checksum(formula, total) => value_of(formula, answers) is some(value) and value == total
  }
}

// A solver with these answers arrives at this place, and no clue tells them that they're wrong.
pub spec fn leads_to(clues: Clues, answers: [Int], place: Location) -> Bool {
  is_in_ranges(answers, clues.ranges)
    and total_of(clues.digits, answers) is some(digits)
    and spells(clues.hemispheres, digits, place)
    and every hint in clues.hints { agrees_with(hint, answers, place) }
}

pub spec fn is_possible(clues: Clues, place: Location) -> Bool {
  any answers: List<Int> { leads_to(clues, answers, place) }
}
