// Why a spread holds whatever the open terms come to, and why it bounds a checksum.
part of bounds

spec fn is_within(digits: Int, spread: Spread) -> Bool {
  spread.least <= digits <= spread.most
    and sum_of_digits(digits - spread.least) <= spread.slack
    and sum_of_digits(spread.most - digits) <= spread.slack
}

// One coordinate's digits, if nothing is carried between the two.
spec fn digits_along(axis: Axis, settled: Int, terms: [Term], answers: [Int]) -> Int {
  term = terms.last() else return axis.unpack(settled)
  digits_along(axis, settled, terms[..terms.size - 1], answers)
    + (value_of(term.formula, answers) else 0) * axis.unpack(term.weight)
}

spec fn fits(
  settled: Int,
  terms: [Term],
  answers: [Int],
  latitude: Spread,
  longitude: Spread,
) -> Bool {
  is_within(digits_along(:latitude, settled, terms, answers), latitude)
    and is_within(digits_along(:longitude, settled, terms, answers), longitude)
}

proof fn halves_add_up(settled: Int, terms: [Term], answers: [Int]) {
  spec latitude = digits_along(:latitude, settled, terms, answers)
  spec longitude = digits_along(:longitude, settled, terms, answers)

  claim if total_of(terms, answers) is some(rest) { settled + rest == pack(latitude, longitude) }

  term = terms.last() else return
  halves_add_up(settled, terms[..terms.size - 1], answers)
  value = value_of(term.formula, answers) else return
  prove value * term.weight
    == pack(value * Axis.latitude.unpack(term.weight), value * Axis.longitude.unpack(term.weight))
}

proof fn one_more_term(before: Int, value: Int, weight: Int, most: Int) {
  require before >= 0, value >= 0, weight >= 0, sum_of_digits(value) <= most
  claim value * weight >= 0
  claim sum_of_digits(before + value * weight)
    <= sum_of_digits(before) + most * sum_of_digits(weight)

  digits_of_product(value, weight)
  digits_of_sum(before, value * weight, 0)
}

proof fn checksum_is_bounded(digits: Int, spread: Spread) {
  require spread.least >= 0, is_within(digits, spread)
  claim sum_of_digits(spread.most) - spread.slack <= sum_of_digits(digits)
  claim sum_of_digits(digits) <= sum_of_digits(spread.least) + spread.slack

  digits_of_sum(spread.least, digits - spread.least, 0)
  digits_of_sum(digits, spread.most - digits, 0)
}

proof fn spelled_digits(hemispheres: Hemispheres, digits: Int, place: Location) {
  require spells(hemispheres, digits, place)
  claim digits_of(place.latitude) == Axis.latitude.unpack(digits)
  claim digits_of(place.longitude) == Axis.longitude.unpack(digits)
}
