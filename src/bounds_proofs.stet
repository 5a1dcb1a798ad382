// Why a spread holds whatever the open terms come to, and why it bounds a checksum.
part of bounds

spec fn is_within(digits: Int, spread: Spread) -> Bool {
  spread.least <= digits <= spread.most
    and sum_of_digits(digits - spread.least) <= spread.slack
    and sum_of_digits(spread.most - digits) <= spread.slack
}

// The latitude's digits, if nothing is carried over from the longitude's.
spec fn north_south(settled: Int, terms: [Term], answers: [Int]) -> Int {
  term = terms.last() else return settled / latitude_weight
  north_south(settled, terms[..terms.size - 1], answers)
    + (value_of(term.formula, answers) else 0) * (term.weight / latitude_weight)
}

spec fn east_west(settled: Int, terms: [Term], answers: [Int]) -> Int {
  term = terms.last() else return settled % latitude_weight
  east_west(settled, terms[..terms.size - 1], answers)
    + (value_of(term.formula, answers) else 0) * (term.weight % latitude_weight)
}

spec fn fits(
  settled: Int,
  terms: [Term],
  answers: [Int],
  latitude: Spread,
  longitude: Spread,
) -> Bool {
  is_within(north_south(settled, terms, answers), latitude)
    and is_within(east_west(settled, terms, answers), longitude)
}

proof fn halves_add_up(settled: Int, terms: [Term], answers: [Int]) {
  claim if total_of(terms, answers) is some(rest) {
    settled + rest
      == north_south(settled, terms, answers) * latitude_weight + east_west(settled, terms, answers)
  }

  term = terms.last() else return
  halves_add_up(settled, terms[..terms.size - 1], answers)
  value = value_of(term.formula, answers) else return
  prove value * term.weight
    == value * (term.weight / latitude_weight) * latitude_weight
      + value * (term.weight % latitude_weight)
}

proof fn one_more_term(before: Int, value: Int, weight: Int, most: Int) {
  require before >= 0, value >= 0, weight >= 0, sum_of_digits(value) <= most
  claim value * weight >= 0
  claim sum_of_digits(before + value * weight)
    <= sum_of_digits(before) + most * sum_of_digits(weight)

  digits_of_product(value, weight)
  digits_of_sum(before, value * weight, 0)
}

proof fn checksum_is_bounded(digits: Int, spread: Spread) {
  require spread.least >= 0, is_within(digits, spread)
  claim sum_of_digits(spread.most) - spread.slack <= sum_of_digits(digits)
  claim sum_of_digits(digits) <= sum_of_digits(spread.least) + spread.slack

  digits_of_sum(spread.least, digits - spread.least, 0)
  digits_of_sum(digits, spread.most - digits, 0)
}

proof fn spelled_digits(hemispheres: Hemispheres, digits: Int, place: Location) {
  require spells(hemispheres, digits, place)
  claim digits_of(place.latitude) == digits / latitude_weight
  claim digits_of(place.longitude) == digits % latitude_weight
}
