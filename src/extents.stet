// Works out a formula's extent, which is how low and how high it can come out, without trying any
// answers.
import ./clues { Range, is_in_ranges }
import ./formula { Formula, Natural, Operator, digit_sum, exact_result, sum_of_digits, value_of }

// Returns none if the ends don't fit in an Int.
fn between(low: i128, high: i128) -> Range? {
  Range { low: try Int.of(low), high: try Int.of(high) }
}

// How far from zero a value in the range can be.
pub fn magnitude(range: Range) -> i128 { max(-i128(range.low), i128(range.high)) }

// Returns bounds on the digit sums of the numbers from `low` to `high`.
pub fn digit_sums(low: Natural, high: Natural) -> Range {
  require low <= high
  claim every number in low..=high { result.low <= sum_of_digits(number) <= result.high }

  if low / 10 == high / 10 { return Range { low: digit_sum(low), high: digit_sum(high) } }

  leading = digit_sums(low / 10, high / 10)
  Range { low: leading.low, high: leading.high + 9 }
}

fn products(left: Range, right: Range) -> Range? {
  claim if result is some(extent) {
    every a: Int, b: Int {
      if left.has(a) and right.has(b) { extent.low <= a * b <= extent.high }
    }
  }

  (p, q) = (i128(left.low) * right.low, i128(left.low) * right.high)
  (r, s) = (i128(left.high) * right.low, i128(left.high) * right.high)
  between(min(min(p, q), min(r, s)), max(max(p, q), max(r, s)))
}

fn quotients(left: Range, right: Range) -> Range? {
  claim if result is some(extent) {
    every a: Int, b: Int {
      if left.has(a) and right.has(b) and b != 0 { extent.low <= a.floor_div(b) <= extent.high }
    }
  }

  if 0 < right.low == right.high {
    return Range { low: left.low.floor_div(right.low), high: left.high.floor_div(right.low) }
  }

  between(-magnitude(left), magnitude(left))
}

fn remainders(left: Range, right: Range) -> Range {
  claim every a: Int, b: Int {
    if left.has(a) and right.has(b) and b != 0 { result.low <= a.floor_mod(b) <= result.high }
  }

  divisor = right.low
  if 0 < divisor == right.high and left.low.floor_div(divisor) == left.high.floor_div(divisor) {
    return Range { low: left.low.floor_mod(divisor), high: left.high.floor_mod(divisor) }
  }

  Range { low: min(right.low, -1) + 1, high: max(right.high, 1) - 1 }
}

fn combine(operator: Operator, left: Range, right: Range) -> Range? {
  claim if result is some(extent) {
    every a: Int, b: Int {
      if left.has(a) and right.has(b) and exact_result(operator, a, b) is some(value) {
        extent.low <= value <= extent.high
      }
    }
  }

  match operator {
    :add => between(i128(left.low) + right.low, i128(left.high) + right.high)
    :subtract => between(i128(left.low) - right.high, i128(left.high) - right.low)
    :multiply => products(left, right)
    :divide_exactly | :divide_down => quotients(left, right)
    :remainder => remainders(left, right)
  }
}

// Returns bounds on the formula's value, or none if a step of it might overflow. They may be loose.
pub fn extent_of(formula: Formula, ranges: [Range]) -> Range? {
  claim if result is some(extent) {
    every answers: List<Int> {
      if is_in_ranges(answers, ranges) and value_of(formula, answers) is some(value) {
        extent.low <= value <= extent.high
      }
    }
  }

  match formula {
    :number(number) => Range.only(number)
    :unknown(unknown) => ranges[unknown]
    :digit_sum(inner) => {
      numbers = try extent_of(inner, ranges)
      digit_sums(max(numbers.low, 0), max(numbers.high, 0))
    }
    :binary(operator, left, right) =>
      combine(operator, try extent_of(left, ranges), try extent_of(right, ranges))
  }
}
