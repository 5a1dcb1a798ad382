// Facts about digit sums, for the proofs about checksums.
import ./formula { sum_of_digits }

// A number's digits can be added up in two parts, which are split where `place_value` says.
pub proof fn split_digits(number: Int, place_value: Int) {
  require number >= 0, place_value is 100 | 1000
  claim sum_of_digits(number)
    == sum_of_digits(number / place_value) + sum_of_digits(number % place_value)
}

// A carry only lowers a digit sum.
pub proof fn digits_of_sum(a: Int, b: Int, carry: Int) {
  require a >= 0, b >= 0, 0 <= carry <= 1
  claim sum_of_digits(a + b + carry) <= sum_of_digits(a) + sum_of_digits(b) + carry
  decreases a + b

  if a + b > 0 {
    digits_of_sum(a / 10, b / 10, (a % 10 + b % 10 + carry) / 10)
  }
}

pub proof fn digits_of_product(a: Int, b: Int) {
  require a >= 0, b >= 0
  claim sum_of_digits(a * b) <= sum_of_digits(a) * sum_of_digits(b)
  decreases b

  if b == 0 { return }
  if b % 10 == 0 {
    digits_of_product(a, b / 10)
  } else {
    digits_of_product(a, b - 1)
    digits_of_sum(a * (b - 1), a, 0)
  }
}
