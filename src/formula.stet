// The arithmetic that turns answers into digits.

pub type Formula =
  | number(Int)
  | unknown(Size)  // The unknown's position in the puzzle's list.
  | digit_sum(Formula)
  | binary(Operator, Formula, Formula)

pub type Operator = add | subtract | multiply | divide_exactly | divide_down | remainder

// A value didn't fit in an Int. Dropping those answers instead could lose a location.
pub data Overflow {}

pub type Natural = Int where it >= 0

pub spec fn sum_of_digits(number: Int) -> Int {
  claim result >= 0

  if number <= 0 { 0 } else { number % 10 + sum_of_digits(number / 10) }
}

pub spec fn exact_result(operator: Operator, left: Int, right: Int) -> Int? {
  match operator {
    :add => left + right
    :subtract => left - right
    :multiply => left * right
    :divide_exactly => if right != 0 and left % right == 0 { left / right } else { none }
    :divide_down => if right != 0 { left.floor_div(right) } else { none }
    :remainder => if right != 0 { left.floor_mod(right) } else { none }
  }
}

// What a formula means, in arithmetic that can't overflow. `answers` has one for each unknown.
pub spec fn value_of(formula: Formula, answers: [Int]) -> Int? {
  match formula {
    :number(number) => number
    :unknown(unknown) => if unknown < answers.size { answers[unknown] } else { none }
    :digit_sum(inner) => {
      number = value_of(inner, answers) else return none
      if number >= 0 { sum_of_digits(number) } else { none }
    }
    :binary(operator, left, right) => {
      a = value_of(left, answers) else return none
      b = value_of(right, answers) else return none
      exact_result(operator, a, b)
    }
  }
}

pub fn digit_sum(number: Natural) -> Int {
  claim result == sum_of_digits(number)

  var rest = number, total = 0
  while rest > 0 {
    total += rest % 10
    rest /= 10
  }

  total
}

// Returns none where a solver would see that the answers are wrong, as when a division doesn't come
// out even.
fn Operator.apply(self, left: Int, right: Int) -> Int? {
  claim if succeeds { result == exact_result(self, left, right) }
  claim fails
    == (exact_result(self, left, right) is some(exact)
      and not (Int.min_value() <= exact <= Int.max_value()))

  match self {
    :add => left.checked_add(right) else fail Overflow {}
    :subtract => left.checked_sub(right) else fail Overflow {}
    :multiply => left.checked_mul(right) else fail Overflow {}
    :divide_exactly | :divide_down | :remainder if right == 0 => none
    :divide_exactly | :divide_down if right == -1 and left == Int.min_value() => fail Overflow {}
    :divide_exactly => if left.floor_mod(right) == 0 { left.floor_div(right) } else { none }
    :divide_down => left.floor_div(right)
    :remainder => left.floor_mod(right)
  }
}

proof fn same_remainder(known: Int, rest: Formula, modulus: Int) {
  require 0 < modulus <= known
  claim every answers: List<Int> {
    if value_of(rest, answers) is some(value) {
      (known % modulus + value).floor_mod(modulus) == (known + value).floor_mod(modulus)
    }
  }
}

// Returns a formula for `dividend % divisor`. (13+A)%10 becomes (3+A)%10, so that the enumeration
// sees that they're the same.
//
// It only looks for a known number at the front of a sum, which is where `sums.rearranged` puts it.
// A sum in any other order is left as it is, which costs time but changes no count.
fn reduced_remainder(take dividend: Formula, take divisor: Formula) -> Formula {
  claim every answers: List<Int> {
    value_of(result, answers) == value_of(:binary(:remainder, old dividend, old divisor), answers)
  }

  if divisor is :number(modulus)
      and dividend is :binary(:add, :number(known), rest)
      and 0 < modulus <= known {
    proof same_remainder(known, rest, modulus)
    :binary(:remainder, :binary(:add, :number(known % modulus), rest), :number(modulus))
  } else {
    :binary(:remainder, dividend, divisor)
  }
}

// Replaces one unknown with a number, and works out every part that then has no unknowns. Returns
// none if such a part has no value, since the whole formula then has none.
pub fn Formula.substitute(self, unknown: Size, answer: Int) -> Formula? {
  claim if succeeds {
    every answers: List<Int> {
      if unknown < answers.size {
        value_of(self, answers.with_item_at(unknown, answer))
          == if result is some(simpler) { value_of(simpler, answers) } else { none }
      }
    }
  }

  match self {
    :number(number) => :number(number)
    :unknown(other) => if other == unknown { :number(answer) } else { :unknown(other) }
    :digit_sum(inner) => match try inner.substitute(unknown, answer) {
      :number(number) => if number >= 0 { :number(digit_sum(number)) } else { none }
      open => :digit_sum(open)
    }
    :binary(operator, left, right) => {
      new_left = try left.substitute(unknown, answer)
      new_right = try right.substitute(unknown, answer)
      if new_left is :number(a) and new_right is :number(b) {
        :number(try operator.apply(a, b))
      } else if operator == :remainder {
        reduced_remainder(new_left, new_right)
      } else {
        :binary(operator, new_left, new_right)
      }
    }
  }
}

pub fn Formula.evaluate(self, answers: [Int]) -> Int? {
  claim if succeeds { result == value_of(self, answers) }

  match self {
    :number(number) => number
    :unknown(unknown) => answers[unknown]
    :digit_sum(inner) => {
      number = try inner.evaluate(answers)
      if number >= 0 { digit_sum(number) } else { none }
    }
    :binary(operator, left, right) =>
      operator.apply(try left.evaluate(answers), try right.evaluate(answers))
  }
}

pub fn Formula.mentions(self, unknown: Size) -> Bool {
  match self {
    :number(_) => false
    :unknown(other) => other == unknown
    :digit_sum(inner) => inner.mentions(unknown)
    :binary(_, left, right) => left.mentions(unknown) or right.mentions(unknown)
  }
}

pub fn Formula.is_constant(self) -> Bool {
  claim if result {
    every answers: List<Int> { value_of(self, answers) == value_of(self, []) }
  }

  match self {
    :number(_) => true
    :unknown(_) => false
    :digit_sum(inner) => inner.is_constant()
    :binary(_, left, right) => left.is_constant() and right.is_constant()
  }
}
