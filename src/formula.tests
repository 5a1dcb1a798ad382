expect digit_sum(0) == 0
expect digit_sum(1987) == 25

test "the three kinds of division" {
  expect Operator.divide_exactly.apply(-12, 4) == -3
  expect Operator.divide_exactly.apply(13, 4) is none
  expect Operator.divide_down.apply(13, 4) == 3
  expect Operator.divide_down.apply(-13, 4) == -4
  expect Operator.remainder.apply(-13, 10) == 7
  expect each(Operator.divide_exactly, :divide_down, :remainder).apply(4, 0) is none
}

test "dividing by a negative number" {
  expect Operator.divide_exactly.apply(-12, -4) == 3
  expect Operator.divide_exactly.apply(13, -4) is none
  expect Operator.divide_down.apply(13, -4) == -4
  expect Operator.remainder.apply(13, -4) == -3
}

test "an overflow is a failure, and not a wrong answer" {
  expect Operator.add.apply(Int.max_value(), 1) fails Overflow {}
  expect Operator.subtract.apply(Int.min_value(), 1) fails Overflow {}
  expect Operator.multiply.apply(1 << 32, 1 << 32) fails Overflow {}
  expect each(Operator.divide_exactly, :divide_down).apply(Int.min_value(), -1) fails Overflow {}
  expect Operator.remainder.apply(Int.min_value(), -1) == 0
}

test "substituting works out what it can, and agrees with evaluating" {
  formula: Formula = :binary(:subtract, :digit_sum(:unknown(0)), :unknown(1))
  half_done: Formula = :binary(:subtract, :number(25), :unknown(1))
  expect formula.substitute(0, 1987) == half_done
  expect half_done.substitute(1, 20) == :number(5)
  expect formula.evaluate([1987, 20]) == 5
}

test "a negative number has no digit sum" {
  formula: Formula = :digit_sum(:binary(:subtract, :unknown(0), :number(5)))
  expect formula.substitute(0, 4) is none
  expect formula.evaluate([4]) is none
}

test "answers that leave the same remainder give the same formula" {
  formula: Formula = :binary(:remainder, :binary(:add, :unknown(0), :unknown(1)), :number(10))
  expect formula.substitute(0, each(13, 23)) == formula.substitute(0, 3)
  expect formula.substitute(0, 23)?.evaluate([0, 9]) == 2
}
