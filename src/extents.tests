test "each operator's bounds" {
  (operator, right, low, high): (Operator, Formula, Int, Int) = each(
    (:add, :unknown(1), 18, 33),
    (:subtract, :unknown(1), 17, 32),
    (:multiply, :unknown(1), -87, 116),
    (:divide_down, :number(4), 5, 7),
    (:divide_exactly, :unknown(1), -29, 29),
    (:remainder, :number(10), 1, 9),
    (:remainder, :number(25), 0, 24),
    (:remainder, :unknown(1), -2, 3),
  )
  ranges = [Range { low: 21, high: 29 }, Range { low: -3, high: 4 }]
  expect extent_of(:binary(operator, :unknown(0), right), ranges) == Range { low, high }
}

expect digit_sums(1843, 1847) == Range { low: 16, high: 20 }
expect digit_sums(1700, 1999) == Range { low: 8, high: 28 }

test "a formula has no bounds if any step might overflow" {
  square: Formula = :binary(:multiply, :unknown(0), :unknown(0))
  expect extent_of(:binary(:remainder, square, :number(10)), [Range { low: 0, high: 1 << 32 }])
    is none
}
