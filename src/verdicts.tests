import ./audit { Withdrawals }

test "a count that equals the limit is within it" {
  expect verdict(:exactly(1), :exactly(1), none, 1) == :adds_nothing
  expect verdict(:exactly(10), :exactly(10), none, 10) == :skippable
  expect verdict(:exactly(11), :exactly(11), none, 10) == :needed
  expect verdict(:over(10), :over(10), none, 10) == :needed
}

test "a stage is only skippable by its locations, and can be swept by its searches" {
  expect verdict(:exactly(10), :exactly(1), none, 10) == :skippable
  expect verdict(:exactly(11), :exactly(10), none, 10) == :can_be_swept
  expect verdict(:exactly(11), :exactly(1), none, 10) == :can_be_swept
  expect verdict(:over(100_000), :over(10), none, 10) == :needed
}

fn row_of(skipped: List<Size>, guesses: Size) -> Finding {
  withdrawals = Withdrawals { without_each: [], without_any: :exactly(guesses) }
  Finding {
    skipped,
    locations: :exactly(30),
    guesses: :exactly(guesses),
    shortcut: if guesses <= 7 { withdrawals } else { none },
  }
}

test "the way past a stage is the shortcut with the fewest searches, and the first on a tie" {
  rows = [row_of([0], 8), row_of([1], 1), row_of([0, 1], 7), row_of([0, 2], 6), row_of([0, 3], 6)]
  expect easiest_bypass(rows, 0) == Bypass { skipped: [0, 2], guesses: 6 }
  expect easiest_bypass(rows[..2], 0) is none
}
