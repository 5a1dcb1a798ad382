import ./audit { skip_both }
import ./puzzles { area, checksum }

test "a hint is blamed when withdrawing it would close the shortcut" {
  (limit, expected): (GuessLimit, Cause) = each(
    (3, :hints([0, 1])),
    (4, :hints([0])),
    (9, :overlapping_hints),
    (99, :overlapping_hints),
    (100, :formulas),
  )
  expect cause_of(skip_both(limit, checksum + area), limit) == expected
}

test "a shortcut counts against each hint that's blamed for it" {
  both = skip_both(3, checksum + area)
  no_shortcut = skip_both(3, checksum)
  expect blame([both, no_shortcut, both], 2, 3) == Blame { by_hint: [2, 2], overlaps: 0 }
  expect blame([both, both], 2, 4) == Blame { by_hint: [2, 0], overlaps: 0 }
  expect blame([both, both], 2, 9) == Blame { by_hint: [0, 0], overlaps: 2 }
  expect blame([both, both], 2, 100) == Blame { by_hint: [0, 0], overlaps: 0 }
}
