test "each small set of stages is tried once" {
  expect "{skip_sets(3, 2)}" == "[[0], [1], [2], [0, 1], [0, 2], [1, 2]]"
  expect Set.of(skip_sets(6, 99)).size == 63
  expect skip_sets(6, 99).size == 63
}

test "sets are counted without being listed" {
  (stage_count, max_size): (Size, Int) = (each(0..9), each(-1..10))
  expect set_count(stage_count, max_size) == skip_sets(stage_count, max_size).size
}

// Each stage gives a letter of its own, so there are at most 52.
expect set_count(52, Int.max_value()) == 2.pow(52) - 1

expect "{one_smaller([0, 2, 5])}" == "[[2, 5], [0, 5], [0, 2]]"
