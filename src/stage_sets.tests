test "each small set of stages is tried once" {
  expect "{skip_sets(3, 2)}" == "[[0], [1], [2], [0, 1], [0, 2], [1, 2]]"
  expect Set.of(skip_sets(6, 99)).size == 63
  expect skip_sets(6, 99).size == 63
}
