import ./counting { no_ceiling }
import ./model
import ./puzzle_file
import ./puzzles { StrayMoves, accepted, area, checksum, shifting_strips, two_digits }
import ./samples { Sample }

// Returns the finding for skipping both stages of `two_digits`.
pub fn skip_both(limit: Int, hints: Str) -> Finding {
  full(two_digits(limit, hints), 2).findings[2]
}

test "hints are only withdrawn from a shortcut" {
  expect skip_both(3, checksum)
    == Finding { skipped: [0, 1], locations: :exactly(4), guesses: :exactly(4), shortcut: none }
  expect skip_both(3, checksum + area) == Finding {
    skipped: [0, 1],
    locations: :exactly(2),
    guesses: :exactly(2),
    shortcut: Withdrawals { without_each: [:exactly(9), :exactly(4)], without_any: :exactly(100) },
  }
}

test "a limit too large to multiply by a patch's locations lifts the ceiling" {
  finding = skip_both(each(Int.max_value() / 2, Int.max_value()), "patch 100")
  expect finding.locations == :exactly(100) and finding.guesses == :exactly(1)
}

// A search holds 2 by 2 locations here, so three full ones reach the ceiling.
test "a shortcut whose searches are all full isn't lost to the ceiling" {
  (high, locations, guesses): (Int, Count, Count) =
    each((11, :exactly(12), :exactly(3)), (12, :over(12), :over(3)))
  text = """
    stage One: A in 0..{high} = 0
    formula N 00 00.00(A%2) E 000 00.00(A//2)
    limit 3
    patch 2
    """
  finding = full(accepted(text), 1, 0).findings[0]
  expect finding.locations == locations and finding.guesses == guesses
  expect (finding.shortcut is not none) == (high == 11)
}

test "a brief audit leaves out no shortcut, even one that contains a set that isn't one" {
  (limit, shown, left_out) = each(
    (3, "[[0], [1], [2], [1, 2]]", 3),
    (4, "[[0], [1], [2], [0, 1], [1, 2], [0, 1, 2]]", 1),
    (6, "[[0], [1], [2], [0, 1], [0, 2], [1, 2], [0, 1, 2]]", 0),
  )
  short = brief(accepted(shifting_strips("Decoy: C in 0..1 = 0", limit)), 3)
  expect "{short.findings.map(finding => finding.skipped)}" == shown
  expect short.left_out == left_out
}

// Gate + Well + Oak has only shortcuts for pairs, but Gate isn't one.
test "a brief audit looks at smaller sets of every size" {
  text = shifting_strips("Oak: C in 0..1 = 1", 4, stray_row: "B*C", hundreds: "((1-B)*(1-C))")
  puzzle = accepted(text)
  all = full(puzzle, 3).findings
  expect all.map(finding => finding.shortcut is not none)
    == [false, true, true, true, true, true, false]
  expect brief(puzzle, 3) == Audit { findings: all[..6], left_out: 1 }
}

type SetSize = Int where 1 <= it <= 5

test "a brief audit is the full one, less the sets that it should leave out" (
  moves: StrayMoves,
  skip: SetSize,
) {
  puzzle = moves.puzzle(each(1..9), each("", "patch 2", "patch 4"))
  min_ceiling = each(0, no_ceiling)
  all = full(puzzle, skip, min_ceiling).findings
  shown = all.filter(row => {
    row.shortcut is not none or all.all(other => {
      other.shortcut is not none
        or other.skipped.size >= row.skipped.size
        or other.skipped.any(stage => not row.skipped.has(stage))
    })
  })

  expect brief(puzzle, skip, min_ceiling)
    == Audit { findings: shown, left_out: all.size - shown.size }
}

// The samples' counts fall on both sides of these.
type Ceiling = Int where 0 <= it <= 30

fn capped(locations: Int, ceiling: Int) -> Count {
  if locations <= ceiling { :exactly(locations) } else { :over(ceiling) }
}

fn capped_guesses(left: model.Left, ceiling: Int, limit: Int, patch: model.Metres?) -> Count {
  if patch is none { return capped(left.locations, ceiling) }

  if left.locations <= ceiling { :exactly(left.guesses()) } else { :over(limit) }
}

// A larger patch raises the ceiling past nearly all of the samples' counts.
type SmallPatch = Int where 1 <= it <= 4

test "every count matches trying all the answers" (
  sample: Sample,
  low_ceiling: Ceiling,
  side: SmallPatch,
) {
  if sample.has_too_wide_area() {
    expect puzzle_file.read(sample.file()) fails :at(_, _, _)
    return
  }

  truth = model.accepted_truth(sample) else {
    expect accepted(sample.file()) fails puzzle.Rejection(
      :no_value(_) | :not_digits(_, _) | :not_on_earth
    )
    return
  }

  min_ceiling = each(Int(low_ceiling), no_ceiling)
  patch: model.Metres? = each(none, side)
  ceiling = max(min_ceiling, sample.limit * model.most_in_one_search(patch, truth.place))
  rows = full(accepted(sample.file(patch)), 4, min_ceiling).findings
  expect rows.size == 2.pow(sample.stages().size) - 1
  for finding in rows {
    expected = model.counts(sample, truth, finding.skipped, patch)
    expect finding.locations == capped(expected.with_all.locations, ceiling)
    expect finding.guesses == capped_guesses(expected.with_all, ceiling, sample.limit, patch)
    expect (finding.shortcut is not none) == (expected.with_all.guesses() <= sample.limit)

    withdrawals = finding.shortcut else continue
    expect withdrawals.without_each
      == expected.without_each.map(left => capped_guesses(left, ceiling, sample.limit, patch))
    expect withdrawals.without_any
      == capped_guesses(expected.without_any, ceiling, sample.limit, patch)
  }
}
