// Which shortcut is the easiest, for the claims, and what mustn't happen to a setter who acts on a
// verdict.
part of verdicts

spec fn bypasses(finding: Finding, stage: Size) -> Bool {
  finding.shortcut is not none and finding.guesses is :exactly(_) and finding.skipped.has(stage)
}

// Of the shortcuts that skip the stage, this one takes the fewest guesses, and is first on a tie.
spec fn is_easiest(bypass: Bypass, findings: [Finding], stage: Size) -> Bool {
  any at, named in findings {
    bypasses(named, stage)
      and named.skipped == bypass.skipped
      and named.guesses == :exactly(bypass.guesses)
      and every other_at, other in findings {
        if bypasses(other, stage) and other.guesses is :exactly(guesses) {
          bypass.guesses < guesses or (bypass.guesses == guesses and at <= other_at)
        }
      }
  }
}

// If a stage that adds nothing is dropped, no solver is sent to the wrong place.
pub proof fn dropping_a_stage_misleads_nobody(
  puzzle: Puzzle,
  ceiling: Int,
  finding: Finding,
  bypass: Bypass?,
  place: Location,
) {
  require is_true_of(puzzle, ceiling, finding)
  require verdict(finding.locations, finding.guesses, bypass, puzzle.draft.limit) is :adds_nothing
  claim is_possible(puzzle.clues(finding.skipped, []), place) == (place == puzzle.true_location)
}

// Under any two ceilings, a set of stages gets the same verdict, and the same hints are blamed.
pub proof fn ceiling_changes_no_verdict(
  puzzle: Puzzle,
  low: Int,
  a: Finding,
  high: Int,
  b: Finding,
) {
  spec limit = puzzle.draft.limit

  require is_true_of(puzzle, low, a), is_true_of(puzzle, high, b), a.skipped == b.skipped

  claim every bypass: Bypass? {
    verdict(a.locations, a.guesses, bypass, limit) == verdict(b.locations, b.guesses, bypass, limit)
  }

  claim (a.shortcut is none) == (b.shortcut is none)
  claim if a.shortcut is some(x) and b.shortcut is some(y) {
    a.locations == b.locations
      and a.guesses == b.guesses
      and is_at_most(x.without_any, limit) == is_at_most(y.without_any, limit)
      and every hint: Size { is_closed_by(hint, x, limit) == is_closed_by(hint, y, limit) }
  }

  known = puzzle.clues(a.skipped, [])
  shortcut_is_under_ceiling(puzzle, low, a)
  counts_agree(known, low, a.locations, high, b.locations)
  guesses_agree(puzzle, known, low, a.guesses, known, high, b.guesses)
  x = a.shortcut else return
  y = b.shortcut else return
  no_hints = puzzle.clues(a.skipped, every_hint(puzzle))
  guesses_agree(puzzle, no_hints, low, x.without_any, no_hints, high, y.without_any)
  prove every hint, without in x.without_each {
    is_at_most(without, limit) == is_at_most(y.without_each[hint], limit)
  } by {
    fewer = puzzle.clues(a.skipped, [hint])
    guesses_agree(puzzle, fewer, low, without, fewer, high, y.without_each[hint])
  }
}

// Nor does the ceiling change which shortcut is named as the way past a stage.
pub proof fn ceiling_changes_no_bypass(
  puzzle: Puzzle,
  low: Int,
  a: [Finding],
  high: Int,
  b: [Finding],
  stage: Size,
) {
  require a.size == b.size
  require every at, finding in a {
    is_true_of(puzzle, low, finding)
      and is_true_of(puzzle, high, b[at])
      and finding.skipped == b[at].skipped
  }

  claim easiest_bypass(a, stage) == easiest_bypass(b, stage)

  prove every at, finding in a {
    bypasses(finding, stage) == bypasses(b[at], stage)
      and if bypasses(finding, stage) { finding.guesses == b[at].guesses }
  } by {
    ceiling_changes_no_verdict(puzzle, low, finding, high, b[at])
  }
}

// A stage is called needed exactly when no shortcut among the sets that were asked about skips it.
// The rows may be those of a full audit or of a brief one.
pub proof fn nobody_walks_past_a_needed_stage(
  puzzle: Puzzle,
  ceiling: Int,
  max_skipped: Int,
  rows: [Finding],
  stage: Size,
  alone: Finding,
) {
  spec bypass = easiest_bypass(rows, stage)

  require rows.has(alone), alone.skipped == [stage]
  require every row in rows {
    is_true_of(puzzle, ceiling, row) and is_asked_for(row.skipped, max_skipped, puzzle)
  }

  require every set: List<Size> {
    if is_asked_for(set, max_skipped, puzzle) and is_shortcut(puzzle, set) {
      any row in rows { row.skipped == set }
    }
  }

  claim (verdict(alone.locations, alone.guesses, bypass, puzzle.draft.limit) is :needed)
    == every set: List<Size> {
      if is_asked_for(set, max_skipped, puzzle) and set.has(stage) { not is_shortcut(puzzle, set) }
    }

  prove every row in rows {
    bypasses(row, stage) == (is_shortcut(puzzle, row.skipped) and row.skipped.has(stage))
  } by {
    marked_rows_are_the_shortcuts(puzzle, ceiling, row)
  }
}
