// Counts what each set of skipped stages leaves, and counts each shortcut again without its hints.
// verdicts.stet and hint_blame.stet say what these findings mean.
import ./clues { is_in_ranges, is_possible }
import ./coordinates { Location }
import ./counting {
  Count, Counts, count, counts_agree, guesses_are_searches, is_all_left, is_at_most, is_count_of,
  is_guess_count_of, lowest_ceiling, most_covered, no_count_overstates, one_guess_count, patch_of,
  remaining, same_places_same_searches, searches_for, usual_ceiling,
}
import ./formula { Natural }
import ./ground
import ./puzzle { Puzzle }
import ./stage_sets {
  contains, is_stage_set, once_if, one_larger, one_smaller, set_count, skip_sets, without,
}

part audit_proofs, audit_brief, audit_brief_proofs

// How many guesses a shortcut would take if the setter published less.
pub data Withdrawals { without_each: List<Count>, without_any: Count }

pub data Finding {
  skipped: List<Size>,
  locations: Count,
  guesses: Count,
  shortcut: Withdrawals?,  // This is none unless the guesses are within the guessing limit.
}

pub fn every_hint(puzzle: Puzzle) -> List<Size> {
  claim every hint: Size { result.has(hint) == (hint < puzzle.draft.hints.size) }

  List.filled_by(puzzle.draft.hints.size, hint => hint)
}

fn examine(puzzle: Puzzle, skipped: [Size], ceiling: Natural) -> Finding {
  proved require ceiling >= lowest_ceiling(puzzle)
  claim if succeeds {
    result.skipped == skipped and is_true_of(puzzle, ceiling, result)
  }

  Counts { locations, guesses } = count(puzzle, skipped, [], ceiling)
  if not guesses.is_within(puzzle.draft.limit) {
    return Finding { skipped, locations, guesses, shortcut: none }
  }

  var without_each = List<Count>()
  for hint in 0..puzzle.draft.hints.size {
    without_each.push(count(puzzle, skipped, [hint], ceiling).guesses)
  }

  withdrawals = Withdrawals {
    without_each,
    without_any: count(puzzle, skipped, every_hint(puzzle), ceiling).guesses,
  }

  Finding { skipped, locations, guesses, shortcut: withdrawals }
}

// `left_out` is how many of the sets that were asked about have no finding.
pub data Audit { findings: List<Finding>, left_out: Int }

// The counts' ceiling is `min_ceiling`, or higher if a shortcut could have more locations than
// that.
fn examine_each(puzzle: Puzzle, sets: [List<Size>], min_ceiling: Int) -> List<Finding> {
  claim if succeeds { are_true_of(puzzle, min_ceiling, result) }
  claim if succeeds { result.map(finding => finding.skipped) == sets }

  ceiling = max(min_ceiling, most_covered(puzzle))
  var found = List<Finding>()
  for skipped in sets { found.push(examine(puzzle, skipped, ceiling)) }

  found
}

// Examines every set of up to `max_skipped` stages.
pub fn full(puzzle: Puzzle, max_skipped: Int, min_ceiling: Int = usual_ceiling) -> Audit {
  claim if succeeds {
    are_true_of(puzzle, min_ceiling, result.findings) and result.left_out == 0
  }

  claim if succeeds {
    result.findings.map(finding => finding.skipped)
      == skip_sets(puzzle.draft.stages.size, max_skipped)
  }

  // No shortcut among the sets that were asked about is missed.
  claim if succeeds {
    every set: List<Size> {
      if is_asked_for(set, max_skipped, puzzle) {
        any finding in result.findings { finding.skipped == set }
      }
    }
  }

  sets = skip_sets(puzzle.draft.stages.size, max_skipped)
  Audit { findings: examine_each(puzzle, sets, min_ceiling), left_out: 0 }
}
