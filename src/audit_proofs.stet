// What a finding means, for the claims, and why its mark as a shortcut can be trusted.
part of audit

pub spec fn is_asked_for(set: [Size], max_skipped: Int, puzzle: Puzzle) -> Bool {
  1 <= set.size <= max_skipped and is_stage_set(set, puzzle.draft.stages.size)
}

pub spec fn is_shortcut(puzzle: Puzzle, skipped: [Size]) -> Bool {
  any places: Set<Location> {
    is_all_left(puzzle.clues(skipped, []), places)
      and searches_for(puzzle, places) <= puzzle.draft.limit
  }
}

pub spec fn is_true_of(puzzle: Puzzle, ceiling: Int, finding: Finding) -> Bool {
  Finding { skipped, locations, guesses, shortcut } = finding
  no_hints = puzzle.clues(skipped, every_hint(puzzle))
  ceiling >= lowest_ceiling(puzzle)
    and is_count_of(puzzle.clues(skipped, []), ceiling, locations)
    and is_guess_count_of(puzzle, puzzle.clues(skipped, []), ceiling, guesses)
    and match shortcut {
      none => not is_at_most(guesses, puzzle.draft.limit)
      some(withdrawals) => is_at_most(guesses, puzzle.draft.limit)
        and is_guess_count_of(puzzle, no_hints, ceiling, withdrawals.without_any)
        and withdrawals.without_each.size == puzzle.draft.hints.size
        and every hint, without in withdrawals.without_each {
          is_guess_count_of(puzzle, puzzle.clues(skipped, [hint]), ceiling, without)
        }
    }
}

spec fn are_true_of(puzzle: Puzzle, min_ceiling: Int, findings: [Finding]) -> Bool {
  every finding in findings {
    is_true_of(puzzle, max(min_ceiling, lowest_ceiling(puzzle)), finding)
  }
}

// Under any ceiling, a set is a shortcut exactly when its searches are within the limit.
pub proof fn shortcuts_go_by_searches(
  puzzle: Puzzle,
  ceiling: Int,
  finding: Finding,
  places: Set<Location>,
) {
  require is_true_of(puzzle, ceiling, finding)
  require is_all_left(puzzle.clues(finding.skipped, []), places)
  claim (finding.shortcut is not none) == (searches_for(puzzle, places) <= puzzle.draft.limit)
  claim if finding.guesses is :exactly(number) { number == searches_for(puzzle, places) }

  guesses_are_searches(puzzle, puzzle.clues(finding.skipped, []), ceiling, finding.guesses, places)
}

// A row is marked as a shortcut exactly when its set is one.
pub proof fn marked_rows_are_the_shortcuts(puzzle: Puzzle, ceiling: Int, finding: Finding) {
  require is_true_of(puzzle, ceiling, finding)
  claim (finding.shortcut is not none) == is_shortcut(puzzle, finding.skipped)

  prove every places: Set<Location> {
    if is_all_left(puzzle.clues(finding.skipped, []), places) {
      (finding.shortcut is not none) == (searches_for(puzzle, places) <= puzzle.draft.limit)
    }
  } by {
    shortcuts_go_by_searches(puzzle, ceiling, finding, places)
  }
}

// What's a shortcut with no patch is one with any patch, and takes no more guesses.
pub proof fn patch_hides_no_shortcut(puzzle: Puzzle, ceiling: Int, finding: Finding) {
  require is_true_of(puzzle, ceiling, finding)
  claim if finding.locations is :exactly(locations) and locations <= puzzle.draft.limit {
    finding.shortcut is not none and is_at_most(finding.guesses, locations)
  }

  prove every places: Set<Location> {
    if is_all_left(puzzle.clues(finding.skipped, []), places)
        and places.size <= puzzle.draft.limit {
      is_at_most(finding.guesses, places.size)
    }
  } by {
    shortcuts_go_by_searches(puzzle, ceiling, finding, places)
  }
}

// A shortcut's locations are counted in full, even under the lowest ceiling.
pub proof fn shortcut_is_under_ceiling(puzzle: Puzzle, ceiling: Int, finding: Finding) {
  require is_true_of(puzzle, ceiling, finding)
  claim if finding.shortcut is not none { is_at_most(finding.locations, lowest_ceiling(puzzle)) }

  known = puzzle.clues(finding.skipped, [])
  prove every places: Set<Location> {
    if is_all_left(known, places) and finding.shortcut is not none {
      is_at_most(finding.locations, lowest_ceiling(puzzle))
    }
  } by {
    shortcuts_go_by_searches(puzzle, ceiling, finding, places)
    ground.searches_have_limited_room(places.keys(), patch_of(puzzle))
    no_count_overstates(known, ceiling, finding.locations, known, places.size)
  }
}
