// When a hint closes a shortcut, for the claims, and why hints that overlap are at least two.
part of hint_blame

pub spec fn is_closed_by(hint: Size, withdrawals: Withdrawals, limit: Int) -> Bool {
  hint < withdrawals.without_each.size and not is_at_most(withdrawals.without_each[hint], limit)
}

spec fn survives_each(withdrawals: Withdrawals, limit: Int) -> Bool {
  every guesses in withdrawals.without_each { is_at_most(guesses, limit) }
}

// Nobody is told to withdraw more than one hint unless there's more than one.
pub proof fn overlap_takes_two_hints(puzzle: Puzzle, ceiling: Int, finding: Finding) {
  require is_true_of(puzzle, ceiling, finding)
  require cause_of(finding, puzzle.draft.limit) is some(:overlapping_hints)
  claim puzzle.draft.hints.size >= 2

  withdrawals = finding.shortcut else return
  all = every_hint(puzzle)
  if puzzle.draft.hints.size >= 2 { return }

  // Withdrawing them all is then the same as withdrawing none, or the only one. Each way of putting
  // it leaves all the locations that the other does.
  withdrawn: List<Size> = if puzzle.draft.hints.is_empty() { [] } else { [0] }
  guesses = withdrawals.without_each.first() else finding.guesses
  withdrawing_loses_no_location(puzzle, finding.skipped, all, withdrawn)
  withdrawing_loses_no_location(puzzle, finding.skipped, withdrawn, all)
  guesses_agree(
    puzzle,
    puzzle.clues(finding.skipped, all),
    ceiling,
    withdrawals.without_any,
    puzzle.clues(finding.skipped, withdrawn),
    ceiling,
    guesses,
  )
}
