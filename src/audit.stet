// Counts the locations that each set of skipped stages leaves, and says what the counts mean.
import ./clues { Clues, is_in_ranges, is_possible }
import ./coordinates { Location }
import ./puzzle { GuessLimit, Puzzle }
import ./search
import ./stage_sets { is_stage_set, skip_sets }

pub type Verdict = adds_nothing | skippable | needed

pub fn verdict(locations: Size, limit: GuessLimit) -> Verdict {
  claim (result != :needed) == (locations <= limit)
  claim (result == :adds_nothing) == (locations == 1)

  if locations == 1 { :adds_nothing } else if locations <= limit { :skippable } else { :needed }
}

// How many locations a shortcut would leave if the setter published less.
pub data Withdrawals { without_each: List<Size>, without_any: Size }

pub type Cause =
  | hints(List<Size>)  // Withdrawing any one of these would close the shortcut.
  | overlapping_hints  // It would take withdrawing more than one.
  | formulas           // It's open even with no hints.

spec fn is_closed_by(hint: Size, withdrawals: Withdrawals, limit: Int) -> Bool {
  hint < withdrawals.without_each.size and withdrawals.without_each[hint] > limit
}

spec fn survives_each(withdrawals: Withdrawals, limit: Int) -> Bool {
  every locations in withdrawals.without_each { locations <= limit }
}

pub fn Withdrawals.cause(self, limit: GuessLimit) -> Cause {
  claim every hint: Size {
    (result is :hints(culprits) and culprits.has(hint)) == is_closed_by(hint, self, limit)
  }

  claim if result is :hints(culprits) { not culprits.is_empty() }
  claim (result is :formulas) == (survives_each(self, limit) and @without_any <= limit)
  claim (result is :overlapping_hints) == (survives_each(self, limit) and @without_any > limit)

  var blamed = List<Size>()
  for hint, locations in @without_each {
    if locations > limit { blamed.push(hint) }
  }

  if not blamed.is_empty() { return :hints(blamed) }
  if @without_any > limit { :overlapping_hints } else { :formulas }
}

pub data Finding {
  skipped: List<Size>,
  locations: Size,
  shortcut: Withdrawals?,  // This is none unless the locations are within the guessing limit.
}

fn Finding.cause(self, limit: GuessLimit) -> Cause? { @shortcut?.cause(limit) }

// How many of the shortcuts are down to each hint, and how many to hints that overlap.
pub data Blame { by_hint: List<Size>, overlaps: Size }

pub fn blame(findings: [Finding], hint_count: Size, limit: GuessLimit) -> Blame {
  // A shortcut counts against every hint whose withdrawal would close it.
  claim result.by_hint.size == hint_count
  claim every hint, shortcuts in result.by_hint {
    shortcuts == findings.count(finding => {
      finding.shortcut is some(withdrawals) and is_closed_by(hint, withdrawals, limit)
    })
  }

  claim result.overlaps == findings.count(finding => {
    finding.shortcut is some(withdrawals)
      and survives_each(withdrawals, limit)
      and withdrawals.without_any > limit
  })

  Blame {
    by_hint: List.filled_by(hint_count, hint => {
      findings.count(finding => finding.cause(limit) is some(:hints(blamed)) and blamed.has(hint))
    }),
    overlaps: findings.count(finding => finding.cause(limit) is some(:overlapping_hints)),
  }
}

// Exactly this many different locations fit the clues.
spec fn leaves(known: Clues, locations: Size) -> Bool {
  any places: Set<Location> {
    places.size == locations
      and every place: Location { places.has(place) == is_possible(known, place) }
  }
}

fn every_hint(puzzle: Puzzle) -> List<Size> {
  claim every hint: Size { result.has(hint) == (hint < puzzle.draft.hints.size) }

  List.filled_by(puzzle.draft.hints.size, hint => hint)
}

spec fn is_true_of(puzzle: Puzzle, finding: Finding) -> Bool {
  leaves(puzzle.clues(finding.skipped, []), finding.locations) and match finding.shortcut {
    none => finding.locations > puzzle.draft.limit
    some(withdrawals) => 1 <= finding.locations <= puzzle.draft.limit
      and leaves(puzzle.clues(finding.skipped, every_hint(puzzle)), withdrawals.without_any)
      and withdrawals.without_each.size == puzzle.draft.hints.size
      and every hint, locations in withdrawals.without_each {
        leaves(puzzle.clues(finding.skipped, [hint]), locations)
      }
  }
}

fn remaining(puzzle: Puzzle, skipped: [Size], withdrawn: [Size]) -> Set<Location> {
  known = puzzle.clues(skipped, withdrawn)

  // A formula with no letter can only lead to the true location. The search doesn't know the true
  // answers, so it would try whole ranges to find that out.
  if known.has_constant_digits() { return Set.of([puzzle.true_location]) }

  search.locations(known)
}

fn count(puzzle: Puzzle, skipped: [Size], withdrawn: [Size]) -> Size {
  claim if succeeds {
    result >= 1 and leaves(puzzle.clues(skipped, withdrawn), result)
  }

  remaining(puzzle, skipped, withdrawn).size
}

fn examine(puzzle: Puzzle, skipped: [Size]) -> Finding {
  claim if succeeds { result.skipped == skipped and is_true_of(puzzle, result) }

  locations = count(puzzle, skipped, [])
  if verdict(locations, puzzle.draft.limit) == :needed {
    return Finding { skipped, locations, shortcut: none }
  }

  var without_each = List<Size>()
  for hint in 0..puzzle.draft.hints.size { without_each.push(count(puzzle, skipped, [hint])) }

  withdrawals = Withdrawals {
    without_each,
    without_any: count(puzzle, skipped, every_hint(puzzle)),
  }

  Finding { skipped, locations, shortcut: withdrawals }
}

pub fn findings(puzzle: Puzzle, max_skipped: Int) -> List<Finding> {
  claim if succeeds {
    every finding in result { is_true_of(puzzle, finding) }
  }

  claim if succeeds {
    result.map(finding => finding.skipped) == skip_sets(puzzle.draft.stages.size, max_skipped)
  }

  // No shortcut among the sets that were asked about is missed.
  claim if succeeds {
    every skipped: List<Size> {
      if 1 <= skipped.size <= max_skipped and is_stage_set(skipped, puzzle.draft.stages.size) {
        any finding in result { finding.skipped == skipped }
      }
    }
  }

  var found = List<Finding>()
  for skipped in skip_sets(puzzle.draft.stages.size, max_skipped) {
    found.push(examine(puzzle, skipped))
  }

  found
}

// The rest of this file says what mustn't happen to a setter who acts on the report.

// If a stage that adds nothing is dropped, no solver is sent to the wrong place.
pub proof fn dropping_a_stage_misleads_nobody(puzzle: Puzzle, finding: Finding, place: Location) {
  require is_true_of(puzzle, finding)
  require verdict(finding.locations, puzzle.draft.limit) == :adds_nothing
  claim is_possible(puzzle.clues(finding.skipped, []), place) == (place == puzzle.true_location)
}

// Withdrawing more hints never lowers a count, so it can't open a new shortcut.
pub proof fn withdrawing_lowers_no_count(
  puzzle: Puzzle,
  skipped: [Size],
  fewer: [Size],
  more: [Size],
  before: Size,
  after: Size,
) {
  require every hint in fewer { more.has(hint) }
  require leaves(puzzle.clues(skipped, fewer), before), leaves(puzzle.clues(skipped, more), after)
  claim before <= after

  strict = puzzle.clues(skipped, fewer)
  loose = puzzle.clues(skipped, more)
  prove every hint in loose.hints { strict.hints.has(hint) }
  prove every place: Location, guess: List<Int> {
    if clues.leads_to(strict, guess, place) { clues.leads_to(loose, guess, place) }
  } by {
    prove is_in_ranges(guess, loose.ranges)
  }
}

// Nobody is told to withdraw more than one hint unless there's more than one.
pub proof fn overlap_takes_two_hints(puzzle: Puzzle, finding: Finding) {
  require is_true_of(puzzle, finding)
  require finding.cause(puzzle.draft.limit) is some(:overlapping_hints)
  claim puzzle.draft.hints.size >= 2

  withdrawals = finding.shortcut else return
  all = every_hint(puzzle)
  if puzzle.draft.hints.size == 0 {
    withdrawing_lowers_no_count(
      puzzle,
      finding.skipped,
      all,
      [],
      withdrawals.without_any,
      finding.locations,
    )
  } else if puzzle.draft.hints.size == 1 {
    withdrawing_lowers_no_count(
      puzzle,
      finding.skipped,
      all,
      [0],
      withdrawals.without_any,
      withdrawals.without_each[0],
    )
  }
}
