// Counts the locations that each set of skipped stages leaves, and the guesses that they take, and
// says what the counts mean. A guess is one search if there's a patch, and otherwise one location.
import ./clues { Clues, is_in_ranges, is_possible }
import ./coordinates { Location }
import ./formula { Natural }
import ./ground { Search }
import ./puzzle { GuessLimit, Puzzle }
import ./search
import ./stage_sets { is_stage_set, skip_sets }

// Counts stop here, unless the guessing limit calls for more.
pub const usual_ceiling = 100_000

// No count can pass this.
pub const no_ceiling = Int.max_value()

// How many different locations remain, or how many guesses they take.
pub type Count = exactly(Size) | over(bound: Int)

// A count's bound is never below the limit, so one that's over it is over the limit too.
fn Count.is_within(self, limit: GuessLimit) -> Bool { self is :exactly(number) and number <= limit }

spec fn is_at_most(count: Count, limit: Int) -> Bool {
  match count {
    :exactly(number) => number <= limit
    :over(_) => false
  }
}

pub type Verdict = adds_nothing | skippable | can_be_swept | needed

pub fn verdict(locations: Count, guesses: Count, limit: GuessLimit) -> Verdict {
  claim (result is :adds_nothing | :skippable) == is_at_most(locations, limit)
  claim (result != :needed) == (is_at_most(locations, limit) or is_at_most(guesses, limit))
  claim (result == :adds_nothing) == (locations is :exactly(1))

  if locations is :exactly(1) { return :adds_nothing }
  if locations.is_within(limit) { return :skippable }
  if guesses.is_within(limit) { :can_be_swept } else { :needed }
}

// How many guesses a shortcut would take if the setter published less.
pub data Withdrawals { without_each: List<Count>, without_any: Count }

pub type Cause =
  | hints(List<Size>)  // Withdrawing any one of these would close the shortcut.
  | overlapping_hints  // It would take withdrawing more than one.
  | formulas           // It's open even with no hints.

spec fn is_closed_by(hint: Size, withdrawals: Withdrawals, limit: Int) -> Bool {
  hint < withdrawals.without_each.size and not is_at_most(withdrawals.without_each[hint], limit)
}

spec fn survives_each(withdrawals: Withdrawals, limit: Int) -> Bool {
  every guesses in withdrawals.without_each { is_at_most(guesses, limit) }
}

pub fn Withdrawals.cause(self, limit: GuessLimit) -> Cause {
  claim every hint: Size {
    (result is :hints(culprits) and culprits.has(hint)) == is_closed_by(hint, self, limit)
  }

  claim if result is :hints(culprits) { not culprits.is_empty() }
  claim (result is :formulas) == (survives_each(self, limit) and is_at_most(@without_any, limit))
  claim (result is :overlapping_hints)
    == (survives_each(self, limit) and not is_at_most(@without_any, limit))

  var blamed = List<Size>()
  for hint, guesses in @without_each {
    if not guesses.is_within(limit) { blamed.push(hint) }
  }

  if not blamed.is_empty() { return :hints(blamed) }
  if @without_any.is_within(limit) { :formulas } else { :overlapping_hints }
}

pub data Finding {
  skipped: List<Size>,
  locations: Count,
  guesses: Count,
  shortcut: Withdrawals?,  // This is none unless the guesses are within the guessing limit.
}

fn Finding.cause(self, limit: GuessLimit) -> Cause? { @shortcut?.cause(limit) }

// How many of the shortcuts are down to each hint, and how many to hints that overlap.
pub data Blame { by_hint: List<Size>, overlaps: Size }

pub fn blame(findings: [Finding], hint_count: Size, limit: GuessLimit) -> Blame {
  // A shortcut counts against every hint whose withdrawal would close it.
  claim result.by_hint.size == hint_count
  claim every hint, shortcuts in result.by_hint {
    shortcuts == findings.count(finding => {
      finding.shortcut is some(withdrawals) and is_closed_by(hint, withdrawals, limit)
    })
  }

  claim result.overlaps == findings.count(finding => {
    finding.shortcut is some(withdrawals)
      and survives_each(withdrawals, limit)
      and not is_at_most(withdrawals.without_any, limit)
  })

  Blame {
    by_hint: List.filled_by(hint_count, hint => {
      findings.count(finding => finding.cause(limit) is some(:hints(blamed)) and blamed.has(hint))
    }),
    overlaps: findings.count(finding => finding.cause(limit) is some(:overlapping_hints)),
  }
}

// Exactly this many different locations fit the clues.
spec fn leaves(known: Clues, locations: Size) -> Bool {
  any places: Set<Location> {
    places.size == locations
      and every place: Location { places.has(place) == is_possible(known, place) }
  }
}

// More different locations than this fit the clues.
spec fn leaves_over(known: Clues, ceiling: Int) -> Bool {
  any places: Set<Location> {
    places.size > ceiling and every place: Location {
      if places.has(place) { is_possible(known, place) }
    }
  }
}

spec fn is_count_of(known: Clues, ceiling: Int, count: Count) -> Bool {
  match count {
    :exactly(locations) => 1 <= locations <= ceiling and leaves(known, locations)
    :over(passed) => passed == ceiling and leaves_over(known, ceiling)
  }
}

fn every_hint(puzzle: Puzzle) -> List<Size> {
  claim every hint: Size { result.has(hint) == (hint < puzzle.draft.hints.size) }

  List.filled_by(puzzle.draft.hints.size, hint => hint)
}

spec fn is_true_of(puzzle: Puzzle, ceiling: Int, finding: Finding) -> Bool {
  Finding { skipped, locations, shortcut, .. } = finding
  ceiling >= puzzle.draft.limit
    and is_count_of(puzzle.clues(skipped, []), ceiling, locations)
    and match shortcut {
      none => not is_at_most(locations, puzzle.draft.limit)
      some(withdrawals) => is_at_most(locations, puzzle.draft.limit)
        and is_count_of(puzzle.clues(skipped, every_hint(puzzle)), ceiling, withdrawals.without_any)
        and withdrawals.without_each.size == puzzle.draft.hints.size
        and every hint, without in withdrawals.without_each {
          is_count_of(puzzle.clues(skipped, [hint]), ceiling, without)
        }
    }
}

fn remaining(
  puzzle: Puzzle,
  skipped: [Size],
  withdrawn: [Size],
  ceiling: Natural,
) -> Set<Location> {
  known = puzzle.clues(skipped, withdrawn)

  // A formula with no letter can only lead to the true location. The search would try whole ranges
  // to find that out.
  if known.has_constant_digits() { return Set.of([puzzle.true_location]) }

  search.locations(known, puzzle.draft.unknowns.map(unknown => unknown.answer), ceiling)
}

data Counts { locations: Count, guesses: Count }

fn count(puzzle: Puzzle, skipped: [Size], withdrawn: [Size], ceiling: Natural) -> Counts {
  claim if succeeds {
    is_count_of(puzzle.clues(skipped, withdrawn), ceiling, result.locations)
  }

  places = remaining(puzzle, skipped, withdrawn, ceiling)
  locations: Count = if places.size > ceiling { :over(ceiling) } else { :exactly(places.size) }
  patch = puzzle.patch else return Counts { locations, guesses: locations }
  if locations is :over(_) {
    return Counts { locations, guesses: :over(puzzle.draft.limit) }
  }

  Counts { locations, guesses: :exactly(ground.searches(places.keys(), patch).size) }
}

fn examine(puzzle: Puzzle, skipped: [Size], ceiling: Natural) -> Finding {
  require ceiling >= puzzle.draft.limit
  claim if succeeds {
    result.skipped == skipped and is_true_of(puzzle, ceiling, result)
  }

  Counts { locations, guesses } = count(puzzle, skipped, [], ceiling)
  if not guesses.is_within(puzzle.draft.limit) {
    return Finding { skipped, locations, guesses, shortcut: none }
  }

  var without_each = List<Count>()
  for hint in 0..puzzle.draft.hints.size {
    without_each.push(count(puzzle, skipped, [hint], ceiling).guesses)
  }

  withdrawals = Withdrawals {
    without_each,
    without_any: count(puzzle, skipped, every_hint(puzzle), ceiling).guesses,
  }

  Finding { skipped, locations, guesses, shortcut: withdrawals }
}

// The most locations that the guessing limit's worth of guesses can cover.
fn most_covered(puzzle: Puzzle) -> Int {
  patch = puzzle.patch else return puzzle.draft.limit
  puzzle.draft.limit.checked_mul(patch.capacity()) else no_ceiling
}

// The counts' ceiling is `min_ceiling`, or higher if a shortcut could have more locations than
// that.
pub fn findings(
  puzzle: Puzzle,
  max_skipped: Int,
  min_ceiling: Int = usual_ceiling,
) -> List<Finding> {
  claim if succeeds {
    every finding in result {
      is_true_of(puzzle, max(min_ceiling, puzzle.draft.limit), finding)
    }
  }

  claim if succeeds {
    result.map(finding => finding.skipped) == skip_sets(puzzle.draft.stages.size, max_skipped)
  }

  // No shortcut among the sets that were asked about is missed.
  claim if succeeds {
    every skipped: List<Size> {
      if 1 <= skipped.size <= max_skipped and is_stage_set(skipped, puzzle.draft.stages.size) {
        any finding in result { finding.skipped == skipped }
      }
    }
  }

  ceiling = max(min_ceiling, most_covered(puzzle))
  var found = List<Finding>()
  for skipped in skip_sets(puzzle.draft.stages.size, max_skipped) {
    found.push(examine(puzzle, skipped, ceiling))
  }

  found
}

// Returns the searches that a solver would make, in order. It has no ceiling, so it's for
// shortcuts.
pub fn plan(puzzle: Puzzle, skipped: [Size]) -> List<Search> {
  places = remaining(puzzle, skipped, [], no_ceiling)
  ground.searches(places.keys(), puzzle.patch else ground.single_spot)
}

// The rest of this file says what mustn't happen to a setter who acts on the report.

// If a stage that adds nothing is dropped, no solver is sent to the wrong place.
pub proof fn dropping_a_stage_misleads_nobody(
  puzzle: Puzzle,
  ceiling: Int,
  finding: Finding,
  place: Location,
) {
  require is_true_of(puzzle, ceiling, finding)
  require verdict(finding.locations, finding.guesses, puzzle.draft.limit) == :adds_nothing
  claim is_possible(puzzle.clues(finding.skipped, []), place) == (place == puzzle.true_location)
}

// If looser clues leave just so many locations, a count of the stricter ones never says more.
proof fn no_count_overstates(strict: Clues, ceiling: Int, count: Count, loose: Clues, most: Size) {
  require is_count_of(strict, ceiling, count), leaves(loose, most)
  require every place: Location {
    if is_possible(strict, place) { is_possible(loose, place) }
  }

  claim if count is :exactly(locations) { locations <= most }
  claim if count is :over(_) { ceiling < most }

  prove every some_places: Set<Location>, all_places: Set<Location> {
    if every place: Location {
      if some_places.has(place) { all_places.has(place) }
    } {
      some_places.size <= all_places.size
    }
  }
}

// Withdrawing more hints never lowers a count, so it can't open a new shortcut.
pub proof fn withdrawing_lowers_no_count(
  puzzle: Puzzle,
  skipped: [Size],
  fewer: [Size],
  more: [Size],
  ceiling: Int,
  before: Count,
  after: Count,
) {
  require every hint in fewer { more.has(hint) }
  require is_count_of(puzzle.clues(skipped, fewer), ceiling, before)
  require is_count_of(puzzle.clues(skipped, more), ceiling, after)
  claim if after is :exactly(locations) { is_at_most(before, locations) }

  strict = puzzle.clues(skipped, fewer)
  loose = puzzle.clues(skipped, more)
  prove every hint in loose.hints { strict.hints.has(hint) }
  prove every place: Location, guess: List<Int> {
    if clues.leads_to(strict, guess, place) { clues.leads_to(loose, guess, place) }
  } by {
    prove is_in_ranges(guess, loose.ranges)
  }

  if after is :exactly(locations) {
    no_count_overstates(strict, ceiling, before, loose, locations)
  }
}

// Nobody is told to withdraw more than one hint unless there's more than one.
pub proof fn overlap_takes_two_hints(puzzle: Puzzle, ceiling: Int, finding: Finding) {
  require is_true_of(puzzle, ceiling, finding)
  require finding.cause(puzzle.draft.limit) is some(:overlapping_hints)
  claim puzzle.draft.hints.size >= 2

  withdrawals = finding.shortcut else return
  all = every_hint(puzzle)
  if puzzle.draft.hints.size == 0 {
    withdrawing_lowers_no_count(
      puzzle,
      finding.skipped,
      all,
      [],
      ceiling,
      withdrawals.without_any,
      finding.locations,
    )
  } else if puzzle.draft.hints.size == 1 {
    withdrawing_lowers_no_count(
      puzzle,
      finding.skipped,
      all,
      [0],
      ceiling,
      withdrawals.without_any,
      withdrawals.without_each[0],
    )
  }
}

// With --exact, every count is a number.
pub proof fn no_ceiling_hides_nothing(known: Clues, count: Count) {
  require is_count_of(known, no_ceiling, count)
  claim count is :exactly(_)
}

proof fn counts_agree(known: Clues, limit: GuessLimit, low: Int, a: Count, high: Int, b: Count) {
  require low >= limit, is_count_of(known, low, a)
  require high >= limit, is_count_of(known, high, b)
  claim if is_at_most(a, limit) or is_at_most(b, limit) { a == b }

  if a is :exactly(locations) { no_count_overstates(known, high, b, known, locations) }
  if b is :exactly(locations) { no_count_overstates(known, low, a, known, locations) }
}

// Under any two ceilings, a set of stages gets the same verdict, and the same hints are blamed.
pub proof fn ceiling_changes_no_verdict(
  puzzle: Puzzle,
  low: Int,
  a: Finding,
  high: Int,
  b: Finding,
) {
  spec limit = puzzle.draft.limit

  require is_true_of(puzzle, low, a), is_true_of(puzzle, high, b), a.skipped == b.skipped

  claim verdict(a.locations, a.guesses, limit) == verdict(b.locations, b.guesses, limit)
  claim (a.shortcut is none) == (b.shortcut is none)
  claim if a.shortcut is some(x) and b.shortcut is some(y) {
    a.locations == b.locations
      and is_at_most(x.without_any, limit) == is_at_most(y.without_any, limit)
      and every hint: Size { is_closed_by(hint, x, limit) == is_closed_by(hint, y, limit) }
  }

  counts_agree(puzzle.clues(a.skipped, []), limit, low, a.locations, high, b.locations)
  x = a.shortcut else return
  y = b.shortcut else return
  no_hints = puzzle.clues(a.skipped, every_hint(puzzle))
  counts_agree(no_hints, limit, low, x.without_any, high, y.without_any)
  prove every hint, without in x.without_each {
    is_at_most(without, limit) == is_at_most(y.without_each[hint], limit)
  } by {
    counts_agree(puzzle.clues(a.skipped, [hint]), limit, low, without, high, y.without_each[hint])
  }
}
