// Counts the locations that are left to one solver, and the guesses that they take. A guess is one
// search if there's a patch, and otherwise one location.
import ./clues { Clues, is_in_ranges, is_possible }
import ./coordinates { Location }
import ./enumeration
import ./formula { Natural }
import ./ground { Patch, search_count }
import ./puzzle { GuessLimit, Puzzle }

part counting_proofs

// Counts stop here, unless the guessing limit calls for more.
pub const usual_ceiling = 100_000

// No count can pass this.
pub const no_ceiling = Int.max_value()

// How many different locations remain, or how many guesses they take.
pub type Count = exactly(Size) | over(bound: Int)

// A count's bound is never below the limit, so one that's over it is over the limit too.
pub fn Count.is_within(self, limit: GuessLimit) -> Bool {
  self is :exactly(number) and number <= limit
}

// The most locations that the guessing limit's worth of guesses can cover.
pub fn most_covered(puzzle: Puzzle) -> Int {
  claim result == lowest_ceiling(puzzle)

  patch = puzzle.patch else return puzzle.draft.limit
  puzzle.draft.limit.checked_mul(patch.capacity()) else no_ceiling
}

pub fn remaining(
  puzzle: Puzzle,
  skipped: [Size],
  withdrawn: [Size],
  ceiling: Natural,
) -> Set<Location> {
  known = puzzle.clues(skipped, withdrawn)

  // A formula with no letter can only lead to the true location. Enumerating would try whole ranges
  // to find that out.
  if known.has_constant_digits() { return Set.of([puzzle.true_location]) }

  enumeration.locations(known, puzzle.draft.unknowns.map(unknown => unknown.answer), ceiling)
}

pub data Counts { locations: Count, guesses: Count }

pub fn count(puzzle: Puzzle, skipped: [Size], withdrawn: [Size], ceiling: Natural) -> Counts {
  claim if succeeds {
    is_count_of(puzzle.clues(skipped, withdrawn), ceiling, result.locations)
      and is_guess_count_of(puzzle, puzzle.clues(skipped, withdrawn), ceiling, result.guesses)
  }

  places = remaining(puzzle, skipped, withdrawn, ceiling)
  locations: Count = if places.size > ceiling { :over(ceiling) } else { :exactly(places.size) }
  patch = puzzle.patch else return Counts { locations, guesses: locations }
  if locations is :over(_) {
    return Counts { locations, guesses: :over(puzzle.draft.limit) }
  }

  Counts { locations, guesses: :exactly(ground.searches(places.keys(), patch).size) }
}
