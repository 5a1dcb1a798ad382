// What a count means, for the claims, and how two counts compare.
part of counting

pub spec fn is_at_most(count: Count, limit: Int) -> Bool {
  match count {
    :exactly(number) => number <= limit
    :over(_) => false
  }
}

pub spec fn is_all_left(known: Clues, places: Set<Location>) -> Bool {
  every place: Location { places.has(place) == is_possible(known, place) }
}

// Exactly this many different locations fit the clues.
spec fn leaves(known: Clues, locations: Size) -> Bool {
  any places: Set<Location> { places.size == locations and is_all_left(known, places) }
}

// More different locations than this fit the clues.
spec fn leaves_over(known: Clues, ceiling: Int) -> Bool {
  any places: Set<Location> {
    places.size > ceiling and every place: Location {
      if places.has(place) { is_possible(known, place) }
    }
  }
}

pub spec fn is_count_of(known: Clues, ceiling: Int, count: Count) -> Bool {
  match count {
    :exactly(locations) => 1 <= locations <= ceiling and leaves(known, locations)
    :over(passed) => passed == ceiling and leaves_over(known, ceiling)
  }
}

pub spec fn patch_of(puzzle: Puzzle) -> Patch { puzzle.patch else Patch { height: 0, width: 0 } }

pub spec fn searches_for(puzzle: Puzzle, places: Set<Location>) -> Int {
  search_count(places.keys(), patch_of(puzzle))
}

pub spec fn is_guess_count_of(puzzle: Puzzle, known: Clues, ceiling: Int, guesses: Count) -> Bool {
  if puzzle.patch is none { return is_count_of(known, ceiling, guesses) }

  match guesses {
    :exactly(searches) => any places: Set<Location> {
      is_all_left(known, places)
        and places.size <= ceiling
        and searches == searches_for(puzzle, places)
    }
    :over(passed) => passed == puzzle.draft.limit and leaves_over(known, ceiling)
  }
}

pub spec fn lowest_ceiling(puzzle: Puzzle) -> Int {
  claim result >= puzzle.draft.limit

  min(puzzle.draft.limit * ground.room_in(patch_of(puzzle)), no_ceiling)
}

// If looser clues leave just so many locations, a count of the stricter ones never says more.
pub proof fn no_count_overstates(
  strict: Clues,
  ceiling: Int,
  count: Count,
  loose: Clues,
  most: Size,
) {
  require is_count_of(strict, ceiling, count), leaves(loose, most)
  require every place: Location {
    if is_possible(strict, place) { is_possible(loose, place) }
  }

  claim if count is :exactly(locations) { locations <= most }
  claim if count is :over(_) { ceiling < most }

  prove every some_places: Set<Location>, all_places: Set<Location> {
    if every place: Location {
      if some_places.has(place) { all_places.has(place) }
    } {
      some_places.size <= all_places.size
    }
  }
}

pub proof fn withdrawing_loses_no_location(
  puzzle: Puzzle,
  skipped: [Size],
  fewer: [Size],
  more: [Size],
) {
  spec strict = puzzle.clues(skipped, fewer)
  spec loose = puzzle.clues(skipped, more)

  require every hint in fewer { more.has(hint) }

  claim every place: Location {
    if is_possible(strict, place) { is_possible(loose, place) }
  }

  prove every hint in loose.hints { strict.hints.has(hint) }
  prove every place: Location, answers: List<Int> {
    if clues.leads_to(strict, answers, place) { clues.leads_to(loose, answers, place) }
  } by {
    prove is_in_ranges(answers, loose.ranges)
  }
}

// Withdrawing more hints never lowers a count of locations. It can lower their searches.
pub proof fn withdrawing_lowers_no_count(
  puzzle: Puzzle,
  skipped: [Size],
  fewer: [Size],
  more: [Size],
  ceiling: Int,
  before: Count,
  after: Count,
) {
  require every hint in fewer { more.has(hint) }
  require is_count_of(puzzle.clues(skipped, fewer), ceiling, before)
  require is_count_of(puzzle.clues(skipped, more), ceiling, after)
  claim if after is :exactly(locations) { is_at_most(before, locations) }

  withdrawing_loses_no_location(puzzle, skipped, fewer, more)
  if after is :exactly(locations) {
    no_count_overstates(
      puzzle.clues(skipped, fewer),
      ceiling,
      before,
      puzzle.clues(skipped, more),
      locations,
    )
  }
}

pub proof fn same_places_same_searches(puzzle: Puzzle, known: Clues, places: Set<Location>) {
  require is_all_left(known, places)
  claim every others: Set<Location> {
    if is_all_left(known, others) { searches_for(puzzle, others) == searches_for(puzzle, places) }
  } by {
    ground.order_is_ignored(others.keys(), places.keys(), patch_of(puzzle))
  }
}

proof fn no_patch_groups_nothing(puzzle: Puzzle) {
  require puzzle.patch is none
  claim every places: Set<Location> { searches_for(puzzle, places) == places.size } by {
    ground.searches_have_limited_room(places.keys(), patch_of(puzzle))
  }
}

// Guesses are only `over` when the searches that were never counted are over the limit.
pub proof fn guesses_are_searches(
  puzzle: Puzzle,
  known: Clues,
  ceiling: Int,
  guesses: Count,
  places: Set<Location>,
) {
  require ceiling >= lowest_ceiling(puzzle), is_guess_count_of(puzzle, known, ceiling, guesses)
  require is_all_left(known, places)
  claim if guesses is :exactly(number) { number == searches_for(puzzle, places) }
  claim if guesses is :over(_) { searches_for(puzzle, places) > puzzle.draft.limit }

  if puzzle.patch is none { no_patch_groups_nothing(puzzle) }
  same_places_same_searches(puzzle, known, places)
  ground.searches_have_limited_room(places.keys(), patch_of(puzzle))
  if guesses is :over(_) {
    no_count_overstates(known, ceiling, :over(ceiling), known, places.size)
  }
}

// If two lots of clues leave the same locations, a shortcut by one is the same shortcut by the
// other.
pub proof fn guesses_agree(
  puzzle: Puzzle,
  x: Clues,
  low: Int,
  a: Count,
  y: Clues,
  high: Int,
  b: Count,
) {
  require every place: Location { is_possible(x, place) == is_possible(y, place) }
  require low >= lowest_ceiling(puzzle), is_guess_count_of(puzzle, x, low, a)
  require high >= lowest_ceiling(puzzle), is_guess_count_of(puzzle, y, high, b)
  claim if is_at_most(a, puzzle.draft.limit) or is_at_most(b, puzzle.draft.limit) { a == b }

  prove every places: Set<Location> {
    if is_all_left(x, places) or is_all_left(y, places) {
      if is_at_most(a, puzzle.draft.limit) or is_at_most(b, puzzle.draft.limit) { a == b }
    }
  } by {
    guesses_are_searches(puzzle, x, low, a, places)
    guesses_are_searches(puzzle, y, high, b, places)
  }
}

// With --exact, every count is a number.
pub proof fn no_ceiling_hides_nothing(puzzle: Puzzle, known: Clues, count: Count) {
  require is_count_of(known, no_ceiling, count)
    or is_guess_count_of(puzzle, known, no_ceiling, count)
  claim count is :exactly(_)
}

pub proof fn counts_agree(known: Clues, low: Int, a: Count, high: Int, b: Count) {
  require is_count_of(known, low, a), is_count_of(known, high, b)
  claim if is_at_most(a, high) or is_at_most(b, low) { a == b }

  if a is :exactly(locations) { no_count_overstates(known, high, b, known, locations) }
  if b is :exactly(locations) { no_count_overstates(known, low, a, known, locations) }
}

pub proof fn one_guess_count(puzzle: Puzzle, known: Clues, ceiling: Int, a: Count, b: Count) {
  require is_guess_count_of(puzzle, known, ceiling, a), is_guess_count_of(puzzle, known, ceiling, b)
  require ceiling >= lowest_ceiling(puzzle)
  claim a == b

  if puzzle.patch is none {
    counts_agree(known, ceiling, a, ceiling, b)
    return
  }

  prove every places: Set<Location> {
    if is_all_left(known, places) and places.size <= ceiling { a == b }
  } by {
    same_places_same_searches(puzzle, known, places)
    if a is :over(_) or b is :over(_) {
      no_count_overstates(known, ceiling, :over(ceiling), known, places.size)
    }
  }
}
