// Lists the searches that a shortcut takes, for --plan.
import ./clues { is_possible }
import ./coordinates { Location }
import ./counting { is_all_left, no_ceiling, patch_of, searches_for }
import ./ground { Search }
import ./puzzle { Puzzle }

// Returns the searches that a solver would make, in order. It has no ceiling, so it's for
// shortcuts.
pub fn plan(puzzle: Puzzle, skipped: [Size]) -> List<Search> {
  spec known = puzzle.clues(skipped, [])

  // Each location that remains is in exactly one search, and no other is in any.
  claim if succeeds {
    every place: Location {
      ground.times_searched(result, place) == if is_possible(known, place) { 1 } else { 0 }
    }
  }

  claim if succeeds {
    every search in result { ground.fits(search.places, patch_of(puzzle)) }
  }

  // Whoever follows it finds the cache.
  claim if succeeds {
    result.count(search => search.places.has(puzzle.true_location)) == 1
  }

  // It has as many searches as the report says.
  claim if succeeds {
    any places: Set<Location> {
      is_all_left(known, places) and result.size == searches_for(puzzle, places)
    }
  }

  places = counting.remaining(puzzle, skipped, [], no_ceiling)
  ground.searches(places.keys(), puzzle.patch else ground.single_spot)
}
