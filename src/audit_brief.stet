// The audit for --brief. It leaves out each set that contains a smaller set that isn't a shortcut,
// unless it's a shortcut itself. That can happen with a patch, where more locations may take fewer
// searches.
part of audit

pub data Brief { findings: List<Finding>, left_out: Int }

type Outlook =
  | shortcut
  | doubtful  // It isn't a shortcut, but a set that contains it might be.
  | hopeless  // Neither it nor any set that contains it is a shortcut.

fn outlook(puzzle: Puzzle, skipped: [Size]) -> Outlook {
  ceiling = most_covered(puzzle)
  places = remaining(puzzle, skipped, [], ceiling).keys()
  if places.size > ceiling { return :hopeless }

  patch = puzzle.patch else return :shortcut
  if ground.searches(places, patch).size <= puzzle.draft.limit { return :shortcut }
  if ground.scattered(places, patch).size <= puzzle.draft.limit { :doubtful } else { :hopeless }
}

// What's known about the sets of one size.
data Level {
  hopeful: Set<List<Size>> = Set(),  // All the others are hopeless.
  easy: Set<List<Size>> = Set(),     // These are shortcuts, and so is each set within them.
}

// Adds the next size's sets to `shown`, apart from those that are left out.
fn Level.next(self, puzzle: Puzzle, is_last: Bool, edit shown: List<List<Size>>) -> Level {
  var next = Level {}
  for skipped in one_larger(@hopeful.keys(), puzzle.draft.stages.size) {
    parts = one_smaller(skipped)
    if not parts.all(part => @hopeful.has(part)) { continue }

    has_easy_parts = parts.all(part => @easy.has(part))
    if has_easy_parts and is_last {
      shown.push(skipped)  // Nothing depends on its outlook, which would cost a count.
      continue
    }

    prospect = outlook(puzzle, skipped)
    if has_easy_parts or prospect == :shortcut { shown.push(skipped) }
    if has_easy_parts and prospect == :shortcut { next.easy.add(skipped) }
    if prospect != :hopeless { next.hopeful.add(skipped) }
  }

  next
}

// The sets that contain a hopeless one are never listed, since there can be 2^52 of them.
fn sets_to_show(puzzle: Puzzle, max_skipped: Int) -> List<List<Size>> {
  largest = min(max_skipped, puzzle.draft.stages.size)
  only_empty = Set.of([List<Size>()])
  var shown = List<List<Size>>(), level = Level { hopeful: only_empty, easy: only_empty }
  for size in 0..largest { level = level.next(puzzle, size + 1 == largest, edit shown) }

  shown
}

// Returns those of `findings` that --brief shows, in the same order.
pub fn brief(puzzle: Puzzle, max_skipped: Int, min_ceiling: Int = usual_ceiling) -> Brief {
  ceiling = max(min_ceiling, most_covered(puzzle))
  var found = List<Finding>()
  for skipped in sets_to_show(puzzle, max_skipped) { found.push(examine(puzzle, skipped, ceiling)) }

  Brief { findings: found, left_out: set_count(puzzle.draft.stages.size, max_skipped) - found.size }
}
