// The audit for --brief. It leaves out each set that contains a smaller set that isn't a shortcut,
// unless it's a shortcut itself. That can happen with a patch, where more locations may take fewer
// searches.
part of audit

type Outlook =
  | shortcut
  | doubtful  // It isn't a shortcut, but a set that contains it might be.
  | hopeless  // Neither it nor any set that contains it is a shortcut.

fn outlook(puzzle: Puzzle, skipped: [Size]) -> Outlook {
  claim if succeeds { (result == :shortcut) == is_shortcut(puzzle, skipped) }
  claim if succeeds and result == :hopeless { is_hopeless(puzzle, skipped) }

  ceiling = most_covered(puzzle)
  left = remaining(puzzle, skipped, [], ceiling)
  places = left.keys()
  proof too_many_are_hopeless(puzzle, skipped, left)
  proof searches_decide(puzzle, skipped, left)
  if places.size > ceiling { return :hopeless }

  patch = puzzle.patch else return :shortcut
  if ground.searches(places, patch).size <= puzzle.draft.limit { return :shortcut }

  apart = ground.scattered(places, patch)
  proof too_scattered_are_hopeless(puzzle, skipped, apart)
  if apart.size <= puzzle.draft.limit { :doubtful } else { :hopeless }
}

// What's known about the sets of one size.
data Level {
  size: Size,
  hopeful: Set<List<Size>> = Set(),  // All the others are hopeless.
  easy: Set<List<Size>> = Set(),     // These are shortcuts, and so is each set within them.
}

// Adds the next size's sets to `shown`, apart from those that are left out.
fn Level.next(self, puzzle: Puzzle, is_last: Bool, edit shown: List<List<Size>>) -> Level {
  proved require is_sound(self, puzzle)
  claim if succeeds and not is_last { result.size == @size + 1 and is_sound(result, puzzle) }
  claim if succeeds {
    every set: List<Size> {
      shown.count_of(set)
        == (old shown).count_of(set)
          + once_if(has_size(set, @size + 1, puzzle) and is_shown(puzzle, set))
    }
  }

  var next = Level { size: @size + 1 }
  candidates = one_larger(@hopeful.keys(), puzzle.draft.stages.size)
  proof only_hopeless_are_missed(self, puzzle, candidates)
  for at, skipped in candidates {
    invariant every set: List<Size> {
      shown.count_of(set)
        == (old shown).count_of(set)
          + if is_shown(puzzle, set) { candidates[..at].count_of(set) } else { 0 }
    }

    invariant is_last or every set: List<Size> {
      if candidates[..at].has(set) {
        is_right_about(next, puzzle, set)
      } else {
        not next.hopeful.has(set) and not next.easy.has(set)
      }
    }

    parts = one_smaller(skipped)
    proof parts_decide(self, puzzle, skipped, parts)
    if not parts.all(part => @hopeful.has(part)) { continue }

    has_easy_parts = parts.all(part => @easy.has(part))
    if has_easy_parts and is_last {
      shown.push(skipped)  // Nothing depends on its outlook, which would cost a count.
      continue
    }

    prospect = outlook(puzzle, skipped)
    if has_easy_parts or prospect == :shortcut { shown.push(skipped) }
    if has_easy_parts and prospect == :shortcut { next.easy.add(skipped) }
    if prospect != :hopeless { next.hopeful.add(skipped) }
  }

  next
}

// The sets that contain a hopeless one are never listed, since there can be 2^52 of them.
fn sets_to_show(puzzle: Puzzle, max_skipped: Int) -> List<List<Size>> {
  claim if succeeds {
    every set: List<Size> {
      result.count_of(set)
        == once_if(is_asked_for(set, max_skipped, puzzle) and is_shown(puzzle, set))
    }
  }

  largest = min(max_skipped, puzzle.draft.stages.size)
  only_empty = Set.of([List<Size>()])
  var shown = List<List<Size>>(), level = Level { size: 0, hopeful: only_empty, easy: only_empty }
  for size in 0..largest {
    invariant size == largest or (level.size == size and is_sound(level, puzzle))

    level = level.next(puzzle, size + 1 == largest, edit shown)
  }

  proof stage_sets.no_set_outnumbers_the_stages(puzzle.draft.stages.size)
  shown
}

// Returns those findings of the full audit that --brief shows, in the same order.
pub fn brief(puzzle: Puzzle, max_skipped: Int, min_ceiling: Int = usual_ceiling) -> Audit {
  claim if succeeds { are_true_of(puzzle, min_ceiling, result.findings) }

  // A set has one row if it's a shortcut, or if all the smaller sets within it are. No other has
  // any.
  claim if succeeds {
    every set: List<Size> {
      result.findings.map(finding => finding.skipped).count_of(set)
        == once_if(is_asked_for(set, max_skipped, puzzle) and is_shown(puzzle, set))
    }
  }

  claim if succeeds {
    result.findings.size + result.left_out == skip_sets(puzzle.draft.stages.size, max_skipped).size
  }

  findings = examine_each(puzzle, sets_to_show(puzzle, max_skipped), min_ceiling)
  left_out = set_count(puzzle.draft.stages.size, max_skipped) - findings.size
  Audit { findings, left_out }
}
