// Which sets --brief shows, for the claims, and why the others needn't be counted.
part of audit

spec fn smaller_sets_are_shortcuts(puzzle: Puzzle, set: [Size]) -> Bool {
  every part: List<Size> {
    if not part.is_empty() and contains(set, part) and not contains(part, set) {
      is_shortcut(puzzle, part)
    }
  }
}

spec fn is_shown(puzzle: Puzzle, set: [Size]) -> Bool {
  is_shortcut(puzzle, set) or smaller_sets_are_shortcuts(puzzle, set)
}

spec fn has_size(set: [Size], size: Int, puzzle: Puzzle) -> Bool {
  set.size == size and is_stage_set(set, puzzle.draft.stages.size)
}

spec fn is_easy(puzzle: Puzzle, set: [Size]) -> Bool {
  every part: List<Size> {
    if not part.is_empty() and contains(set, part) { is_shortcut(puzzle, part) }
  }
}

spec fn is_hopeless(puzzle: Puzzle, set: [Size]) -> Bool {
  every larger: List<Size> {
    if contains(larger, set) { not is_shortcut(puzzle, larger) }
  }
}

spec fn is_right_about(level: Level, puzzle: Puzzle, set: List<Size>) -> Bool {
  level.easy.has(set) == is_easy(puzzle, set)
    and (level.hopeful.has(set) or (not set.is_empty() and is_hopeless(puzzle, set)))
}

spec fn is_sound(level: Level, puzzle: Puzzle) -> Bool {
  every set: List<Size> {
    if has_size(set, level.size, puzzle) {
      is_right_about(level, puzzle, set)
    } else {
      not level.hopeful.has(set)
    }
  }
}

proof fn skipping_more_loses_no_location(puzzle: Puzzle, fewer: [Size], more: [Size]) {
  spec strict = puzzle.clues(fewer, [])
  spec loose = puzzle.clues(more, [])

  require contains(more, fewer)

  claim every place: Location {
    if is_possible(strict, place) { is_possible(loose, place) }
  }

  prove every place: Location, answers: List<Int> {
    if clues.leads_to(strict, answers, place) { clues.leads_to(loose, answers, place) }
  } by {
    prove is_in_ranges(answers, loose.ranges)
  }
}

proof fn searches_decide(puzzle: Puzzle, skipped: [Size], places: Set<Location>) {
  claim if is_all_left(puzzle.clues(skipped, []), places) {
    is_shortcut(puzzle, skipped) == (searches_for(puzzle, places) <= puzzle.draft.limit)
  } by {
    same_places_same_searches(puzzle, puzzle.clues(skipped, []), places)
  }
}

proof fn too_many_are_hopeless(puzzle: Puzzle, skipped: [Size], some_places: Set<Location>) {
  require every place: Location {
    if some_places.has(place) { is_possible(puzzle.clues(skipped, []), place) }
  }

  claim if some_places.size > lowest_ceiling(puzzle) { is_hopeless(puzzle, skipped) }

  prove every larger: List<Size>, places: Set<Location> {
    if contains(larger, skipped) and is_all_left(puzzle.clues(larger, []), places) {
      some_places.size <= searches_for(puzzle, places) * ground.room_in(patch_of(puzzle))
    }
  } by {
    skipping_more_loses_no_location(puzzle, skipped, larger)
    prove some_places.size <= places.size
    ground.searches_have_limited_room(places.keys(), patch_of(puzzle))
  }
}

proof fn too_scattered_are_hopeless(puzzle: Puzzle, skipped: [Size], apart: [Location]) {
  require every place in apart { is_possible(puzzle.clues(skipped, []), place) }
  require ground.is_scattered(apart, patch_of(puzzle))
  claim if apart.size > puzzle.draft.limit { is_hopeless(puzzle, skipped) }

  prove every larger: List<Size>, places: Set<Location> {
    if contains(larger, skipped) and is_all_left(puzzle.clues(larger, []), places) {
      apart.size <= searches_for(puzzle, places)
    }
  } by {
    skipping_more_loses_no_location(puzzle, skipped, larger)
    count_same(apart, place => places.keys().has(place), _ => true)
    ground.scattered_take_a_search_each(apart, places.keys(), patch_of(puzzle))
  }
}

proof fn easy_takes_easy_parts(puzzle: Puzzle, set: [Size]) {
  require not set.is_empty()
  claim is_easy(puzzle, set)
    == (is_shortcut(puzzle, set) and smaller_sets_are_shortcuts(puzzle, set))

  prove every part: List<Size> {
    if contains(set, part) and contains(part, set) {
      is_shortcut(puzzle, part) == is_shortcut(puzzle, set)
    }
  } by {
    skipping_more_loses_no_location(puzzle, part, set)
    skipping_more_loses_no_location(puzzle, set, part)
  }
}

// Nothing more need be known of such a set.
spec fn is_ruled_out(puzzle: Puzzle, set: [Size]) -> Bool {
  is_hopeless(puzzle, set) and not is_easy(puzzle, set) and not is_shown(puzzle, set)
}

proof fn hopeless_part_rules_out(level: Level, puzzle: Puzzle, set: [Size], at: Size) {
  require is_sound(level, puzzle), has_size(set, level.size + 1, puzzle), at < set.size
  claim level.hopeful.has(without(set, at)) or is_ruled_out(puzzle, set)

  stage_sets.one_stage_goes(set, puzzle.draft.stages.size, at)
  part = without(set, at)
  if level.hopeful.has(part) { return }

  prove is_hopeless(puzzle, part) and not part.is_empty()
}

proof fn only_hopeless_are_missed(level: Level, puzzle: Puzzle, candidates: [List<Size>]) {
  require is_sound(level, puzzle)
  require every set: List<Size> {
    candidates.count_of(set)
      == stage_sets.ways_to_make(set, level.hopeful.keys(), puzzle.draft.stages.size)
  }

  claim every set: List<Size> {
    if has_size(set, level.size + 1, puzzle) {
      candidates.count_of(set) == 1 or (candidates.count_of(set) == 0 and is_ruled_out(puzzle, set))
    } else {
      candidates.count_of(set) == 0
    }
  } by {
    if has_size(set, level.size + 1, puzzle) {
      hopeless_part_rules_out(level, puzzle, set, level.size)
    }
  }
}

// The sets that are one stage smaller stand for all the smaller ones.
proof fn parts_decide(level: Level, puzzle: Puzzle, set: [Size], parts: [List<Size>]) {
  require is_sound(level, puzzle), has_size(set, level.size + 1, puzzle)
  require parts.size == set.size and every at, part in parts { part == without(set, at) }
  claim parts.all(part => level.hopeful.has(part)) or is_ruled_out(puzzle, set)
  claim parts.all(part => level.easy.has(part)) == smaller_sets_are_shortcuts(puzzle, set)
  claim is_easy(puzzle, set)
    == (is_shortcut(puzzle, set) and smaller_sets_are_shortcuts(puzzle, set))

  easy_takes_easy_parts(puzzle, set)
  prove every at, part in parts {
    (level.hopeful.has(part) or is_ruled_out(puzzle, set))
      and level.easy.has(part) == is_easy(puzzle, part)
      and every stage: Size { part.has(stage) == (set.has(stage) and stage != set[at]) }
  } by {
    stage_sets.one_stage_goes(set, puzzle.draft.stages.size, at)
    hopeless_part_rules_out(level, puzzle, set, at)
  }
}

// So a row has the same figures with --brief as without.
pub proof fn a_set_has_one_finding(puzzle: Puzzle, ceiling: Int, a: Finding, b: Finding) {
  require is_true_of(puzzle, ceiling, a), is_true_of(puzzle, ceiling, b), a.skipped == b.skipped
  claim a == b

  known = puzzle.clues(a.skipped, [])
  counts_agree(known, ceiling, a.locations, ceiling, b.locations)
  one_guess_count(puzzle, known, ceiling, a.guesses, b.guesses)
  x = a.shortcut else return
  y = b.shortcut else return
  no_hints = puzzle.clues(a.skipped, every_hint(puzzle))
  one_guess_count(puzzle, no_hints, ceiling, x.without_any, y.without_any)
  prove every hint, guesses in x.without_each { guesses == y.without_each[hint] } by {
    one_guess_count(puzzle, puzzle.clues(a.skipped, [hint]), ceiling, guesses, y.without_each[hint])
  }
}
