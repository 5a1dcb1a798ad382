// Why the enumeration finds exactly the possible locations.
part of enumeration

spec fn plus(settled: Int, rest: Int?) -> Int? {
  if rest is some(total) { settled + total } else { none }
}

spec fn digits_from(sketch: Sketch, answers: [Int]) -> Int? {
  plus(sketch.settled, total_of(sketch.open, answers))
}

spec fn arrives(clues: Clues, digits: Int?, place: Location) -> Bool {
  digits is some(number)
    and spells(clues.hemispheres, number, place)
    and every hint in clues.hints { hint.allows(place) }
}

// This ranges over every unknown, filled in or not, so it doesn't depend on how many are left.
spec fn reaches(clues: Clues, sketch: Sketch, place: Location) -> Bool {
  any answers: List<Int> {
    is_in_ranges(answers, clues.ranges) and arrives(clues, digits_from(sketch, answers), place)
  }
}

spec fn reaches_with(
  clues: Clues,
  sketch: Sketch,
  unknown: Size,
  answer: Int,
  place: Location,
) -> Bool {
  any answers: List<Int> {
    is_in_ranges(answers, clues.ranges)
      and unknown < answers.size
      and arrives(clues, digits_from(sketch, answers.with_item_at(unknown, answer)), place)
  }
}

// The step at which an answer is tried.
spec fn step_of(answer: Int, first: Int, range: Range) -> Int {
  if answer >= first { answer - first } else { range.high - answer }
}

spec fn reaches_before(
  clues: Clues,
  sketch: Sketch,
  unknown: Size,
  range: Range,
  first: Int,
  step: Int,
  place: Location,
) -> Bool {
  any tried in range.low..=range.high {
    step_of(tried, first, range) < step and reaches_with(clues, sketch, unknown, tried, place)
  }
}

spec fn is_dead_end(clues: Clues, sketch: Sketch, unknown: Size, answer: Int) -> Bool {
  every place: Location { not reaches_with(clues, sketch, unknown, answer, place) }
}

spec fn differ_only_at(unknown: Size, a: [Range], b: [Range]) -> Bool {
  a.size == b.size and every at in 0..a.size { at == unknown or a[at] == b[at] }
}

// The kept answers are in the unknown's range, and no others lead anywhere.
spec fn loses_nothing(clues: Clues, sketch: Sketch, unknown: Size, kept: Range) -> Bool {
  whole = clues.ranges.get(unknown) else return false
  whole.low <= kept.low <= kept.high <= whole.high and every answer in whole.low..=whole.high {
    kept.low <= answer <= kept.high or is_dead_end(clues, sketch, unknown, answer)
  }
}

// No location is lost, and the sketch reaches each one that's new.
spec fn only_adds(
  before: Set<Location>,
  after: Set<Location>,
  clues: Clues,
  sketch: Sketch,
) -> Bool {
  every place: Location {
    if after.has(place) != before.has(place) { after.has(place) and reaches(clues, sketch, place) }
  }
}

spec fn covers(found: Set<Location>, clues: Clues, sketch: Sketch) -> Bool {
  every place: Location {
    if reaches(clues, sketch, place) { found.has(place) }
  }
}

spec fn covers_before(
  found: Set<Location>,
  clues: Clues,
  sketch: Sketch,
  unknown: Size,
  range: Range,
  first: Int,
  step: Int,
) -> Bool {
  every place: Location {
    if reaches_before(clues, sketch, unknown, range, first, step, place) { found.has(place) }
  }
}

// Whatever the walk will skip has had its locations found.
spec fn is_sound(progress: Progress, clues: Clues, found: Set<Location>) -> Bool {
  (every sketches in progress.explored {
    every sketch in sketches { covers(found, clues, sketch) }
  })
    and every mark in progress.bookmarks {
      covers_before(found, clues, mark.sketch, mark.unknown, mark.range, mark.first, mark.step)
    }
}

spec fn is_on_course(walk: Walk, clues: Clues, found: Set<Location>) -> Bool {
  is_sound(walk.progress, clues, found) and every place: Location {
    reaches(clues, walk.sketch, place) == is_possible(clues, place)
  }
}

proof fn finished_sketch(clues: Clues, sketch: Sketch) {
  require sketch.open.is_empty()
  claim every place: Location {
    reaches(clues, sketch, place) == arrives(clues, sketch.settled, place)
  }

  prove is_in_ranges(clues.ranges.map(range => range.low), clues.ranges)
}

proof fn split_on(clues: Clues, sketch: Sketch, unknown: Size) {
  require unknown < clues.ranges.size
  claim every place: Location {
    reaches(clues, sketch, place)
      == any answer in clues.ranges[unknown].low..=clues.ranges[unknown].high {
        reaches_with(clues, sketch, unknown, answer, place)
      }
  }

  prove every place: Location {
    every answers: List<Int> {
      if is_in_ranges(answers, clues.ranges)
          and arrives(clues, digits_from(sketch, answers), place) {
        clues.ranges[unknown].has(answers[unknown])
          and reaches_with(clues, sketch, unknown, answers[unknown], place)
      }
    }
  }
}

// The hints about the answers add nothing to the digits, and only rule some answers out.
proof fn hint_terms(digits: [Term], hints: [Hint], answers: [Int]) {
  claim total_of(digits + hints.filter_map(hint => hint.term()), answers)
    == if passes_checksums(hints, answers) { total_of(digits, answers) } else { none }

  if hints.last() is some(last) {
    earlier = hints[..hints.size - 1]
    hint_terms(digits, earlier, answers)
  }
}

spec fn passes_checksums(hints: [Hint], answers: [Int]) -> Bool {
  every hint in hints {
    if hint is :answer_checksum(formula, total) {
      value_of(formula, answers) is some(value) and value == total
    }
  }
}

proof fn first_sketch(clues: Clues, sketch: Sketch) {
  require sketch.settled == 0,
    sketch.open == clues.digits + clues.hints.filter_map(hint => hint.term())
  claim every place: Location { reaches(clues, sketch, place) == is_possible(clues, place) }

  prove every place: Location, answers: List<Int> {
    leads_to(clues, answers, place)
      == (is_in_ranges(answers, clues.ranges)
        and arrives(clues, digits_from(sketch, answers), place))
  } by {
    hint_terms(clues.digits, clues.hints, answers)
  }
}
