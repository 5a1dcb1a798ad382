// Finds the locations that are consistent with a set of clues, and stops once they pass a ceiling.
//
// The search fills in one unknown at a time, and simplifies the formulas as it goes. It drops a
// branch as soon as a term is out of range or a hint is out of reach, and it skips one that has
// simplified to something that it has already explored. So a year that only matters for its digit
// sum costs about as much as the few sums that it can have.
import ./bounds
import ./clues {
  Clues, Hint, Range, Term, agrees_with, is_in_ranges, is_possible, latitude_weight, leads_to,
  spells, total_of,
}
import ./coordinates { Location }
import ./formula { Natural, value_of }
import ./sums

part search_proofs

// Coordinates that are partly worked out.
data Sketch {
  settled: Int,  // The weighted total of the terms that have been worked out.
  open: List<Term>,
}

// Returns none if the answer puts a term out of range, or leaves it with no value.
fn Sketch.fill_in(self, unknown: Size, answer: Int) -> Sketch? {
  claim if succeeds {
    every guess: List<Int> {
      if unknown < guess.size {
        digits_from(self, guess.with_item_at(unknown, answer))
          == if result is some(next) { digits_from(next, guess) } else { none }
      }
    }
  }

  var settled = @settled, open = List<Term>()
  for at, term in @open {
    invariant every guess: List<Int> {
      if unknown < guess.size {
        plus(@settled, total_of(@open[..at], guess.with_item_at(unknown, answer)))
          == plus(settled, total_of(open, guess))
      }
    }

    proof clues.one_bad_term_spoils_all(@open, at)
    formula = try term.formula.substitute(unknown, answer)
    if formula is :number(value) {
      if not term.allowed.has(value) { return none }
      settled += value * term.weight
    } else {
      open.push(Term { formula, allowed: term.allowed, weight: term.weight })
    }
  }

  Sketch { settled, open }
}

fn Sketch.rearranged(self, order: [Size], ranges: [Range]) -> Sketch {
  claim every guess: List<Int> { digits_from(result, guess) == digits_from(self, guess) }

  var open = List<Term>()
  for term in @open {
    open.push(Term { ..term, formula: sums.rearranged(term.formula, order, ranges) })
  }

  Sketch { settled: @settled, open }
}

fn Sketch.leads_nowhere(self, clues: Clues) -> Bool {
  claim if result {
    every place: Location { not reaches(clues, self, place) }
  }

  not bounds.may_reach(clues, @settled, @open)
}

// The answers are tried from `first` up to the top of the range, and then from below it down.
fn answer_at(step: Int, first: Int, range: Range) -> Int {
  require range.has(first), 0 <= step <= range.high - range.low
  claim range.has(result) and step_of(result, first, range) == step

  if step <= range.high - first { first + step } else { range.high - step }
}

// `pending` lists the unknowns that haven't been filled in. A sketch is only put in `explored` once
// all of its locations are in `found`. There's a set for each size of `pending`, so that the many
// cheap sketches near the end can't push out the few costly ones near the start.
fn explore(
  clues: Clues,
  sketch: Sketch,
  pending: [Size],
  start: [Int],
  ceiling: Natural,
  max_remembered: Size,
  edit explored: List<Set<Sketch>>,
  edit found: Set<Location>,
) {
  proved require covers_all(clues, explored, found), found.size <= ceiling
  claim if succeeds { found.size <= ceiling + 1 }
  claim if succeeds and found.size <= ceiling { covers_all(clues, explored, found) }
  claim if succeeds {
    every place: Location {
      if found.has(place) or found.size <= ceiling {
        found.has(place) == ((old found).has(place) or reaches(clues, sketch, place))
      }
    }
  }

  if sketch.open.is_empty() {
    proof finished_sketch(clues, sketch)
    place = clues.hemispheres.locate(sketch.settled) else return
    if clues.hints.all(hint => hint.allows(place)) { found.add(place) }
    return
  }

  if sketch.leads_nowhere(clues) or explored[pending.size].has(sketch) { return }

  unknown = pending.first() else panic("a formula names an unknown that has no range")
  range = clues.ranges[unknown]
  first = start[unknown]
  for step in 0..=range.high - range.low {
    invariant covers_all(clues, explored, found) and found.size <= ceiling
    invariant every place: Location {
      found.has(place)
        == ((old found).has(place) or reaches_before(clues, sketch, unknown, first, step, place))
    }

    answer = answer_at(step, first, range)
    proof one_more_step(clues, sketch, unknown, first, step, answer)
    next = sketch.fill_in(unknown, answer) else continue
    explore(clues, next, pending[1..], start, ceiling, max_remembered, edit explored, edit found)
    if found.size > ceiling { return }
  }

  proof split_on(clues, sketch, unknown)
  edit alike = explored[pending.size]
  if alike.size >= max_remembered { alike.clear() }
  alike.add(sketch)
}

// A term's weight within its own coordinate.
fn place_value(term: Term) -> Int {
  if term.weight >= latitude_weight { term.weight / latitude_weight } else { term.weight }
}

// Any order finds the same locations. Solved unknowns go first, so that they're filled in only
// once, and then the widest, whose long loops are repeated least that way. Among equals, those
// in the leading digits go first, so that the area cuts a branch early. Those that no term mentions
// go last, where the search never gets to them.
fn search_order(ranges: [Range], terms: [Term]) -> List<Size> {
  unknowns: List<Size> = List.filled_by(ranges.size, unknown => unknown)
  unknowns.sorted_by(unknown => {
    range = ranges[unknown]
    heaviest = terms.filter(term => term.formula.mentions(unknown)).map(place_value).max()
    (range.low != range.high, heaviest is none, range.low - range.high, -(heaviest else 0))
  })
}

// The search works outward from the guess `start`. Any guess in the ranges gives the same count,
// but from a good one the ceiling is passed without first crossing the guesses that lead nowhere.
//
// `max_remembered` bounds the explored branches that are kept for each unknown. Forgetting them
// costs time, and changes no answer.
pub fn locations(
  clues: Clues,
  start: [Int],
  ceiling: Natural,
  max_remembered: Size = 100_000,
) -> Set<Location> {
  // Only locations that a solver could reach are found.
  claim if succeeds {
    every place: Location {
      if result.has(place) { is_possible(clues, place) }
    }
  }

  // Unless the ceiling is passed, all of them are.
  claim if succeeds and result.size <= ceiling {
    every place: Location { result.has(place) == is_possible(clues, place) }
  }

  // It keeps no more of them than it takes to show that the ceiling is passed.
  claim if succeeds { result.size <= ceiling + 1 }

  sketch = Sketch { settled: 0, open: clues.digits + clues.hints.filter_map(hint => hint.term()) }
  proof first_sketch(clues, sketch)
  var explored = List.filled(clues.ranges.size + 1, Set<Sketch>()), found = Set<Location>()
  order = search_order(clues.ranges, sketch.open)
  arranged = sketch.rearranged(order, clues.ranges)
  explore(clues, arranged, order, start, ceiling, max_remembered, edit explored, edit found)
  found
}
