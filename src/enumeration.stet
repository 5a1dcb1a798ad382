// Finds the locations that are consistent with a set of clues, and stops once they pass a ceiling.
//
// The enumeration fills in one unknown at a time, and simplifies the formulas as it goes. It drops
// a branch as soon as a term is out of range or a hint is out of reach, and it skips one that has
// simplified to something that it has already explored. So a year that only matters for its digit
// sum costs about as much as the few sums that it can have.
//
// No one order of the unknowns is quick for every puzzle. So two walks, each with its own order,
// take turns until either has finished.
import ./bounds
import ./clues {
  Clues, Hint, Range, Term, agrees_with, is_in_ranges, is_possible, leads_to, spells, total_of,
}
import ./coordinates { Location }
import ./formula { Natural, value_of }
import ./orders
import ./sums

part enumeration_proofs

// Coordinates that are partly worked out.
data Sketch {
  settled: Int,  // The weighted total of the terms that have been worked out.
  open: List<Term>,
}

// Returns none if the answer puts a term out of range, or leaves it with no value.
fn Sketch.fill_in(self, unknown: Size, answer: Int) -> Sketch? {
  claim if succeeds {
    every answers: List<Int> {
      if unknown < answers.size {
        digits_from(self, answers.with_item_at(unknown, answer))
          == if result is some(next) { digits_from(next, answers) } else { none }
      }
    }
  }

  var settled = @settled, open = List<Term>()
  for at, term in @open {
    invariant every answers: List<Int> {
      if unknown < answers.size {
        plus(@settled, total_of(@open[..at], answers.with_item_at(unknown, answer)))
          == plus(settled, total_of(open, answers))
      }
    }

    proof clues.one_bad_term_spoils_all(@open, at)
    formula = try term.formula.substitute(unknown, answer)
    if formula is :number(value) {
      if not term.allowed.has(value) { return none }
      settled += value * term.weight
    } else {
      open.push(Term { formula, allowed: term.allowed, weight: term.weight })
    }
  }

  Sketch { settled, open }
}

fn Sketch.rearranged(self, order: [Size], ranges: [Range]) -> Sketch {
  claim every answers: List<Int> { digits_from(result, answers) == digits_from(self, answers) }

  var open = List<Term>()
  for term in @open {
    open.push(Term { ..term, formula: sums.rearranged(term.formula, order, ranges) })
  }

  Sketch { settled: @settled, open }
}

fn Sketch.leads_nowhere(self, clues: Clues) -> Bool {
  claim if result {
    every place: Location { not reaches(clues, self, place) }
  }

  not bounds.may_reach(clues, clues.ranges, @settled, @open)
}

// Once only checksums are open, it takes just one way to meet them.
fn Sketch.is_already_found(self, clues: Clues, found: Set<Location>) -> Bool {
  claim if result { covers(found, clues, self) }

  @open.all(term => term.weight == 0)
    and clues.hemispheres.locate(@settled) is some(place)
    and found.has(place)
}

fn Sketch.rules_out(
  self,
  clues: Clues,
  unknown: Size,
  piece: Range,
  edit ranges: List<Range>,
) -> Bool {
  proved require differ_only_at(unknown, ranges, clues.ranges)
  claim differ_only_at(unknown, ranges, clues.ranges)
  claim if result {
    every answer in piece.low..=piece.high { is_dead_end(clues, self, unknown, answer) }
  }

  ranges[unknown] = piece
  not bounds.may_reach(clues, ranges, @settled, @open)
}

type End = bottom | top

// Returns the answers that are from `near` to `far` places in from this end of the range.
fn End.piece(self, range: Range, near: Int, far: Int) -> Range {
  match self {
    :bottom => Range { low: range.low + near, high: range.low + far }
    :top => Range { low: range.high - far, high: range.high - near }
  }
}

// Cuts off the answers at one end that are seen to lead nowhere, and leaves at least one. They go
// in ever smaller pieces, so the last letter of a checksum is soon down to one answer.
fn Sketch.trim(
  self,
  clues: Clues,
  unknown: Size,
  range: Range,
  end: End,
  edit ranges: List<Range>,
) -> Range {
  proved require loses_nothing(clues, self, unknown, range)
  proved require differ_only_at(unknown, ranges, clues.ranges)
  claim loses_nothing(clues, self, unknown, result)
    and differ_only_at(unknown, ranges, clues.ranges)

  last = range.high - range.low
  if last == 0 or not @rules_out(clues, unknown, end.piece(range, 0, 0), edit ranges) {
    return range
  }

  var cut = 0, most_to_cut = last
  while cut < most_to_cut {
    invariant 0 <= cut <= most_to_cut <= last

    // What has been cut so far leads nowhere.
    invariant loses_nothing(clues, self, unknown, end.piece(range, cut, last))

    middle = cut + (most_to_cut - cut) / 2
    if @rules_out(clues, unknown, end.piece(range, cut, middle), edit ranges) {
      cut = middle + 1
    } else {
      most_to_cut = middle
    }
  }

  end.piece(range, cut, last)
}

// Returns the unknown's range, less the answers at either end that are seen to lead nowhere.
fn Sketch.worth_trying(self, clues: Clues, unknown: Size) -> Range {
  claim loses_nothing(clues, self, unknown, result)

  whole = clues.ranges[unknown]
  if whole.low == whole.high { return whole }

  // Each piece is tried in this copy, which is quicker than making one for each.
  var ranges = copy clues.ranges
  rest = @trim(clues, unknown, whole, :bottom, edit ranges)
  @trim(clues, unknown, rest, :top, edit ranges)
}

// The answers are tried from `first` up to the top of the range, and then from below it down.
fn answer_at(step: Int, first: Int, range: Range) -> Int {
  require range.has(first), 0 <= step <= range.high - range.low
  claim range.has(result) and step_of(result, first, range) == step

  if step <= range.high - first { first + step } else { range.high - step }
}

// Where a loop over an unknown's answers stopped when its turn ran out.
data Bookmark { sketch: Sketch, unknown: Size, range: Range, first: Int, step: Int }

data Progress {
  // A sketch is only put here once all of its locations are found. There's a set for each number of
  // unknowns that are left, so that the many cheap sketches near the end can't push out the few
  // costly ones near the start.
  explored: List<Set<Sketch>>,
  bookmarks: List<Bookmark> = [],  // The outermost loop's is last.
  steps_left: Int = 0,
}

// How many steps a walk takes at a time. A step is one answer that's tried.
type Turn = Int where it >= 1

// Each new location lengthens the turn, so that a walk that's going well isn't held up.
const steps_per_location = 20

// What stays the same throughout an enumeration. `locations` describes the fields.
data Task { clues: Clues, start: List<Int>, ceiling: Natural, max_remembered: Size }

type Outcome = all_found | ceiling_passed | turn_ran_out

// Adds the sketch's locations to `found`. `pending` lists the unknowns that haven't been filled in.
fn explore(
  task: Task,
  sketch: Sketch,
  pending: [Size],
  edit progress: Progress,
  edit found: Set<Location>,
) -> Outcome {
  proved require is_sound(progress, task.clues, found), found.size <= task.ceiling
  claim found.size <= task.ceiling + 1 and is_sound(progress, task.clues, found)
  claim only_adds(old found, found, task.clues, sketch)
  claim (found.size > task.ceiling) == (succeeds and result == :ceiling_passed)
  claim if succeeds and result == :all_found { covers(found, task.clues, sketch) }

  clues = task.clues
  if sketch.open.is_empty() {
    proof finished_sketch(clues, sketch)
    place = clues.hemispheres.locate(sketch.settled) else return :all_found
    if clues.hints.all(hint => hint.allows(place)) and found.add(place) {
      progress.steps_left += steps_per_location
    }

    return if found.size > task.ceiling { :ceiling_passed } else { :all_found }
  }

  if sketch.is_already_found(clues, found) or sketch.leads_nowhere(clues) { return :all_found }
  if progress.explored[pending.size].has(sketch) { return :all_found }

  unknown = pending.first() else panic("a formula names an unknown that has no range")
  range = sketch.worth_trying(clues, unknown)
  first = task.start[unknown].clamp(range.low, range.high)
  for step in progress.resume(sketch, unknown, range, first)..=range.high - range.low {
    invariant is_sound(progress, clues, found) and found.size <= task.ceiling
    invariant only_adds(old found, found, clues, sketch)
    invariant covers_before(found, clues, sketch, unknown, range, first, step)

    answer = answer_at(step, first, range)
    outcome: Outcome = if progress.steps_left <= 0 {
      :turn_ran_out
    } else if sketch.fill_in(unknown, answer) is some(next) {
      explore(task, next, pending[1..], edit progress, edit found)
    } else {
      :all_found
    }

    if outcome != :all_found {
      progress.bookmarks.push(Bookmark { sketch, unknown, range, first, step })
      return outcome
    }

    progress.steps_left -= 1
  }

  proof split_on(clues, sketch, unknown)
  prove covers(found, clues, sketch)
  edit alike = progress.explored[pending.size]
  if alike.size >= task.max_remembered { alike.clear() }
  alike.add(sketch)
  :all_found
}

// Returns the step at which this loop should begin. A bookmark is for some other loop if the other
// walk has since found that one's location.
fn Progress.resume(edit self, sketch: Sketch, unknown: Size, range: Range, first: Int) -> Int {
  mark = @bookmarks.pop() else return 0
  if mark == (Bookmark { sketch, unknown, range, first, step: mark.step }) { mark.step } else { 0 }
}

// An enumeration that fills in the unknowns in one order, a turn at a time.
data Walk { order: List<Size>, sketch: Sketch, progress: Progress }

fn Walk.new(clues: Clues, sketch: Sketch, order: [Size]) -> Walk {
  claim every place: Location {
    reaches(clues, result.sketch, place) == reaches(clues, sketch, place)
  }

  claim every found: Set<Location> { is_sound(result.progress, clues, found) }

  Walk {
    order,
    sketch: sketch.rearranged(order, clues.ranges),
    progress: Progress { explored: List.filled(order.size + 1, Set<Sketch>()) },
  }
}

fn Walk.take_turn(edit self, task: Task, steps: Turn, edit found: Set<Location>) -> Outcome {
  proved require is_sound(@progress, task.clues, found), found.size <= task.ceiling
  claim found.size <= task.ceiling + 1 and is_sound(@progress, task.clues, found)
  claim @sketch == old @sketch and only_adds(old found, found, task.clues, @sketch)
  claim (found.size > task.ceiling) == (succeeds and result == :ceiling_passed)
  claim if succeeds and result == :all_found { covers(found, task.clues, @sketch) }

  @progress.steps_left = steps
  explore(task, @sketch, @order, edit @progress, edit found)
}

// The enumeration works outward from the answers in `start`. Any that are in the ranges give the
// same count, but from good ones the ceiling is passed without first crossing those that lead
// nowhere.
//
// `max_remembered` bounds the explored branches that are kept for each unknown. Forgetting them
// costs time, and changes no answer. Nor does the length of a turn.
pub fn locations(
  clues: Clues,
  start: [Int],
  ceiling: Natural,
  max_remembered: Size = 100_000,
  turn: Turn = 2000,
) -> Set<Location> {
  // Only locations that a solver could reach are found.
  claim if succeeds {
    every place: Location {
      if result.has(place) { is_possible(clues, place) }
    }
  }

  // Unless the ceiling is passed, all of them are.
  claim if succeeds and result.size <= ceiling {
    every place: Location { result.has(place) == is_possible(clues, place) }
  }

  // It keeps no more of them than it takes to show that the ceiling is passed.
  claim if succeeds { result.size <= ceiling + 1 }

  sketch = Sketch { settled: 0, open: clues.digits + clues.hints.filter_map(hint => hint.term()) }
  proof first_sketch(clues, sketch)
  order = orders.widest_first(clues.ranges, sketch.open)
  var walk = Walk(clues, sketch, order)
  var rival = Walk(clues, sketch, orders.leading_first(order, clues, sketch.open))
  task = Task { clues, start, ceiling, max_remembered }
  var found = Set<Location>()

  // A rival with the same order would only repeat the first walk.
  if rival.order != walk.order {
    loop {
      invariant is_on_course(walk, clues, found) and is_on_course(rival, clues, found)

      if walk.take_turn(task, turn, edit found) != :turn_ran_out { return found }

      // The rival may try answers that overflow, which the first walk would have ruled out. That
      // walk then goes on alone.
      outcome = rival.take_turn(task, turn, edit found) catch _ { break }
      if outcome != :turn_ran_out { return found }
    }
  }

  while walk.take_turn(task, turn, edit found) == :turn_ran_out {}

  found
}
