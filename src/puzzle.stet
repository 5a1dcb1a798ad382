// A puzzle as its setter knows it, with the answers. Only one whose true location survives every
// clue can become a Puzzle.
import ./clues {
  Clues, Hemispheres, Hint, Range, Term, agrees_with, is_possible, leads_to, spells, total_of,
}
import ./coordinates { Location, is_same_place }
import ./formula { Formula }
import ./ground { Patch, Side }

pub type GuessLimit = Int where it >= 1

// `stage` is the position of the stage that gives the answer.
pub data Unknown { letter: Char, stage: Size, range: Range, answer: Int }

// `text` is how the setter wrote it, for messages.
pub data Written<T> { text: Text, value: T }

pub data Draft {
  stages: List<Text>,
  unknowns: List<Unknown>,
  hemispheres: Hemispheres,
  digits: List<Written<Term>>,
  hints: List<Written<Hint>>,
  cache: Location?,  // Where the setter says that the container is.
  limit: GuessLimit,
  patch_side: Side? = none,
} where unknowns.size > 0

pub type Rejection =
  | answer_out_of_range(Unknown)
  | no_value(formula: Text)
  | not_digits(Written<Term>, value: Int)
  | not_on_earth
  | elsewhere(reached: Location, cache: Location)
  | outside_area(Location)
  | wrong_checksum(hint: Text, actual: Int)

pub Rejection is Shown {
  fn text(self) -> Text {
    match self {
      :answer_out_of_range(Unknown { letter, range, answer, .. }) =>
        "{letter} is {answer}, which is outside its range {range.low}..{range.high}"
      :no_value(formula) => "with the true answers, {formula} has no whole value"
      :not_digits(term, value) =>
        "with the true answers, {term.text} is {value}, and not from 0 to {term.value.allowed.high}"
      :not_on_earth => "the true answers give too many degrees or minutes"
      :elsewhere(reached, cache) =>
        "the true answers lead to {reached}, but the cache is at {cache}"
      :outside_area(place) =>
        "{place} is outside the area (whose corners go south-west first, then north-east)"
      :wrong_checksum(hint, actual) => "the true location fails {hint}, since it gives {actual}"
    }
  }
}

// A formula overflows with the true answers, so narrower ranges wouldn't help.
pub data TrueOverflow { formula: Text }

pub spec fn true_answers(draft: Draft) -> [Int] { draft.unknowns.map(unknown => unknown.answer) }

// The true answers lead to this place, and it survives every clue.
pub spec fn survives(draft: Draft, place: Location) -> Bool {
  draft.unknowns.all(unknown => unknown.range.has(unknown.answer))
    and total_of(draft.digits.map(term => term.value), true_answers(draft)) is some(digits)
    and spells(draft.hemispheres, digits, place)
    and (if draft.cache is some(cache) { is_same_place(cache, place) } else { true })
    and every hint in draft.hints { agrees_with(hint.value, true_answers(draft), place) }
}

pub type Puzzle {
  pub readonly draft: Draft,
  pub readonly true_location: Location,
  pub readonly patch: Patch?,  // It's measured at the true location.
}
  claim survives(@draft, @true_location)

pub fn accept(draft: Draft) -> Puzzle fails Rejection | TrueOverflow {
  claim if succeeds { result.draft == draft }
  claim if fails Rejection(_) {
    every place: Location { not survives(draft, place) }
  }

  if draft.unknowns.first_where(unknown => not unknown.range.has(unknown.answer)) is some(wrong) {
    fail Rejection.answer_out_of_range(wrong)
  }

  answers = draft.unknowns.map(unknown => unknown.answer)
  place = draft.hemispheres.locate(spell(draft.digits, answers)) else fail Rejection.not_on_earth
  if draft.cache is some(cache) and not cache.is_at(place) {
    fail Rejection.elsewhere(place, cache)
  }

  for hint in draft.hints { check_hint(hint, answers, place) }

  patch = draft.patch_side.map(side => Patch.at(place.latitude, side))
  Puzzle { draft, true_location: place, patch }
}

fn true_value(formula: Formula, text: Str, answers: [Int]) -> Int {
  value = formula.evaluate(answers) catch _ { fail TrueOverflow { formula: text } }
  value else fail Rejection.no_value(text)
}

fn spell(digits: [Written<Term>], answers: [Int]) -> Int {
  spec terms = digits.map(term => term.value)
  claim if succeeds { total_of(terms, answers) == result }
  claim if fails Rejection(_) { total_of(terms, answers) is none }

  var total = 0
  for at, term in digits {
    invariant total_of(terms[..at], answers) == total

    proof clues.one_bad_term_spoils_all(terms, at)
    value = true_value(term.value.formula, term.text, answers)
    if not term.value.allowed.has(value) { fail Rejection.not_digits(term, value) }
    total += value * term.value.weight
  }

  total
}

fn check_hint(hint: Written<Hint>, answers: [Int], place: Location) {
  claim if succeeds { agrees_with(hint.value, answers, place) }
  claim if fails Rejection(_) { not agrees_with(hint.value, answers, place) }

  match hint.value {
    :area(rectangle) => if not rectangle.contains(place) { fail Rejection.outside_area(place) }
    :place_checksum(part, total) => {
      actual = part.checksum(place)
      if actual != total { fail Rejection.wrong_checksum(hint.text, actual) }
    }
    :answer_checksum(formula, total) => {
      actual = true_value(formula, hint.text, answers)
      if actual != total { fail Rejection.wrong_checksum(hint.text, actual) }
    }
  }
}

// Returns what's known to a solver who has solved every stage but the skipped ones, and has seen
// every hint but the withdrawn ones. Both are lists of positions.
pub fn Puzzle.clues(self, skipped: [Size], withdrawn: [Size]) -> Clues {
  claim result.hemispheres == @draft.hemispheres
  claim result.digits == @draft.digits.map(term => term.value)
  claim result.ranges.size == @draft.unknowns.size
  claim every at, unknown in @draft.unknowns {
    every value: Int {
      result.ranges[at].has(value)
        == (value == unknown.answer or (skipped.has(unknown.stage) and unknown.range.has(value)))
    }
  }

  claim every hint: Hint {
    result.hints.has(hint)
      == any at, written in @draft.hints { written.value == hint and not withdrawn.has(at) }
  }

  // Whatever is skipped or withdrawn, the container can still be found.
  claim is_possible(result, @true_location)

  var hints = List<Hint>()
  for at, hint in @draft.hints {
    if not withdrawn.has(at) { hints.push(hint.value) }
  }

  Clues {
    ranges: @draft.unknowns.map(unknown => {
      if skipped.has(unknown.stage) { unknown.range } else { Range.only(unknown.answer) }
    }),
    hemispheres: @draft.hemispheres,
    digits: @draft.digits.map(term => term.value),
    hints,
  }
}
