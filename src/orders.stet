// The orders in which the enumeration fills in the unknowns. Any order finds the same locations. In
// both of these, solved unknowns go first, so that they're filled in only once, and those that no
// term mentions go last, where they're never reached.
import ./clues { Clues, Hint, Part, Range, Term }

// A term's weight within its own coordinate.
fn place_value(term: Term) -> Int { term.axis()?.unpack(term.weight) else 0 }

// The widest unknowns' long loops are repeated least this way. Among equals, those in the leading
// digits go first.
pub fn widest_first(ranges: [Range], terms: [Term]) -> List<Size> {
  unknowns: List<Size> = List.filled_by(ranges.size, unknown => unknown)
  unknowns.sorted_by(unknown => {
    range = ranges[unknown]
    heaviest = terms.filter(term => term.formula.mentions(unknown)).map(place_value).max()
    (range.low != range.high, heaviest is none, range.low - range.high, -(heaviest else 0))
  })
}

fn has_own_checksum(term: Term, hints: [Hint]) -> Bool {
  axis = term.axis() else return false
  half: Part = if axis == :latitude { :latitude } else { :longitude }
  hints.any(hint => hint is :place_checksum(part, _) and part == half)
}

// Sorts the order to finish one term after another, from the leading digits down, so that a hint
// cuts a branch early and few terms are half done at any time. A coordinate that has its own
// checksum goes first, since that settles how much of a larger total is left for the other.
pub fn leading_first(order: [Size], clues: Clues, terms: [Term]) -> List<Size> {
  leading = terms.sorted_by(term => (not has_own_checksum(term, clues.hints), -place_value(term)))
  order.sorted_by(unknown => {
    if clues.ranges[unknown].low == clues.ranges[unknown].high { return -1 }

    leading.find_where(term => term.formula.mentions(unknown)) else leading.size
  })
}
