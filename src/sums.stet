// Rearranges sums to suit the order in which their unknowns are filled in. Whatever is known of a
// sum is then one number at its front, so answers with the same total so far look the same.
// `reduced_remainder` in formula.stet looks for that number there too.
import ./clues { Range }
import ./extents { extent_of, magnitude }
import ./formula { Formula, value_of }

// `rank` is how many unknowns have to be filled in before the formula is a number.
data Addend { formula: Formula, is_subtracted: Bool, rank: Int }

spec fn signed_value(addend: Addend, answers: [Int]) -> Int {
  value = value_of(addend.formula, answers) else 0
  if addend.is_subtracted { -value } else { value }
}

spec fn sum_of(addends: [Addend], answers: [Int]) -> Int? {
  if addends.count(addend => value_of(addend.formula, answers) is none) > 0 { return none }

  addends.sum(addend => signed_value(addend, answers))
}

fn rank_of(formula: Formula, order: [Size]) -> Int {
  match formula {
    :number(_) => 0
    :unknown(unknown) => 1 + (order.find(unknown) else panic("an unknown isn't in the order"))
    :digit_sum(inner) => rank_of(inner, order)
    :binary(_, left, right) => max(rank_of(left, order), rank_of(right, order))
  }
}

// Takes a sum apart, and rearranges each of its parts.
fn addends_of(formula: Formula, order: [Size], ranges: [Range]) -> List<Addend> {
  claim every answers: List<Int> { sum_of(result, answers) == value_of(formula, answers) }

  match formula {
    :binary(:add, left, right) => addends_of(left, order, ranges) + addends_of(right, order, ranges)
    :binary(:subtract, left, right) =>
      addends_of(left, order, ranges) + negated(addends_of(right, order, ranges))
    else => {
      rank = rank_of(formula, order)
      [Addend { formula: rearranged(formula, order, ranges), is_subtracted: false, rank }]
    }
  }
}

fn negated(addends: [Addend]) -> List<Addend> {
  addends.map(addend => Addend { ..addend, is_subtracted: not addend.is_subtracted })
}

fn add_up(addends: [Addend]) -> Formula {
  claim every answers: List<Int> { value_of(result, answers) == sum_of(addends, answers) }

  var total: Formula = :number(0)
  for Addend { formula, is_subtracted, .. } in addends {
    total = if is_subtracted {
      :binary(:subtract, total, formula)
    } else if total is :number(0) {
      formula
    } else {
      :binary(:add, total, formula)
    }
  }

  total
}

fn fit_in_any_order(addends: [Addend], ranges: [Range]) -> Bool {
  var most = 0
  for addend in addends {
    extent = extent_of(addend.formula, ranges) else return false
    most = Int.of(magnitude(extent) + most) else return false
  }

  true
}

// A sum that might overflow is left as it's written, since that order may be one that doesn't.
pub fn rearranged(formula: Formula, order: [Size], ranges: [Range]) -> Formula {
  claim every answers: List<Int> { value_of(result, answers) == value_of(formula, answers) }

  match formula {
    :number(_) | :unknown(_) => formula
    :digit_sum(inner) => :digit_sum(rearranged(inner, order, ranges))
    :binary(:add | :subtract, _, _) => {
      var addends = addends_of(formula, order, ranges)
      if not fit_in_any_order(addends, ranges) { return formula }

      addends.sort_by(addend => addend.rank)
      add_up(addends)
    }
    :binary(operator, left, right) =>
      :binary(operator, rearranged(left, order, ranges), rearranged(right, order, ranges))
  }
}
