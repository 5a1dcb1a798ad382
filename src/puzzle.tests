import ./coordinates { Rectangle }
import ./formula { Formula }

fn east(longitude: coordinates.Angle) -> Location { Location { latitude: 0, longitude } }

fn digit(text: Str, formula: Formula, weight: Int) -> Written<Term> {
  Written { text, value: Term { formula, allowed: Range { low: 0, high: 9 }, weight } }
}

// The cache is at N 00 00.000 E 000 00.0AB, where A is 4 and B is 7.
fn sample() -> Draft {
  range = Range { low: 0, high: 20 }
  Draft {
    stages: ["Church", "Mill"],
    unknowns: [
      Unknown { letter: 'A', stage: 0, range, answer: 4 },
      Unknown { letter: 'B', stage: 1, range, answer: 7 },
    ],
    hemispheres: Hemispheres { is_south: false, is_west: false },
    digits: [digit("A", :unknown(0), 10), digit("B", :unknown(1), 1)],
    hints: [Written { text: "the checksum", value: :place_checksum(:coordinates, 11) }],
    cache: east(47),
    limit: 3,
  }
}

expect accept(sample()).true_location == east(47)
expect accept(Draft { ..sample(), cache: none }).true_location == east(47)

test "the true answers have to be in range, give digits and lead to the cache" {
  var draft = sample()
  draft.unknowns[1].answer = 21
  expect accept(draft) fails :answer_out_of_range(Unknown { letter: 'B', .. })
  draft.unknowns[1].answer = 10
  expect accept(draft) fails :not_digits(_, 10)
  draft.unknowns[1].answer = 8
  expect accept(draft) fails :elsewhere(_, _)

  expect accept(Draft { ..sample(), digits: [digit("B", :unknown(1), 10_000)] }) fails :not_on_earth
  uneven: Formula = :binary(:divide_exactly, :unknown(1), :unknown(0))
  expect accept(Draft { ..sample(), digits: [digit("(B/A)", uneven, 1)] }) fails :no_value(_)
}

fn with_hint(hint: Hint) -> Draft {
  var draft = sample()
  draft.hints.push(Written { text: "another", value: hint })
  draft
}

test "the true location has to survive every hint" {
  area = Rectangle { south_west: east(0), north_east: east(46) }
  expect accept(with_hint(:area(area))) fails :outside_area(_)
  expect accept(with_hint(:place_checksum(:longitude, 12))) fails :wrong_checksum(_, 11)
  expect accept(with_hint(:answer_checksum(:unknown(0), 5))) fails :wrong_checksum(_, 4)
}

test "a solver knows the answers of the solved stages, and the hints that are left" {
  puzzle = accept(sample())
  expect puzzle.clues([1], []).ranges == [Range.only(4), Range { low: 0, high: 20 }]
  expect puzzle.clues([1], []).hints.size == 1
  expect puzzle.clues([1], [0]).hints.is_empty()
}
