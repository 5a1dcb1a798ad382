import ./clues { Hemispheres, Hint }
import ./coordinates { Rectangle }
import ./counting { no_ceiling }
import ./formula { Formula }

pub const digit = Range { low: 0, high: 9 }

// The formulas give the longitude's last digits, from the right. All the other digits are 0.
pub fn clues_of(ranges: List<Range>, formulas: List<Formula>, hints: List<Hint> = []) -> Clues {
  Clues {
    ranges,
    hemispheres: Hemispheres { is_south: false, is_west: false },
    digits: List.filled_by(formulas.size, at => Term {
      formula: formulas[at],
      allowed: digit,
      weight: 10.pow(at),
    }),
    hints,
  }
}

// Starts from the bottom of each range.
pub fn explore_from_lowest(
  clues: Clues,
  ceiling: Natural = no_ceiling,
  memory: Size = 100_000,
) -> Set<Location> {
  locations(clues, clues.ranges.map(range => range.low), ceiling, memory)
}

fn longitudes(clues: Clues) -> List<Int> {
  explore_from_lowest(clues).map(place => Int(place.longitude)).sorted()
}

test "different answers that lead to the same coordinates are one location" {
  range = Range { low: 1, high: 3 }
  expect longitudes(clues_of([range, range], [:binary(:add, :unknown(0), :unknown(1))]))
    == [2, 3, 4, 5, 6]
}

test "every answer is tried, wherever the enumeration starts" {
  clues = clues_of([Range { low: 2, high: 6 }], [:unknown(0)])
  found = locations(clues, [each(2..=6)], no_ceiling)
  expect found.map(place => Int(place.longitude)).sorted() == [2, 3, 4, 5, 6]
}

test "answers that don't give a digit lead nowhere" {
  formula: Formula = :binary(:subtract, :binary(:multiply, :unknown(0), :number(4)), :number(5))
  expect longitudes(clues_of([digit], [formula])) == [3, 7]
}

test "there are only 60 minutes in a degree" {
  zero: Formula = :number(0)
  expect longitudes(clues_of([digit], [zero, zero, zero, zero, :unknown(0)]))
    == [0, 10_000, 20_000, 30_000, 40_000, 50_000]
}

test "each kind of hint narrows the locations" {
  area = Rectangle {
    south_west: Location { latitude: 0, longitude: 11 },
    north_east: Location { latitude: 0, longitude: 13 },
  }

  (hint, expected): (Hint, List<Int>) = each(
    (:area(area), [11, 12, 13]),
    (:place_checksum(:coordinates, 2), [2, 11, 20]),
    (:place_checksum(:longitude, 17), [89, 98]),
    (:place_checksum(:latitude, 1), []),
    (:answer_checksum(:binary(:subtract, :unknown(0), :unknown(1)), 8), [8, 19]),
  )
  expect longitudes(clues_of([digit, digit], [:unknown(0), :unknown(1)], [hint])) == expected
}

// One walk begins with the wide unknown, and the other with the leading digit's.
test "turns of any length find the same locations" {
  ranges = [Range { low: 0, high: 30 }, digit, Range { low: 1, high: 2 }]
  formulas: List<Formula> = [:binary(:remainder, :unknown(0), :number(3)), :unknown(1), :unknown(2)]
  clues = clues_of(ranges, formulas, [:place_checksum(:longitude, 5)])
  found = locations(clues, [17, 4, 2], no_ceiling, turn: each(1..=40))
  expect found.map(place => Int(place.longitude)).sorted() == [122, 131, 140, 212, 221, 230]
}

// The last term rules out every answer to the wide unknown but 0, before the product is worked out.
test "answers that only the second order would try don't overflow the enumeration" {
  product: Formula = :binary(:multiply, :unknown(0), :unknown(1))
  clues = Clues {
    ..clues_of([Range { low: 0, high: 9 }, Range { low: 1 << 62, high: (1 << 62) + 1 }], []),
    digits: [
      Term { formula: :binary(:remainder, :unknown(1), :number(2)), allowed: digit, weight: 100 },
      Term { formula: product, allowed: digit, weight: 10 },
      Term {
        formula: :binary(:divide_exactly, :unknown(0), :number(10)),
        allowed: digit,
        weight: 1,
      },
    ],
  }

  expect locations(clues, [0, 1 << 62], no_ceiling, turn: 1).size == 2
}
