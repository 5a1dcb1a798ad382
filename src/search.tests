import ./audit { no_ceiling }
import ./clues { Hemispheres, Hint }
import ./coordinates { Rectangle }
import ./formula { Formula }

const digit = Range { low: 0, high: 9 }

// The formulas give the longitude's last digits, from the right. All the other digits are 0.
fn clues_of(ranges: List<Range>, formulas: List<Formula>, hints: List<Hint> = []) -> Clues {
  Clues {
    ranges,
    hemispheres: Hemispheres { is_south: false, is_west: false },
    digits: List.filled_by(formulas.size, at => Term {
      formula: formulas[at],
      allowed: digit,
      weight: 10.pow(at),
    }),
    hints,
  }
}

// Searches from the bottom of each range.
fn search(clues: Clues, ceiling: Natural = no_ceiling, memory: Size = 100_000) -> Set<Location> {
  locations(clues, clues.ranges.map(range => range.low), ceiling, memory)
}

fn longitudes(clues: Clues) -> List<Int> {
  search(clues).map(place => Int(place.longitude)).sorted()
}

test "different answers that lead to the same coordinates are one location" {
  range = Range { low: 1, high: 3 }
  expect longitudes(clues_of([range, range], [:binary(:add, :unknown(0), :unknown(1))]))
    == [2, 3, 4, 5, 6]
}

test "every answer is tried, wherever the search starts" {
  clues = clues_of([Range { low: 2, high: 6 }], [:unknown(0)])
  found = locations(clues, [each(2..=6)], no_ceiling)
  expect found.map(place => Int(place.longitude)).sorted() == [2, 3, 4, 5, 6]
}

test "a guess that doesn't give a digit leads nowhere" {
  formula: Formula = :binary(:subtract, :binary(:multiply, :unknown(0), :number(4)), :number(5))
  expect longitudes(clues_of([digit], [formula])) == [3, 7]
}

test "there are only 60 minutes in a degree" {
  zero: Formula = :number(0)
  expect longitudes(clues_of([digit], [zero, zero, zero, zero, :unknown(0)]))
    == [0, 10_000, 20_000, 30_000, 40_000, 50_000]
}

test "each kind of hint narrows the locations" {
  area = Rectangle {
    south_west: Location { latitude: 0, longitude: 11 },
    north_east: Location { latitude: 0, longitude: 13 },
  }

  (hint, expected): (Hint, List<Int>) = each(
    (:area(area), [11, 12, 13]),
    (:place_checksum(:coordinates, 2), [2, 11, 20]),
    (:place_checksum(:longitude, 17), [89, 98]),
    (:place_checksum(:latitude, 1), []),
    (:answer_checksum(:binary(:subtract, :unknown(0), :unknown(1)), 8), [8, 19]),
  )
  expect longitudes(clues_of([digit, digit], [:unknown(0), :unknown(1)], [hint])) == expected
}

test "a billion guesses are quick when few of them differ" {
  wide = Range { low: 0, high: 999 }
  formulas: List<Formula> = List.filled_by(3, at => :digit_sum(:unknown(at)))
  expect search(clues_of([wide, wide, wide], formulas)).size == 1000
}

type Modulus = Int where 2 <= it <= 3
type Highest = Int where 20 <= it <= 30
type Memory = Int where 8 <= it <= 20

// There are over a billion guesses, so this only ends if the equal ones are merged.
test "equal guesses stay merged when the search has to forget" (
  letters: [(Highest, Modulus); 7],
  memory: Memory,
) {
  ranges = letters[..].map(((high, _)) => Range { low: 0, high })
  formulas: List<Formula> = List.filled_by(letters.size, at => {
    :binary(:remainder, :unknown(at), :number(letters[at].1))
  })

  var expected = 1
  for (_, modulus) in letters { expected *= modulus }
  expect search(clues_of(ranges, formulas), no_ceiling, memory).size == expected
}

type Margin = Int where 0 <= it <= 12
type Latitude = Int where 0 <= it <= 90 * 60_000
type Longitude = Int where 0 <= it <= 180 * 60_000

// Every digit is a letter, so this only ends if the search keeps to the area.
test "a small area is searched quickly, in any order of the letters" (
  hemispheres: Hemispheres,
  latitude: Latitude,
  longitude: Longitude,
  height: Margin,
  width: Margin,
  shuffle: [u8; 15],
) {
  letters = List.filled_by(15, at => Size(at)).sorted_by(at => shuffle[at])
  digits = List.filled_by(15, at => {
    Term { formula: :unknown(letters[at]), allowed: digit, weight: 10.pow(at) }
  })

  south = min(if hemispheres.is_south { -latitude } else { latitude }, 90 * 60_000 - height)
  west = if hemispheres.is_west { -longitude } else { longitude }
  east = if west + width > 180 * 60_000 { west + width - 360 * 60_000 } else { west + width }
  area = Rectangle {
    south_west: Location { latitude: south, longitude: west },
    north_east: Location { latitude: south + height, longitude: east },
  }

  // The area may run into another hemisphere, which the digits can't spell.
  var expected = Set<Location>()
  for north in south..=south + height {
    if north != 0 and (north < 0) != hemispheres.is_south { continue }
    for step in 0..=width {
      for turn in [-360, 0, 360] {
        along = west + step + turn * 60_000
        if along.abs() <= 180 * 60_000 and (along == 0 or (along < 0) == hemispheres.is_west) {
          expected.add(Location { latitude: north, longitude: along })
        }
      }
    }
  }

  ranges = List.filled(15, digit)
  expect search(Clues { ranges, hemispheres, digits, hints: [:area(area)] }) == expected
}

type Ceiling = Int where 0 <= it <= 300

// Every digit is a letter, so this only ends if the search stops at the ceiling.
test "the search stops just past the ceiling, in any order of the letters" (
  hemispheres: Hemispheres,
  ceiling: Ceiling,
  shuffle: [u8; 15],
) {
  letters = List.filled_by(15, at => Size(at)).sorted_by(at => shuffle[at])
  digits = List.filled_by(15, at => {
    Term { formula: :unknown(letters[at]), allowed: digit, weight: 10.pow(at) }
  })

  clues = Clues { ranges: List.filled(15, digit), hemispheres, digits, hints: [] }
  expect search(clues, ceiling).size == ceiling + 1
}

test "the ceiling is on different locations, and it ends a wide letter's loop" (ceiling: Ceiling) {
  step: Formula = :binary(:divide_down, :unknown(0), :number(7))
  clues = Clues {
    ..clues_of([Range { low: 0, high: Int.max_value() }], []),
    digits: [Term { formula: step, allowed: Range { low: 0, high: 999 }, weight: 1 }],
  }

  expect search(clues, ceiling).size == ceiling + 1
}

// One walk begins with the wide unknown, and the other with the leading digit's.
test "turns of any length find the same locations" {
  ranges = [Range { low: 0, high: 30 }, digit, Range { low: 1, high: 2 }]
  formulas: List<Formula> = [:binary(:remainder, :unknown(0), :number(3)), :unknown(1), :unknown(2)]
  clues = clues_of(ranges, formulas, [:place_checksum(:longitude, 5)])
  found = locations(clues, [17, 4, 2], no_ceiling, turn: each(1..=40))
  expect found.map(place => Int(place.longitude)).sorted() == [122, 131, 140, 212, 221, 230]
}

// The last term rules out every guess at the wide unknown but 0, before the product is worked out.
test "a guess that only the second order would try doesn't overflow the search" {
  product: Formula = :binary(:multiply, :unknown(0), :unknown(1))
  clues = Clues {
    ..clues_of([Range { low: 0, high: 9 }, Range { low: 1 << 62, high: (1 << 62) + 1 }], []),
    digits: [
      Term { formula: :binary(:remainder, :unknown(1), :number(2)), allowed: digit, weight: 100 },
      Term { formula: product, allowed: digit, weight: 10 },
      Term {
        formula: :binary(:divide_exactly, :unknown(0), :number(10)),
        allowed: digit,
        weight: 1,
      },
    ],
  }

  expect locations(clues, [0, 1 << 62], no_ceiling, turn: 1).size == 2
}
