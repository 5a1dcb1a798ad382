import ./clues { Hemispheres, Hint }
import ./coordinates { Rectangle }
import ./formula { Formula }

const digit = Range { low: 0, high: 9 }

// The formulas give the longitude's last digits, from the right. All the other digits are 0.
fn clues_of(ranges: List<Range>, formulas: List<Formula>, hints: List<Hint> = []) -> Clues {
  Clues {
    ranges,
    hemispheres: Hemispheres { is_south: false, is_west: false },
    digits: List.filled_by(formulas.size, at => Term {
      formula: formulas[at],
      allowed: digit,
      weight: 10.pow(at),
    }),
    hints,
  }
}

fn longitudes(clues: Clues) -> List<Int> {
  locations(clues).map(place => Int(place.longitude)).sorted()
}

test "different answers that lead to the same coordinates are one location" {
  range = Range { low: 1, high: 3 }
  expect longitudes(clues_of([range, range], [:binary(:add, :unknown(0), :unknown(1))]))
    == [2, 3, 4, 5, 6]
}

test "a guess that doesn't give a digit leads nowhere" {
  formula: Formula = :binary(:subtract, :binary(:multiply, :unknown(0), :number(4)), :number(5))
  expect longitudes(clues_of([digit], [formula])) == [3, 7]
}

test "there are only 60 minutes in a degree" {
  zero: Formula = :number(0)
  expect longitudes(clues_of([digit], [zero, zero, zero, zero, :unknown(0)]))
    == [0, 10_000, 20_000, 30_000, 40_000, 50_000]
}

test "each kind of hint narrows the locations" {
  area = Rectangle {
    south_west: Location { latitude: 0, longitude: 11 },
    north_east: Location { latitude: 0, longitude: 13 },
  }

  (hint, expected): (Hint, List<Int>) = each(
    (:area(area), [11, 12, 13]),
    (:place_checksum(:coordinates, 2), [2, 11, 20]),
    (:place_checksum(:longitude, 17), [89, 98]),
    (:place_checksum(:latitude, 1), []),
    (:answer_checksum(:binary(:subtract, :unknown(0), :unknown(1)), 8), [8, 19]),
  )
  expect longitudes(clues_of([digit, digit], [:unknown(0), :unknown(1)], [hint])) == expected
}

test "a billion guesses are quick when few of them differ" {
  wide = Range { low: 0, high: 999 }
  formulas: List<Formula> = List.filled_by(3, at => :digit_sum(:unknown(at)))
  expect locations(clues_of([wide, wide, wide], formulas)).size == 1000
}

type Modulus = Int where 2 <= it <= 3
type Highest = Int where 20 <= it <= 30
type Memory = Int where 8 <= it <= 20

// There are over a billion guesses, so this only ends if the equal ones are merged.
test "equal guesses stay merged when the search has to forget" (
  letters: [(Highest, Modulus); 7],
  memory: Memory,
) {
  ranges = letters[..].map(((high, _)) => Range { low: 0, high })
  formulas: List<Formula> = List.filled_by(letters.size, at => {
    :binary(:remainder, :unknown(at), :number(letters[at].1))
  })

  var expected = 1
  for (_, modulus) in letters { expected *= modulus }
  expect locations(clues_of(ranges, formulas), memory).size == expected
}
