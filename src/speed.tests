// Each test draws puzzles of one ordinary kind, and works out their counts in a way of its own.
// They have far too many guesses to try them all, so a search that does so runs out of time.
import ./audit { Count }
import ./coordinates { Location }
import ./puzzles { accepted }

data Letter { name: Text, low: Int, high: Int, answer: Int }

fn letter(at: Size, low: Int, high: Int, answer: Int) -> Letter {
  Letter { name: "ABCDEFGHIJKLMNO"[at..at + 1], low, high, answer }
}

fn shuffled<T: Copy>(items: [T], keys: [u8]) -> List<T> {
  List.filled_by(items.size, at => at).sorted_by(at => keys[at]).map(at => items[at])
}

// Counts the locations that are left to a solver who knows none of the letters.
fn count(letters: [Letter], lines: Str, ceiling: Int = audit.usual_ceiling) -> Count {
  given = letters.map(one => "{one.name} in {one.low}..{one.high} = {one.answer}")
  text = "stage All: {given.join(", ")}\nlimit 1\n{lines}"
  audit.findings(accepted(text), 1, ceiling)[0].locations
}

type Highest = Int where 9 <= it <= 14
data Addend { high: Highest, is_subtracted: Bool }

test "a sum is quick in any order of its letters" (
  addends: [Addend; 9],
  written: [u8; 9],
  given: [u8; 9],
  is_last_digit: Bool,
) {
  letters = List.filled_by(9, at => letter(at, 1, addends[at].high, 1))
  signed = List.filled_by(9, at => {
    "{if addends[at].is_subtracted { "-" } else { "+" }}{letters[at].name}"
  })

  parts = shuffled(signed, written)
  sum = "{parts[..5].join("")}-(7{parts[5..].join("")})+500".trim_prefix("+")
  decimals = if is_last_digit { "43(({sum})%10)" } else { "({sum}:3)" }
  totals = letters.sum(one => one.high - one.low) + 1
  expect count(shuffled(letters, given), "formula N 51 28.{decimals} W 000 03.265")
    == :exactly(if is_last_digit { 10 } else { totals })
}

// A real ceiling would take too long to reach in every run of a test.
const low_ceiling = 150

fn capped(locations: Int) -> Count {
  if locations <= low_ceiling { :exactly(locations) } else { :over(low_ceiling) }
}

// For each total, the number of ways to make it by adding one number from each list.
fn ways_to_total(choices: [List<Int>]) -> Map<Int, Int> {
  var ways = Map.of_pairs([(0, 1)])
  for numbers in choices {
    var next = Map<Int, Int>()
    for total, count in ways {
      for number in numbers { next.get_or_insert(total + number, 0) += count }
    }

    ways = next
  }

  ways
}

fn digit_sums_below(end: Size) -> List<Int> {
  List.filled_by(end, number => number / 100 + number / 10 % 10 + number % 10)
}

// For each digit sum, how many angles have it.
fn angles_by_checksum(max_degrees: Size) -> Map<Int, Int> {
  var ways = ways_to_total([max_degrees, 6, 10, 10, 10, 10].map(end => digit_sums_below(end)))
  ways.increment(9)  // This is 90 or 180 degrees exactly.
  ways
}

const latitudes = angles_by_checksum(90)
const longitudes = angles_by_checksum(180)

type Position = Int where 0 <= it < 15

// Few places share the checksums of one whose digits are nearly all as low or as high as can be.
data RarePlace { is_latitude_high: Bool, is_longitude_high: Bool, nudged: [Position; 4] }

fn RarePlace.digits(self) -> List<Int> {
  highest = [8, 9, 5, 9, 9, 9, 9, 1, 7, 9, 5, 9, 9, 9, 9]
  List.filled_by(15, at => {
    nudge = Int(@nudged.any(position => position == at))
    is_high = if at < 7 { @is_latitude_high } else { @is_longitude_high }
    if is_high { highest[at] - nudge } else { nudge }
  })
}

fn RarePlace.letters(self) -> List<Letter> {
  digits = @digits()
  List.filled_by(15, at => letter(at, 0, 9, digits[at]))
}

const all_letters = "formula N AB CD.EFG W HIJ KL.MNO"

fn places_with(north: Int, west: Int) -> Int {
  (latitudes.get(north) else 0) * (longitudes.get(west) else 0)
}

fn places_with_total(total: Int) -> Int {
  latitudes.keys().sum(north => places_with(north, total - north))
}

test "checksums of the coordinates are quick, however few places meet them" (
  place: RarePlace,
  given: [u8; 15],
  is_by_halves: Bool,
) {
  (north, west) = (place.digits()[..7].sum(), place.digits()[7..].sum())
  (hints, expected): (Text, Int) = if is_by_halves {
    ("checksum latitude = {north}\nchecksum longitude = {west}", places_with(north, west))
  } else {
    ("checksum coordinates = {north + west}", places_with_total(north + west))
  }

  expect count(shuffled(place.letters(), given), "{all_letters}\n{hints}", low_ceiling)
    == capped(expected)
}

type Degrees = Int where 1 <= it <= 88
type Minutes = Int where 0 <= it <= 59
type Offset = Int where -3 <= it <= 3
type Margin = Int where 0 <= it <= 4

// One side of an area. It lies near a whole minute, so it often crosses that, or a whole degree.
data Side { degrees: Degrees, minutes: Minutes, offset: Offset, before: Margin, after: Margin }

fn Side.truth(self) -> Int { @degrees * 60_000 + @minutes * 1000 + @offset }

fn Side.angles(self) -> List<Int> {
  List.filled_by(@before + @after + 1, step => @truth() - @before + step)
}

fn fields_of(angle: Int) -> List<Int> { [angle / 60_000, angle / 1000 % 60, angle % 1000] }

test "a small area is quick, whatever the ranges of the degrees, minutes and decimals" (
  north: Side,
  east: Side,
  is_widened: [Bool; 6],
  given: [u8; 6],
  has_checksum: Bool,
) {
  answers = fields_of(north.truth()) + fields_of(east.truth())
  highest = [90, 59, 999, 180, 59, 999]
  letters = List.filled_by(6, at => {
    letter(at, 0, if is_widened[at] { 999 } else { highest[at] }, answers[at])
  })

  from = Location { latitude: north.truth() - north.before, longitude: east.truth() - east.before }
  to = Location { latitude: north.truth() + north.after, longitude: east.truth() + east.after }
  var lines = "formula N (A:2) (B:2).(C:3) E (D:3) (E:2).(F:3)\narea {from} to {to}"
  var totals = north.angles().flat_map(latitude => {
    east.angles().map(longitude => fields_of(latitude).sum() + fields_of(longitude).sum())
  })

  if has_checksum {
    lines.add("\nchecksum A+B+C+D+E+F = {answers.sum()}")
    totals.retain(total => total == answers.sum())
  }

  expect count(shuffled(letters, given), lines) == :exactly(totals.size)
}

test "a checksum of fifteen letters is quick, however few places meet it" (
  place: RarePlace,
  written: [u8; 15],
  given: [u8; 15],
) {
  sum = shuffled(place.letters(), written).map(one => one.name).join("+")
  total = place.digits().sum()
  lines = "{all_letters}\nchecksum {sum} = {total}"
  expect count(shuffled(place.letters(), given), lines, low_ceiling)
    == capped(places_with_total(total))
}

type Thousandths = Int where 0 <= it < 60_000
type Factor = Int where 1 <= it <= 3

test "a checksum of two wide answers is quick" (a: Thousandths, b: Thousandths, factor: Factor) {
  total = a + factor * b
  lines = """
    formula N 51 (A//1000:2).(A%1000:3) W 000 (B//1000:2).(B%1000:3)
    checksum A+{factor}*B = {total}
    """
  lowest_b = max((total - 59_999).ceil_div(factor), 0)
  highest_b = min(total / factor, 59_999)
  expect count([letter(0, 0, 999_999, a), letter(1, 0, 999_999, b)], lines, low_ceiling)
    == capped(highest_b - lowest_b + 1)
}
