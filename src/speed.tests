// The tests of speed. Each puzzle has far too many combinations of answers to try them all, so code
// that does so runs out of time. The tests work out the right counts in ways of their own.
//
// Puzzles of a real size need the built program, and are timed by the scripts test/speed_*.sh.
import server/scenarios { CommandResult, run_command }
import ./audit
import ./clues { Clues, Hemispheres, Range, Term }
import ./coordinates { Location, Rectangle }
import ./counting { Count, no_ceiling, usual_ceiling }
import ./formula { Formula }
import ./main { with_tool }
import ./model
import ./puzzles { accepted, mill }
import ./samples { Sample }
import ./enumeration { clues_of, digit, explore_from_lowest }

data Letter { name: Text, low: Int, high: Int, answer: Int }

fn letter(at: Size, low: Int, high: Int, answer: Int) -> Letter {
  Letter { name: "ABCDEFGHIJKLMNO"[at..at + 1], low, high, answer }
}

fn shuffled<T: Copy>(items: [T], keys: [u8]) -> List<T> {
  List.filled_by(items.size, at => at).sorted_by(at => keys[at]).map(at => items[at])
}

// Counts the locations that are left to a solver who knows none of the letters.
fn count(letters: [Letter], lines: Str, ceiling: Int = usual_ceiling) -> Count {
  given = letters.map(one => "{one.name} in {one.low}..{one.high} = {one.answer}")
  text = "stage All: {given.join(", ")}\nlimit 1\n{lines}"
  audit.full(accepted(text), 1, ceiling).findings[0].locations
}

// Answers that come to the same thing are merged.

test "a billion combinations are quick when few of them differ" {
  wide = Range { low: 0, high: 999 }
  formulas: List<Formula> = List.filled_by(3, at => :digit_sum(:unknown(at)))
  expect explore_from_lowest(clues_of([wide, wide, wide], formulas)).size == 1000
}

type Modulus = Int where 2 <= it <= 3
type LetterTop = Int where 20 <= it <= 30
type Memory = Int where 8 <= it <= 20

// There are over a billion combinations, so this only ends if the equal ones are merged.
test "equal combinations stay merged when the enumeration has to forget" (
  letters: [(LetterTop, Modulus); 7],
  memory: Memory,
) {
  ranges = letters[..].map(((high, _)) => Range { low: 0, high })
  formulas: List<Formula> = List.filled_by(letters.size, at => {
    :binary(:remainder, :unknown(at), :number(letters[at].1))
  })

  var expected = 1
  for (_, modulus) in letters { expected *= modulus }
  expect explore_from_lowest(clues_of(ranges, formulas), no_ceiling, memory).size == expected
}

type Highest = Int where 9 <= it <= 14
data Addend { high: Highest, is_subtracted: Bool }

test "a sum is quick in any order of its letters" (
  addends: [Addend; 9],
  written: [u8; 9],
  given: [u8; 9],
  is_last_digit: Bool,
) {
  letters = List.filled_by(9, at => letter(at, 1, addends[at].high, 1))
  signed = List.filled_by(9, at => {
    "{if addends[at].is_subtracted { "-" } else { "+" }}{letters[at].name}"
  })

  parts = shuffled(signed, written)
  sum = "{parts[..5].join("")}-(7{parts[5..].join("")})+500".trim_prefix("+")
  decimals = if is_last_digit { "43(({sum})%10)" } else { "({sum}:3)" }
  totals = letters.sum(one => one.high - one.low) + 1
  expect count(shuffled(letters, given), "formula N 51 28.{decimals} W 000 03.265")
    == :exactly(if is_last_digit { 10 } else { totals })
}

// Checksums cut the work short.

// A real ceiling would take too long to reach in every run of a test.
const low_ceiling = 150

fn capped(locations: Int) -> Count {
  if locations <= low_ceiling { :exactly(locations) } else { :over(low_ceiling) }
}

// For each total, the number of ways to make it by adding one number from each list.
fn ways_to_total(choices: [List<Int>]) -> Map<Int, Int> {
  var ways = Map.of_pairs([(0, 1)])
  for numbers in choices {
    var next = Map<Int, Int>()
    for total, count in ways {
      for number in numbers { next.get_or_insert(total + number, 0) += count }
    }

    ways = next
  }

  ways
}

fn digit_sums_below(end: Size) -> List<Int> {
  List.filled_by(end, number => number / 100 + number / 10 % 10 + number % 10)
}

// For each digit sum, how many angles have it.
fn angles_by_checksum(max_degrees: Size) -> Map<Int, Int> {
  var ways = ways_to_total([max_degrees, 6, 10, 10, 10, 10].map(end => digit_sums_below(end)))
  ways.increment(9)  // This is 90 or 180 degrees exactly.
  ways
}

const latitudes = angles_by_checksum(90)
const longitudes = angles_by_checksum(180)

type Position = Int where 0 <= it < 15

// Few places share the checksums of one whose digits are nearly all as low or as high as can be.
data RarePlace { is_latitude_high: Bool, is_longitude_high: Bool, nudged: [Position; 4] }

fn RarePlace.digits(self) -> List<Int> {
  highest = [8, 9, 5, 9, 9, 9, 9, 1, 7, 9, 5, 9, 9, 9, 9]
  List.filled_by(15, at => {
    nudge = Int(@nudged.any(position => position == at))
    is_high = if at < 7 { @is_latitude_high } else { @is_longitude_high }
    if is_high { highest[at] - nudge } else { nudge }
  })
}

fn RarePlace.letters(self) -> List<Letter> {
  digits = @digits()
  List.filled_by(15, at => letter(at, 0, 9, digits[at]))
}

const all_letters = "formula N AB CD.EFG W HIJ KL.MNO"

fn places_with(north: Int, west: Int) -> Int {
  (latitudes.get(north) else 0) * (longitudes.get(west) else 0)
}

fn places_with_total(total: Int) -> Int {
  latitudes.keys().sum(north => places_with(north, total - north))
}

test "checksums of the coordinates are quick, however few places meet them" (
  place: RarePlace,
  given: [u8; 15],
  is_by_halves: Bool,
) {
  (north, west) = (place.digits()[..7].sum(), place.digits()[7..].sum())
  (hints, expected): (Text, Int) = if is_by_halves {
    ("checksum latitude = {north}\nchecksum longitude = {west}", places_with(north, west))
  } else {
    ("checksum coordinates = {north + west}", places_with_total(north + west))
  }

  expect count(shuffled(place.letters(), given), "{all_letters}\n{hints}", low_ceiling)
    == capped(expected)
}

test "a checksum of fifteen letters is quick, however few places meet it" (
  place: RarePlace,
  written: [u8; 15],
  given: [u8; 15],
) {
  sum = shuffled(place.letters(), written).map(one => one.name).join("+")
  total = place.digits().sum()
  lines = "{all_letters}\nchecksum {sum} = {total}"
  expect count(shuffled(place.letters(), given), lines, low_ceiling)
    == capped(places_with_total(total))
}

type Thousandths = Int where 0 <= it < 60_000
type Factor = Int where 1 <= it <= 3

test "a checksum of two wide answers is quick" (a: Thousandths, b: Thousandths, factor: Factor) {
  total = a + factor * b
  lines = """
    formula N 51 (A//1000:2).(A%1000:3) W 000 (B//1000:2).(B%1000:3)
    checksum A+{factor}*B = {total}
    """
  lowest_b = max((total - 59_999).ceil_div(factor), 0)
  highest_b = min(total / factor, 59_999)
  expect count([letter(0, 0, 999_999, a), letter(1, 0, 999_999, b)], lines, low_ceiling)
    == capped(highest_b - lowest_b + 1)
}

// An area cuts the work short.

type AreaSize = Int where 0 <= it <= 12
type Latitude = Int where 0 <= it <= 90 * 60_000
type Longitude = Int where 0 <= it <= 180 * 60_000

// Every digit is a letter, so this only ends if the enumeration keeps to the area.
test "a small area is quick, in any order of the letters" (
  hemispheres: Hemispheres,
  latitude: Latitude,
  longitude: Longitude,
  height: AreaSize,
  width: AreaSize,
  shuffle: [u8; 15],
) {
  letters = List.filled_by(15, at => Size(at)).sorted_by(at => shuffle[at])
  digits = List.filled_by(15, at => {
    Term { formula: :unknown(letters[at]), allowed: digit, weight: 10.pow(at) }
  })

  south = min(if hemispheres.is_south { -latitude } else { latitude }, 90 * 60_000 - height)
  west = if hemispheres.is_west { -longitude } else { longitude }
  east = if west + width > 180 * 60_000 { west + width - 360 * 60_000 } else { west + width }
  area = Rectangle {
    south_west: Location { latitude: south, longitude: west },
    north_east: Location { latitude: south + height, longitude: east },
  }

  // The area may run into another hemisphere, which the digits can't spell.
  var expected = Set<Location>()
  for north in south..=south + height {
    if north != 0 and (north < 0) != hemispheres.is_south { continue }
    for step in 0..=width {
      for shift in [-360, 0, 360] {
        along = west + step + shift * 60_000
        if along.abs() <= 180 * 60_000 and (along == 0 or (along < 0) == hemispheres.is_west) {
          expected.add(Location { latitude: north, longitude: along })
        }
      }
    }
  }

  ranges = List.filled(15, digit)
  expect explore_from_lowest(Clues { ranges, hemispheres, digits, hints: [:area(area)] })
    == expected
}

type Degrees = Int where 1 <= it <= 88
type Minutes = Int where 0 <= it <= 59
type Offset = Int where -3 <= it <= 3
type Margin = Int where 0 <= it <= 4

// One side of an area. It lies near a whole minute, so it often crosses that, or a whole degree.
data Side { degrees: Degrees, minutes: Minutes, offset: Offset, before: Margin, after: Margin }

fn Side.truth(self) -> Int { @degrees * 60_000 + @minutes * 1000 + @offset }

fn Side.angles(self) -> List<Int> {
  List.filled_by(@before + @after + 1, step => @truth() - @before + step)
}

fn fields_of(angle: Int) -> List<Int> { [angle / 60_000, angle / 1000 % 60, angle % 1000] }

test "a small area is quick, whatever the ranges of the degrees, minutes and decimals" (
  north: Side,
  east: Side,
  is_widened: [Bool; 6],
  given: [u8; 6],
  has_checksum: Bool,
) {
  answers = fields_of(north.truth()) + fields_of(east.truth())
  highest = [90, 59, 999, 180, 59, 999]
  letters = List.filled_by(6, at => {
    letter(at, 0, if is_widened[at] { 999 } else { highest[at] }, answers[at])
  })

  from = Location { latitude: north.truth() - north.before, longitude: east.truth() - east.before }
  to = Location { latitude: north.truth() + north.after, longitude: east.truth() + east.after }
  var lines = "formula N (A:2) (B:2).(C:3) E (D:3) (E:2).(F:3)\narea {from} to {to}"
  var totals = north.angles().flat_map(latitude => {
    east.angles().map(longitude => fields_of(latitude).sum() + fields_of(longitude).sum())
  })

  if has_checksum {
    lines.add("\nchecksum A+B+C+D+E+F = {answers.sum()}")
    totals.retain(total => total == answers.sum())
  }

  expect count(shuffled(letters, given), lines) == :exactly(totals.size)
}

// A count stops at the ceiling.

type Ceiling = Int where 0 <= it <= 300

// Every digit is a letter, so this only ends if the enumeration stops at the ceiling.
test "the enumeration stops just past the ceiling, in any order of the letters" (
  hemispheres: Hemispheres,
  ceiling: Ceiling,
  shuffle: [u8; 15],
) {
  letters = List.filled_by(15, at => Size(at)).sorted_by(at => shuffle[at])
  digits = List.filled_by(15, at => {
    Term { formula: :unknown(letters[at]), allowed: digit, weight: 10.pow(at) }
  })

  clues = Clues { ranges: List.filled(15, digit), hemispheres, digits, hints: [] }
  expect explore_from_lowest(clues, ceiling).size == ceiling + 1
}

test "the ceiling is on different locations, and it ends a wide letter's loop" (ceiling: Ceiling) {
  step: Formula = :binary(:divide_down, :unknown(0), :number(7))
  clues = Clues {
    ..clues_of([Range { low: 0, high: Int.max_value() }], []),
    digits: [Term { formula: step, allowed: Range { low: 0, high: 999 }, weight: 1 }],
  }

  expect explore_from_lowest(clues, ceiling).size == ceiling + 1
}

type Digit = Int where 0 <= it <= 9
type Middling = Int where 1 <= it <= 5

// Each of ten digits is a letter plus a shift. The shifts and the checksum rule out long runs of
// answers, anywhere in the ranges, so this only ends if the enumeration begins among good ones.
test "the ceiling is soon passed, wherever the good answers lie" (
  digits: [(Middling, Digit); 10],
  part: clues.Part?,
) {
  var letters = List<Text>(), slots = List<Text>()
  for at, (wanted, shift) in digits {
    name = "ABCDEFGHIJ"[at..at + 1]
    letters.push("{name} in 0..9 = {(wanted - shift).floor_mod(10)}")
    slots.push("(({name}+{shift})%10)")
  }

  minutes = [slots[..5], slots[5..]].map(half => "{half[..2].join("")}.{half[2..].join("")}")
  var text =
    "stage All: {letters.join(", ")}\nformula N 00 {minutes[0]} W 000 {minutes[1]}\nlimit 1"
  if part is some(summed) {
    total = match summed {
      :coordinates => digits.sum(((wanted, _)) => Int(wanted))
      :latitude => digits[..5].sum(((wanted, _)) => Int(wanted))
      :longitude => digits[5..].sum(((wanted, _)) => Int(wanted))
    }

    text.add("\nchecksum {summed.name} = {total}")
  }

  expect audit.full(accepted(text), 1, 8).findings[0].locations == :over(8)
}

// What can't change the report costs no time.

test "a stage that no formula uses is found to add nothing, however wide its range" with scenarios {
  with_tool(() => {
    text = "{mill}stage Phone: P in 0..9999999999 = 2079460000"
    expect run_command("- --skip 2", input: text).stdout.contains("Phone adds nothing")
  })
}

test "a formula with no letter is reported on, however wide the range" with scenarios {
  text = """
    stage Gate: P in 0..9999999999 = 5
    formula N 51 28.437 W 000 03.265
    limit 3
    """
  expected = """
    The true location, N 51 28.437 W 000 03.265, survives every clue.
    The guessing limit is 3.

    Locations that remain
      Skipped  Locations
      Gate             1  shortcut

    Stages
      Gate adds nothing: the other clues already leave one location.

    Shortcuts
      Skipped  Guesses  Opened by
      Gate           1  the formula alone

    """
  with_tool(() => {
    expect run_command("-", input: text) == CommandResult { stdout: expected }
  })
}

type Huge = Int where it >= 1_000_000_000_000

test "skipping a stage that nothing uses changes no count" (sample: Sample, high: Huge) {
  truth = model.accepted_truth(sample) else return
  text = "stage Decoy: Y in 0..{high} = 7, Z in 7..{high} = 7\n{sample.file()}"
  for finding in audit.full(accepted(text), 2).findings {
    others: List<Size> = finding.skipped.filter_map(stage => Size.of(stage - 1))
    expect finding.locations == :exactly(model.counts(sample, truth, others).with_all.locations)
  }
}

// The sample's own checksums stay, and another may be one that only the very last answer passes.
test "no stage adds anything to a formula with no letter" (
  sample: Sample,
  high: Huge,
  has_checksum: Bool,
) {
  truth = model.accepted_truth(sample) else return
  var lines = sample.file().lines().map(line => "{line}")
  lines[0] = "formula {truth.place.text()}"
  lines.push("stage Phone: P in 0..{high} = {high}")
  if has_checksum { lines.push("checksum P = {high}") }

  for finding in audit.full(accepted(lines.join("\n")), 5).findings {
    withdrawals = finding.shortcut else panic("expected a shortcut")
    expect finding.locations == :exactly(1) and withdrawals.without_any == :exactly(1)
    expect withdrawals.without_each.all(locations => locations == :exactly(1))
  }
}

test "--brief doesn't count the sets that it leaves out" with scenarios {
  text = """
    stage Phone box: A in 0..9999 = 4417
    stage Hydrant: B in 0..9999 = 1503
    stage Lamp post: C in 0..9999 = 2871
    formula N 51 28.((A*B+C)%1000:3) W 000 03.((A+B*C)%1000:3)
    checksum coordinates = 37
    limit 5
    """
  expected = """
    The true location, N 51 28.622 W 000 03.530, survives every clue.
    The guessing limit is 5.

    Locations that remain
      Skipped    Locations
      Phone box         27
      Hydrant           29
      Lamp post         25
      4 larger sets are left out.

    Stages
      Phone box is needed: skipping it leaves 27 locations.
      Hydrant is needed: skipping it leaves 29 locations.
      Lamp post is needed: skipping it leaves 25 locations.

    Shortcuts
      There are none.

    Hints
      1. checksum coordinates = 37: withdrawing it alone closes no shortcut.

    """
  with_tool(() => {
    expect run_command("- --brief", input: text) == CommandResult { stdout: expected }
  })
}
