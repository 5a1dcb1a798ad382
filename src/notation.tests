const sample_letters: List<Char> = ['A', 'E', 's']
const sample_answers: List<Int> = [4, 1987, 2]

fn value_of(text: Str) -> Int? {
  var input = scan.new(text)
  formula = read_formula(edit input, sample_letters)
  input.expect_end()
  formula.evaluate(sample_answers)
}

test "formulas follow the usual order of operations" {
  expect value_of("1 + A * 2") == 9
  expect value_of("[1 + A] * (3 - 1)") == 10
  expect value_of("10 - A - s") == 4
  expect value_of("24 / A / s") == 3
  expect value_of("E // 10 % 10") == 8
  expect value_of("E / 10") is none
  expect value_of("-A + 9") == 5
  expect value_of("sum(sum(E)) - s") == 5
}

test "a malformed formula is refused" {
  expect value_of(
    each("", "A +", "(A", "(A]", "2A", "AE", "sum A", "B", "99999999999999999999")
  ) fails scan.ParseError { .. }
}

expect value_of("(".repeat(990) + "A" + ")".repeat(990)) == 4
expect value_of("(".repeat(5000)) fails TooDeep {}

// Returns where the sample answers lead, or else the message that refuses the text.
fn place_of(text: Str) -> Text {
  var input = scan.new(text)
  (hemispheres, terms) = read_coordinates(edit input, sample_letters) catch scan.ParseError(e) {
    return e.message
  }

  var digits = 0
  for Written { value: term, .. } in terms {
    digits += (term.formula.evaluate(sample_answers) else panic("no value")) * term.weight
  }

  "{hemispheres.locate(digits) else panic("no location")}"
}

test "each digit of the coordinates may be a formula" {
  expect place_of("N 51 2A.s(A + 1)7 W 000 0s.[E%10]00") == "N 51 24.257 W 000 02.700"
  expect place_of("SA°(A*s:2).(E-1000:3)', E(A*30:3)° 01.(A:2)1'") == "S 04 08.987 E 120 01.041"
}

test "coordinates need the right number of digits" {
  expect place_of("N 151 00.000 E 0 00.000") == "expected 1 to 2 digits of degrees, but found 3"
  expect place_of("N 51 A.000 E 0 00.000") == "expected 2 digits of minutes, but found 1"
  expect place_of("N 51 00.0(A:3) E 0 00.000") == "expected 3 digits of decimals, but found 4"
  expect place_of("N 51 00.(A:0)000 E 0 00.000") == "a width is 1, 2 or 3 digits"
  expect place_of("N 51 00,000 E 0 00.000") == "expected a decimal point"
  expect place_of("N 51 00.000 N 0 00.000") == "expected E or W"
}

fn location_of(text: Str) -> Location {
  var input = scan.new(text)
  read_location(edit input, sample_letters)
}

test "a location reads back as it's shown" (place: Location) {
  if place.latitude.abs() <= 90 * 60_000 {
    expect location_of("{place}") == place
  } else {
    expect location_of("{place}") fails scan.ParseError { .. }
  }
}

test "a location has only plain digits, and is on the earth" {
  expect location_of(
    each("N 51 2A.000 E 0 00.000", "N 51 60.000 E 0 00.000")
  ) fails scan.ParseError { .. }
}
