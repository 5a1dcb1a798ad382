// Reads formulas and coordinates, as they're written in a cache listing. Throughout, `letters` has
// the puzzle's unknowns in order.
import scan { Scanner }
import ./clues { Hemispheres, Range, Term }
import ./coordinates { Axis, Location }
import ./formula { Formula, Natural, Operator }
import ./puzzle { Written }

const decimal_digits = ascii_set("0123456789")
pub const alphabet = ascii_set_where(c => c is 'a'..='z' | 'A'..='Z')

pub fn read_number(edit input: Scanner) -> Natural {
  _ = input.skip_to_token()
  start = input.offset()
  digits = input.eat_while(decimal_digits)
  if digits.is_empty() { fail input.error("expected a number") }

  digits.to_int() else fail input.error_at(start, "this number is too large")
}

pub fn read_formula(edit input: Scanner, letters: [Char]) -> Formula {
  var formula = read_product(edit input, letters)
  while eat_operator(edit input, [("+", :add), ("-", :subtract)]) is some(operator) {
    formula = :binary(operator, formula, read_product(edit input, letters))
  }

  formula
}

// "//" has to come before "/".
const product_operators: List<(Text, Operator)> = [
  ("*", :multiply),
  ("//", :divide_down),
  ("/", :divide_exactly),
  ("%", :remainder),
]

fn read_product(edit input: Scanner, letters: [Char]) -> Formula {
  var formula = read_factor(edit input, letters)
  while eat_operator(edit input, product_operators) is some(operator) {
    formula = :binary(operator, formula, read_factor(edit input, letters))
  }

  formula
}

fn eat_operator(edit input: Scanner, operators: [(Text, Operator)]) -> Operator? {
  for (symbol, operator) in operators {
    if input.eat_token(symbol) { return operator }
  }

  none
}

fn read_factor(edit input: Scanner, letters: [Char]) -> Formula {
  max_depth 1000

  if input.eat_token("-") {
    return :binary(:subtract, :number(0), read_factor(edit input, letters))
  }

  is_digit_sum = input.eat_keyword("sum", alphabet)
  if eat_opening(edit input) is some(closing) {
    inner = read_formula(edit input, letters)
    input.expect_token(closing)
    return if is_digit_sum { :digit_sum(inner) } else { inner }
  }

  if is_digit_sum { fail input.error("expected a bracket after sum") }
  if input.peek_byte() is some('0'..='9') { return :number(read_number(edit input)) }

  eat_unknown(edit input, letters) else fail input.error("expected a number, a letter or a bracket")
}

// Returns the bracket that has to close the one that was found.
fn eat_opening(edit input: Scanner) -> Text? {
  if input.eat_token("(") { ")" } else if input.eat_token("[") { "]" } else { none }
}

fn eat_unknown(edit input: Scanner, letters: [Char]) -> Formula? {
  byte = try input.peek_byte()
  if not alphabet.has(byte) { return none }

  letter = Char(byte)
  unknown = letters.find(letter) else fail input.error("no stage gives {letter}")
  _ = input.next()
  :unknown(unknown)
}

// A formula that fills `width` digits.
data Slot { text: Text, formula: Formula, width: Int }

// No part of a coordinate has more digits than this.
const max_width = 3

// Reads a digit, a letter, or a formula in brackets such as (A+1) or (A*B:3).
fn eat_slot(edit input: Scanner, letters: [Char]) -> Slot? {
  start = input.offset()
  byte = try input.peek_byte()
  var width = 1
  formula: Formula = if byte.to_digit(10) is some(digit) {
    _ = input.next()
    :number(digit)
  } else if byte is '(' | '[' {
    closing = try eat_opening(edit input)
    inner = read_formula(edit input, letters)
    if input.eat_token(":") { width = read_number(edit input) }
    if not (1 <= width <= max_width) { fail input.error_at(start, "a width is 1, 2 or 3 digits") }
    input.expect_token(closing)
    inner
  } else {
    try eat_unknown(edit input, letters)
  }

  Slot { text: input.text_since(start), formula, width }
}

// Reads the degrees, the minutes or their decimals. `weight` is that of the last digit.
fn read_field(
  edit input: Scanner,
  letters: [Char],
  name: Str,
  widths: Range,
  weight: Int,
) -> List<Written<Term>> {
  start = input.offset()
  var slots = List<Slot>()
  while eat_slot(edit input, letters) is some(slot) { slots.push(slot) }

  var digits_left = slots.sum(slot => slot.width)
  if not widths.has(digits_left) {
    wanted = if widths.low == widths.high {
      "{widths.high}"
    } else {
      "{widths.low} to {widths.high}"
    }

    fail input.error_at(start, "expected {wanted} digits of {name}, but found {digits_left}")
  }

  var terms = List<Written<Term>>()
  for slot in slots {
    digits_left -= slot.width
    allowed = Range { low: 0, high: 10.pow(slot.width) - 1 }
    term = Term { formula: slot.formula, allowed, weight: weight * 10.pow(digits_left) }
    terms.push(Written { text: slot.text, value: term })
  }

  terms
}

// Reads one coordinate, such as N 51° 2A.B(C+1)D, and also says whether it's south or west.
fn read_axis(edit input: Scanner, letters: [Char], axis: Axis) -> (Bool, List<Written<Term>>) {
  is_negative = input.eat_token(axis.negative)
  if not is_negative and not input.eat_token(axis.positive) {
    fail input.error("expected {axis.positive} or {axis.negative}")
  }

  _ = input.skip_to_token()
  weight = axis.weight()
  degree_widths = Range { low: 1, high: axis.degree_digits }
  degrees = read_field(edit input, letters, "degrees", degree_widths, weight * 100_000)
  _ = input.eat_token("°")
  _ = input.skip_to_token()
  minutes = read_field(edit input, letters, "minutes", Range.only(2), weight * 1000)
  if not input.eat(".") { fail input.error("expected a decimal point") }
  decimals = read_field(edit input, letters, "decimals", Range.only(3), weight)
  _ = input.eat("'")

  (is_negative, degrees + minutes + decimals)
}

// Reads a latitude and a longitude whose digits may be formulas.
pub fn read_coordinates(
  edit input: Scanner,
  letters: [Char],
) -> (Hemispheres, List<Written<Term>>) {
  (is_south, latitude) = read_axis(edit input, letters, :latitude)
  _ = input.eat_token(",")
  (is_west, longitude) = read_axis(edit input, letters, :longitude)
  (Hemispheres { is_south, is_west }, latitude + longitude)
}

// Reads a latitude and a longitude in plain digits.
pub fn read_location(edit input: Scanner, letters: [Char]) -> Location {
  _ = input.skip_to_token()
  start = input.offset()
  (hemispheres, terms) = read_coordinates(edit input, letters)
  var digits = 0
  for Written { text, value: term } in terms {
    digit = text.to_int() else fail input.error_at(start, "expected plain digits, but found {text}")
    digits += digit * term.weight
  }

  hemispheres.locate(digits) else fail input.error_at(start, "too many degrees or minutes")
}
