// Generated puzzles: how each is written as a file, and where each choice of answers leads. This
// works on digits as text, as a solver would, and calls none of the real code.

type Small = Int where 0 <= it <= 5
type Letter = Int where 0 <= it <= 3

const letters: List<Text> = ["A", "B", "C", "D"]

// The range runs from the answer less `below` to the answer plus `above`.
pub data Span { answer: Small, below: Small, above: Small, starts_stage: Bool }

pub fn Span.low(self) -> Int { max(@answer - @below, 0) }
pub fn Span.high(self) -> Int { @answer + @above }

type Shape = alone | sum | difference | last_digit | digit_sum | quotient | half | wrapped | large
data Expression { shape: Shape, x: Letter, y: Letter }

fn Expression.text(self) -> Text {
  (x, y) = (letters[@x], letters[@y])
  match @shape {
    :alone => x
    :sum => "{x}+{y}"
    :difference => "{x}-{y}+3"
    :last_digit => "{x}*{y}%10"
    :digit_sum => "sum({x}*7+{y})"
    :quotient => "{x}*({y}+1)/({x}+{y}-3+{y}*{y})"
    :half => "({x}-3)//2+2"
    :wrapped => "[-{x}-{y}]%10"
    :large => "{x}*37+{y}"
  }
}

fn add_digits(text: Str) -> Int { text.bytes.sum(byte => Int(byte.to_digit(10) else 0)) }

fn Expression.value(self, answers: [Int]) -> Int? {
  (x, y) = (answers[@x], answers[@y])
  match @shape {
    :alone => x
    :sum => x + y
    :difference => x - y + 3
    :last_digit => x * y % 10
    :digit_sum => add_digits("{x * 7 + y}")
    :quotient => {
      divisor = x + y - 3 + y * y
      if divisor == 0 or x * (y + 1) % divisor != 0 { return none }
      x * (y + 1) / divisor
    }
    :half => (x + 1) / 2
    :wrapped => (100 - x - y) % 10
    :large => x * 37 + y
  }
}

// The formulas replace some of the digits of these, which include the earth's edges.
const latitudes: List<Text> = ["51 28.437", "00 00.000", "07 05.020", "89 59.995", "90 00.000"]

const longitudes: List<Text> = [
  "002 03.265", "000 00.000", "120 40.008", "179 59.995", "180 00.000",
]

type Base = Int where 0 <= it <= 4

// A formula for up to `width` digits from `start` on, as far as there's room. The latitude's and
// the longitude's digits are counted together.
data Slot { start: Position, width: Width, expression: Expression }
type Position = Int where 0 <= it < 15
type Width = Int where 1 <= it <= 3

// How far an area reaches from the true location, in thousandths of a minute.
table Margin | size: Int {
  nothing    | 0
  tiny       | 2
  small      | 5
  medium     | 300
  large      | 70_000
  quarter    | 5_400_000
  huge       | 10_000_000
}

data Area { south: Margin, north: Margin, west: Margin, east: Margin, renames_180: Bool }
type Hint = coordinates | latitude | longitude | answers(Expression) | area(Area)

pub data Sample {
  spans: [Span; 4],
  is_south: Bool,
  is_west: Bool,
  latitude: Base,
  longitude: Base,
  slots: [Slot; 5],
  hint_choices: HintChoices,
  names_cache: Bool,
  limit: Limit,
}

type HintChoices = List<Hint> where it.size <= 4
type Limit = Int where 1 <= it <= 12

pub fn Sample.true_answers(self) -> List<Int> { @spans[..].map(span => Int(span.answer)) }

pub fn Sample.stage_of(self, letter: Int) -> Int {
  @spans[1..letter + 1].count(span => span.starts_stage)
}

pub fn Sample.stages(self) -> List<Text> {
  List.filled_by(@stage_of(3) + 1, at => ["Mill", "Old Windmill", "X", "Gate 4"][at])
}

// A puzzle has at most one area.
pub fn Sample.hints(self) -> List<Hint> {
  var hints = List<Hint>()
  for hint in @hint_choices {
    if hint is not :area(_) or not hints.any(other => other is :area(_)) { hints.push(hint) }
  }

  hints
}

// One part of the formula line. A computed part has an `offset` added to it.
type Piece = literal(Text) | computed(Expression, offset: Int, width: Int)

// The offsets make the true answers give the base's digits, or few puzzles would be accepted. A
// letter that fills one digit is left bare.
pub fn Sample.pieces(self) -> List<Piece> {
  base = "{if @is_south { "S" } else { "N" }} {latitudes[@latitude]} "
    + "{if @is_west { "W" } else { "E" }} {longitudes[@longitude]}"
  var pieces = List<Piece>(), at = 0
  while at < base.size {
    position = base.bytes[..at].count(byte => byte.is_digit())
    room = base.bytes[at..].find_where(byte => not byte.is_digit()) else (base.size - at)
    if room > 0 and @slots.first_where(slot => slot.start == position) is some(slot) {
      width = min(slot.width, room)
      wanted = number(base[at..at + width])
      is_bare = slot.expression.shape == :alone and width == 1
      offset = if is_bare { 0 } else { wanted - (slot.expression.value(@true_answers()) else 0) }
      pieces.push(:computed(slot.expression, offset, width))
      at += width
    } else {
      pieces.push(:literal(base[at..at + 1]))
      at += 1
    }
  }

  pieces
}

fn Piece.text(self) -> Text {
  match self {
    :literal(text) => text
    :computed(expression, 0, 1) if expression.shape == :alone => expression.text()
    :computed(expression, offset, 1) => "({expression.text()}+{offset})"
    :computed(expression, offset, width) => "({expression.text()}+{offset}:{width})"
  }
}

fn number(digits: Str) -> Int { digits.to_int() else panic("expected digits") }

// The angles are in thousandths of a minute, to the north and to the east.
pub data Place { north: Int, east: Int }

const degree = 60_000

// Reads a coordinate such as "W 002 03.265".
fn read_angle(text: Str, max_degrees: Int) -> Int? {
  [letter, degrees, minutes] = text.words().list() else panic("expected a coordinate")
  thousandths = number(minutes.replace(".", ""))
  size = number(degrees) * degree + thousandths
  if thousandths >= degree or size > max_degrees * degree { return none }

  if letter is "S" | "W" { -size } else { size }
}

fn show_angle(angle: Int, width: Int) -> Text {
  minutes = (angle.abs() % degree).zero_pad(5)
  "{(angle.abs() / degree).zero_pad(width)} {minutes[..2]}.{minutes[2..]}"
}

pub fn Place.text(self) -> Text {
  "{if @north < 0 { "S" } else { "N" }} {show_angle(@north, 2)} "
    + "{if @east < 0 { "W" } else { "E" }} {show_angle(@east, 3)}"
}

// Returns where the formula line leads, before any hint is considered.
pub fn follow(pieces: [Piece], answers: [Int]) -> Place? {
  var text = ""
  for piece in pieces {
    match piece {
      :literal(literal) => text.add(literal)
      :computed(expression, offset, width) => {
        value = (try expression.value(answers)) + offset
        if value < 0 or "{value}".size > width { return none }
        text.add(value.zero_pad(width))
      }
    }
  }

  Place { north: try read_angle(text[..11], 90), east: try read_angle(text[12..], 180) }
}

// An answer for each letter, and the place that they lead to.
pub data Attempt { answers: List<Int>, place: Place }

// The number that a checksum gives. An area has none.
fn Hint.total(self, attempt: Attempt) -> Int? {
  match self {
    :coordinates => add_digits(attempt.place.text())
    :latitude => add_digits(show_angle(attempt.place.north, 2))
    :longitude => add_digits(show_angle(attempt.place.east, 3))
    :answers(expression) => expression.value(attempt.answers)
    :area(_) => none
  }
}

// Each hint is made to fit the truth, though a checksum of the true answers may have no value.
pub fn Hint.passes(self, attempt: Attempt, truth: Attempt) -> Bool {
  :area(area) = self else return @total(attempt) is some(total) and @total(truth) == total
  northward = attempt.place.north - truth.place.north
  eastward = attempt.place.east - truth.place.east
  -area.south.size <= northward <= area.north.size
    and [-360, 0, 360].any(shift => -area.west.size <= eastward + shift * degree <= area.east.size)
}

fn Area.corner(self, north: Int, east: Int) -> Text {
  wrapped = if east.abs() > 180 * degree { east - east.sign() * 360 * degree } else { east }
  is_renamed = @renames_180 and wrapped.abs() == 180 * degree
  Place {
    north: north.clamp(-90 * degree, 90 * degree),
    east: if is_renamed { -wrapped } else { wrapped },
  }.text()
}

pub fn Hint.line(self, truth: Attempt) -> Text {
  total = @total(truth) else 0
  Place { north, east } = truth.place
  match self {
    :coordinates => "checksum coordinates = {total}"
    :latitude => "checksum latitude = {total}"
    :longitude => "checksum longitude = {total}"
    :answers(expression) => if total < 0 {
      "checksum 0 - ({expression.text()}) = {-total}"
    } else {
      "checksum {expression.text()} = {total}"
    }
    :area(area) => "area {area.corner(north - area.south.size, east - area.west.size)}"
      + " to {area.corner(north + area.north.size, east + area.east.size)}"
  }
}

// Returns none if the true answers lead nowhere.
pub fn Sample.truth(self) -> Attempt? {
  Attempt { answers: @true_answers(), place: try follow(@pieces(), @true_answers()) }
}

// The file only has its hints if the true answers lead somewhere.
pub fn Sample.has_too_wide_area(self) -> Bool {
  @truth() is not none
    and @hints().any(hint => hint is :area(area) and area.west.size + area.east.size > 180 * degree)
}

pub fn Sample.file(self, patch: Int? = none) -> Text {
  var text = "formula {@pieces().map(piece => piece.text()).join("")}"
  for at, span in @spans {
    text.add(if at == 0 or span.starts_stage { "\nstage {@stages()[@stage_of(at)]}:" } else { "," })
    text.add(" {letters[at]} in {span.low()}..{span.high()} = {span.answer}")
  }

  if @truth() is some(truth) {
    for hint in @hints() { text.add("\n{hint.line(truth)}") }
    if @names_cache { text.add("\ncache {truth.place.text()}") }
  }

  if patch is some(metres) { text.add("\npatch {metres}") }

  "{text}\nlimit {@limit}\n"
}
