// Compares the audit with a slow model on generated puzzles. The model tries every combination of
// answers and builds the coordinates as text, as a solver would, and calls none of the real code.
import ./audit
import ./puzzle
import ./puzzle_file

type Small = Int where 0 <= it <= 5
type Letter = Int where 0 <= it <= 3

// A and B come from the first stage, C from the second and D from the third.
const letters: List<Text> = ["A", "B", "C", "D"]
const stage_of: List<Int> = [0, 0, 1, 2]

// The range runs from the answer less `below` to the answer plus `above`.
data Span { answer: Small, below: Small, above: Small }

fn Span.low(self) -> Int { max(@answer - @below, 0) }
fn Span.high(self) -> Int { @answer + @above }

type Shape = alone | sum | difference | last_digit | digit_sum | quotient | half
data Digit { shape: Shape, x: Letter, y: Letter }

fn Digit.text(self) -> Text {
  (x, y) = (letters[@x], letters[@y])
  match @shape {
    :alone => x
    :sum => "({x}+{y})"
    :difference => "({x}-{y}+3)"
    :last_digit => "({x}*{y}%10)"
    :digit_sum => "(sum({x}*7+{y}))"
    :quotient => "({x}*({y}+1)/({x}+{y}-3+{y}*{y}))"
    :half => "({x}//2)"
  }
}

fn add_digits(text: Str) -> Int { text.bytes.sum(byte => Int(byte.to_digit(10) else 0)) }

fn Digit.value(self, guess: [Int]) -> Int? {
  (x, y) = (guess[@x], guess[@y])
  value = match @shape {
    :alone => x
    :sum => x + y
    :difference => x - y + 3
    :last_digit => x * y % 10
    :digit_sum => add_digits("{x * 7 + y}")
    :quotient => {
      divisor = x + y - 3 + y * y
      if divisor == 0 or x * (y + 1) % divisor != 0 { return none }
      x * (y + 1) / divisor
    }
    :half => x / 2
  }

  if 0 <= value <= 9 { value } else { none }
}

data Setup { spans: [Span; 4], digits: [Digit; 4], margin: Small, limit: Small }

// Returns the latitude's and the longitude's minutes.
fn Setup.spell(self, guess: [Int]) -> (Text, Text)? {
  var digits = List<Int>()
  for digit in @digits { digits.push(try digit.value(guess)) }
  if digits[2] >= 6 { return none }

  ("28.4{digits[0]}{digits[1]}", "{digits[2]}3.26{digits[3]}")
}

// The hints are a checksum of the coordinates, one of the answers, and an area that limits the
// latitude's tens of thousandths.
fn Setup.count(self, skipped: [Size], withdrawn: [Size]) -> Int {
  answers = @spans.map(span => Int(span.answer))
  (true_north, true_west) = @spell(answers) else panic("there's no true location")
  var guesses: List<List<Int>> = [[]]
  for at, span in @spans {
    values = if skipped.has(stage_of[at]) {
      List.filled_by(span.high() - span.low() + 1, step => span.low() + step)
    } else {
      List.filled(1, answers[at])
    }

    guesses = guesses.flat_map(guess => values.map(value => guess + [value]))
  }

  var seen = Set<Text>()
  for guess in guesses {
    (north, west) = @spell(guess) else continue
    passes = [
      add_digits(north + west) == add_digits(true_north + true_west),
      guess[0] + guess[3] == answers[0] + answers[3],
      (Int(north[4]) - Int(true_north[4])).abs() <= @margin,
    ]
    if [0, 1, 2].all(hint => passes[hint] or withdrawn.any(other => other == hint)) {
      seen.add("{north} {west}")
    }
  }

  seen.size
}

fn Setup.file(self, checksum: Int, middle: Int) -> Text {
  unknowns = List.filled_by(4, at => {
    span = @spans[at]
    "{letters[at]} in {span.low()}..{span.high()} = {span.answer}"
  })

  digits = @digits.map(digit => digit.text())
  """
    stage One: {unknowns[0]}, {unknowns[1]}
    stage Two: {unknowns[2]}
    stage Three: {unknowns[3]}
    formula N 51 28.4{digits[0]}{digits[1]} W 002 {digits[2]}3.26{digits[3]}
    checksum coordinates = {checksum}
    checksum A + D = {@spans[0].answer + @spans[3].answer}
    area N 51 28.4{max(middle - @margin, 0)}0 W 9 00.000 to N 51 28.4{min(middle + @margin, 9)}9 E 9 00.000
    limit {@limit + 1}
    """
}

test "every count matches trying all the answers" (setup: Setup) {
  (north, west) = setup.spell(setup.spans.map(span => Int(span.answer))) else {
    expect puzzle.accept(puzzle_file.read(setup.file(0, 0))) fails puzzle.Rejection(
      :no_value(_) | :not_digits(_, _) | :not_on_earth
    )
    return
  }

  file = setup.file(add_digits("51 {north} 002 {west}"), Int(north[4] - '0'))
  findings = audit.findings(puzzle.accept(puzzle_file.read(file)), 3)
  expect findings.size == 7
  for finding in findings {
    expected = setup.count(finding.skipped, [])
    expect finding.locations == expected
    expect (finding.shortcut is not none) == (expected <= setup.limit + 1)

    withdrawals = finding.shortcut else continue
    for hint in 0..3 {
      expect withdrawals.without_each[hint] == setup.count(finding.skipped, [hint])
    }

    expect withdrawals.without_any == setup.count(finding.skipped, [0, 1, 2])
  }
}
