// Reads a puzzle file, which README.md describes. Each line begins with a keyword.
import scan { Scanner }
import ./clues { Hemispheres, Hint, Part, Range, Term }
import ./coordinates { Location, Rectangle }
import ./ground { Side }
import ./notation { alphabet, read_number }
import ./puzzle { Draft, GuessLimit, Unknown, Written }

pub type Mistake = at(line: Int, column: Int, message: Text) | missing(Keyword)

pub Mistake is Shown {
  fn text(self) -> Text {
    match self {
      :at(line, column, message) => "line {line}, column {column}: {message}"
      :missing(keyword) => "there's no {keyword.name} line"
    }
  }
}

pub type Keyword = stage | formula | checksum | area | cache | limit | patch

// What the lines have said so far.
data Reading {
  stages: List<Text> = [],
  unknowns: List<Unknown> = [],
  formula: (Hemispheres, List<Written<Term>>)? = none,
  hints: List<Written<Hint>> = [],
  cache: Location? = none,
  limit: GuessLimit? = none,
  patch_side: Side? = none,
}

// An editor may show any of these as the end of a line, so a comment mustn't run past one. CR LF
// has to come before CR.
const line_ends: List<Text> = ["\r\n", "\r", "\u{b}", "\u{c}", "\u{85}", "\u{2028}", "\u{2029}"]

fn with_line_feeds(text: Str) -> Text {
  var plain: Text = text
  for line_end in line_ends { plain = plain.replace(line_end, "\n") }
  plain
}

pub fn read(text: Str) -> Draft {
  plain = with_line_feeds(text.trim_prefix("\u{feff}"))
  lines = plain.lines()
  var reading = Reading {}

  // The stages are read first, so that a formula can come above the letters that it uses.
  for is_stage_pass in [true, false] {
    for at, line in lines {
      reading.add_line(line, is_stage_pass) catch e {
        fail match e {
          scan.ParseError(error) => Mistake.at(at + 1, error.column, error.message)
          TooDeep(_) => Mistake.at(at + 1, 1, "this formula is nested too deeply")
        }
      }
    }

    if reading.unknowns.is_empty() { fail Mistake.missing(:stage) }
  }

  (hemispheres, digits) = reading.formula else fail Mistake.missing(:formula)
  limit = reading.limit else fail Mistake.missing(:limit)
  Reading { stages, unknowns, hints, cache, patch_side, .. } = reading
  Draft { stages, unknowns, hemispheres, digits, hints, cache, limit, patch_side }
}

fn Reading.add_line(edit self, line: Str, is_stage_pass: Bool) {
  var input = scan.new(line, scan.Comments { line: "#" })
  if input.skip_to_token() is none { return }

  start = input.offset()
  keyword = Keyword.from_name(input.eat_word(alphabet)) else fail input.error_at(
    start,
    "expected stage, formula, checksum, area, cache, limit or patch",
  )
  if (keyword == :stage) != is_stage_pass { return }
  if @forbids_another(keyword) {
    fail input.error_at(start, "there can only be one {keyword.name} line")
  }

  letters = @unknowns.map(unknown => unknown.letter)
  match keyword {
    :stage => @add_stage(edit input)
    :formula => @formula = notation.read_coordinates(edit input, letters)
    :checksum => {
      value = read_checksum(edit input, letters)
      @hints.push(Written { text: input.text_since(start).words().list().join(" "), value })
    }
    :area => @hints.push(Written { text: "area", value: :area(read_area(edit input, letters)) })
    :cache => @cache = notation.read_location(edit input, letters)
    :limit => @limit = GuessLimit.of(read_number(edit input))
      else fail input.error_at(start, "the limit has to be at least 1")
    :patch => @patch_side = Side.of(read_number(edit input))
      else fail input.error_at(start, "a patch has to be from 1 to 100 metres")
  }

  input.expect_end()
}

fn Reading.forbids_another(self, keyword: Keyword) -> Bool {
  match keyword {
    :stage | :checksum => false
    :formula => @formula is not none
    :area => @hints.any(hint => hint.value is :area(_))
    :cache => @cache is not none
    :limit => @limit is not none
    :patch => @patch_side is not none
  }
}

// Reads the rest of a line such as `stage Old Mill: A in 0..9 = 4, B in 1..26 = 12`.
fn Reading.add_stage(edit self, edit input: Scanner) {
  start = input.offset()
  name = input.eat_until(':').words().list().join(" ")
  if name.is_empty() or not input.eat(":") {
    fail input.error_at(start, "expected the stage's name and a colon")
  }

  if name.char_list().any(c => c.is_unsafe_to_print()) {
    fail input.error_at(start, "this name has a control character")
  }

  if @stages.has(name) {
    fail input.error_at(start, "there's already a stage called {name}")
  }

  loop {
    @add_unknown(edit input, @stages.size)
    if not input.eat_token(",") { break }
  }

  @stages.push(name)
}

fn Reading.add_unknown(edit self, edit input: Scanner, stage: Size) {
  _ = input.skip_to_token()
  start = input.offset()
  [letter] = input.eat_word(alphabet).char_list()
    else fail input.error_at(start, "expected one letter, as in A in 0..9 = 4")
  if @unknowns.any(unknown => unknown.letter == letter) {
    fail input.error_at(start, "{letter} has already been given")
  }

  input.expect_token("in")
  low = read_number(edit input)
  input.expect_token("..")
  high = read_number(edit input)
  if low > high {
    fail input.error_at(start, "the range of {letter} runs backward")
  }

  input.expect_token("=")
  answer = read_number(edit input)
  @unknowns.push(Unknown { letter, stage, range: Range { low, high }, answer })
}

fn read_checksum(edit input: Scanner, letters: [Char]) -> Hint {
  for part in Part.all {
    if input.eat_keyword(part.name, alphabet) {
      return :place_checksum(part, read_total(edit input))
    }
  }

  formula = notation.read_formula(edit input, letters)
  :answer_checksum(formula, read_total(edit input))
}

fn read_total(edit input: Scanner) -> Int {
  input.expect_token("=")
  read_number(edit input)
}

fn read_area(edit input: Scanner, letters: [Char]) -> Rectangle {
  _ = input.skip_to_token()
  start = input.offset()
  south_west = notation.read_location(edit input, letters)
  input.expect_token("to")
  north_east = notation.read_location(edit input, letters)
  if not coordinates.is_within_half_circle(south_west, north_east) {
    fail input.error_at(
      start,
      "this area spans over 180 degrees of longitude: the south-west corner goes first",
    )
  }

  Rectangle { south_west, north_east }
}
