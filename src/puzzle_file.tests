import ./puzzles { accepted }

const sample = """
  # A formula may come before the stages.
  formula N 51 28.4AB W 000 00.2(C-10)5

  stage Old  Mill #1: A in 0..9 = 3, B in 0..9 = 7
  stage Café: C in 1..26 = 16  # A comment can follow.
  checksum  coordinates = 43  # This isn't part of the hint's name.
  checksum A + sum(C) = 10
  area N 51 28.000 W 000 01.000 to N 51 29.000 E 000 01.000
  cache N 51 28.437 W 000 00.265
  limit 5
  """

test "every kind of line is read" {
  draft = read(each(sample, "\u{feff}" + sample.replace("\n", "\r\n")))
  expect draft.stages == ["Old Mill #1", "Café"]
  expect draft.unknowns.map(unknown => unknown.stage) == [0, 0, 1]
  expect draft.unknowns[2]
    == Unknown { letter: 'C', stage: 1, range: Range { low: 1, high: 26 }, answer: 16 }
  expect draft.hints.map(hint => hint.text)
    == ["checksum coordinates = 43", "checksum A + sum(C) = 10", "area"]
  expect draft.limit == 5
  expect "{puzzle.accept(draft).true_location}" == "N 51 28.437 W 000 00.265"
}

test "a comment that ends in a lone carriage return doesn't hide the next line" {
  expect read("{sample}\n# Pasted from the listing:\rchecksum A = 3").hints.size == 4
}

test "a small letter and its capital are different unknowns" {
  text = "stage X: a in 0..9 = 1, A in 0..9 = 2\nformula N 51 28.4Aa W 000 00.000\nlimit 5"
  expect "{accepted(text).true_location}" == "N 51 28.421 E 000 00.000"
}

// These are all the ways that Unicode has to end a line.
table LineEnd  | text: Str {
  lf           | "\n"
  cr_lf        | "\r\n"
  cr           | "\r"
  vertical_tab | "\u{b}"
  form_feed    | "\u{c}"
  next_line    | "\u{85}"
  line         | "\u{2028}"
  paragraph    | "\u{2029}"
}

test "comments and line ends change neither the puzzle nor its line numbers" (ends: [LineEnd; 10]) {
  var text = ""
  for at, line in sample.lines() { text.add("{line} # A remark.{ends[at].text}") }

  expect read(text) == read(sample)
  expect read("{text}limit 6") fails :at(11, 1, _)
}

fn complaint(text: Str) -> Text {
  _ = read(text) catch e { return "{e}" }
  "none"
}

test "a mistake is reported where it is" {
  (line, expected) = each(
    ("stag X: D in 0..9 = 1", "1: expected stage, formula, checksum, area, cache, limit or patch"),
    ("stage D in 0..9 = 1", "6: expected the stage's name and a colon"),
    ("stage Café: D in 0..9 = 1", "6: there's already a stage called Café"),
    ("stage \u{1b}[2J: D in 0..9 = 1", "6: this name has a control character"),
    ("stage X: A in 0..9 = 1", "10: A has already been given"),
    ("stage X: DD in 0..9 = 1", "10: expected one letter, as in A in 0..9 = 4"),
    ("stage X: D in 9..0 = 1", "10: the range of D runs backward"),
    ("checksum A + Z = 3", "14: no stage gives Z"),
    ("checksum " + "(".repeat(2000), "1: this formula is nested too deeply"),
    ("limit 6", "1: there can only be one limit line"),
  )
  expect complaint("{sample}\n{line}") == "line 11, column {expected}"
}

test "a patch line is optional, and isn't a hint" {
  side = each(1, 20, 100)
  expect read(sample).patch_side is none
  expect read("patch {side}  # metres\n{sample}") == Draft { ..read(sample), patch_side: side }
}

test "a patch is one whole number from 1 to 100, and is only given once" {
  wrong = each("0", "101", "-5", "2.5", "20 m", "20 20", "A", "", "99999999999999999999")
  expect read("{sample}\npatch {wrong}") fails :at(11, _, _)
  expect complaint("patch 20\n{sample}\npatch 20")
    == "line 12, column 1: there can only be one patch line"
}

// The west side is on a multiple of 90°, or just beside one, and so is the width.
test "an area is refused exactly when it's over 180 degrees wide" {
  quarter = 90 * 60_000
  west = each(-2..=2) * quarter + each(-1..=1)
  width = each(0..=3) * quarter + each(-1..=1)
  east = west + width - each(0, 4) * quarter
  if width < 0 or west.abs() > 2 * quarter or east.abs() > 2 * quarter { return }

  corners = [west, east].map(longitude => "{Location { latitude: 0, longitude }}")
  text = sample.replace(sample.lines()[7], "area {corners.join(" to ")}")
  if width > 2 * quarter {
    expect read(text) fails :at(8, 6, _)
  } else {
    expect read(text).hints.size == 3
  }
}

test "an area from W 180 to E 180 is refused" {
  text = sample.replace("W 000 01.000", "W 180 00.000").replace("E 000 01.000", "E 180 00.000")
  expect read(text) fails :at(8, 6, _)
}

test "a line that can only be given once isn't silently replaced" {
  line = sample.lines()[each(1, 7, 8, 9)]
  expect complaint("{sample}\n{line}").contains("there can only be one")
}

test "the stages, the formula and a limit are required" {
  expect complaint("") == "there's no stage line"
  expect complaint(sample.replace("formula N", "# N")) == "there's no formula line"
  expect complaint(sample.replace("limit 5", "")) == "there's no limit line"
  expect complaint(sample.replace("limit 5", "limit 0")).ends_with("has to be at least 1")
  expect read(sample.replace("limit 5", "limit 5 6")) fails :at(10, 9, _)
}

test "a damaged file is read or refused, without a panic" (position: u16, new_byte: u8?) {
  var damaged = copy sample.bytes
  at = Int(position) % damaged.size
  if new_byte is some(byte) { damaged[at] = byte } else { _ = damaged.remove(at) }
  _ = accepted(damaged.utf8_lossy()) catch _ { return }
}
