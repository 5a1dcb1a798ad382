import ./puzzle_file

// Returns the report from its Shortcuts section on. With no hints, a skipped stage leaves ten
// locations, and two leave a hundred.
fn ending(limit: Int, hint_lines: Str) -> Text {
  text = """
    stage One: A in 0..9 = 1
    stage Two: B in 0..9 = 2
    formula N 50 00.00A E 008 00.00B
    limit {limit}
    {hint_lines}
    """
  accepted = puzzle.accept(puzzle_file.read(text))
  (_, rest) = write(accepted, audit.findings(accepted, 2)).cut_text("\nShortcuts\n")
  rest else panic("there's no Shortcuts section")
}

const checksum = "checksum A + B = 3\n"
const area = "area N 50 00.000 E 008 00.000 to N 50 00.002 E 008 00.002\n"

test "a puzzle's only hint is blamed" {
  expect ending(3, checksum) == """
      Skipped  Guesses  Without hint 1  Opened by
      One            1              10  hint 1
      Two            1              10  hint 1

    Hints
      1. checksum A + B = 3: gives away too much. Withdrawing it closes 2 shortcuts.

    """
}

test "a puzzle's only hint is cleared when there's no shortcut" {
  expect ending(2, area) == """
      There are none.

    Hints
      1. area: withdrawing it alone closes no shortcut.

    """
}

test "two hints share the blame for one shortcut, and overlap in two others" {
  expect ending(3, checksum + area) == """
      Skipped    Guesses  Without hint 1  Without hint 2  Without any  Opened by
      One              1               3               1           10  overlapping hints
      Two              1               3               1           10  overlapping hints
      One + Two        2               9               4          100  hint 1 with hint 2

    Hints
      1. checksum A + B = 3: gives away too much. Withdrawing it closes 1 shortcut.
      2. area: gives away too much. Withdrawing it closes 1 shortcut.
      The hints overlap: to close 2 shortcuts, withdraw more than one.

    """
}
