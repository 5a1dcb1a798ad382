import ./puzzles { StrayMoves, accepted, area, checksum, two_digits }

// Returns the report from its Shortcuts section on.
fn ending(puzzle: Puzzle, min_ceiling: Int = counting.usual_ceiling) -> Text {
  (_, rest) = write(puzzle, audit.full(puzzle, 2, min_ceiling)).cut_text("\nShortcuts\n")
  rest else panic("there's no Shortcuts section")
}

test "a puzzle's only hint is blamed" {
  expect ending(two_digits(3, checksum)) == """
      Skipped  Guesses  Without hint 1  Opened by
      One            1              10  hint 1
      Two            1              10  hint 1

    Hints
      1. checksum A + B = 3: gives away too much. Withdrawing it closes 2 shortcuts.

    """
}

test "a puzzle's only hint is cleared when there's no shortcut" {
  expect ending(two_digits(2, area)) == """
      There are none.

    Hints
      1. area: withdrawing it alone closes no shortcut.

    """
}

test "two hints share the blame for one shortcut, and overlap in two others" {
  expect ending(two_digits(3, checksum + area)) == """
      Skipped    Guesses  Without hint 1  Without hint 2  Without any  Opened by
      One              1               3               1           10  overlapping hints
      Two              1               3               1           10  overlapping hints
      One + Two        2               9               4          100  hint 1 with hint 2

    Hints
      1. checksum A + B = 3: gives away too much. Withdrawing it closes 1 shortcut.
      2. area: gives away too much. Withdrawing it closes 1 shortcut.
      The hints overlap: to close 2 shortcuts, withdraw more than one.

    """
}

test "large numbers have commas, in every section" {
  text = """
    stage One: A in 0..1999 = 1
    stage Two: B in 0..1999 = 2
    formula N 50 0(A//1000).(A%1000:3) E 008 0(B//1000).(B%1000:3)
    checksum A // 1500 = 0
    checksum B // 1200 = 0
    limit 1200
    """
  puzzle = accepted(text)
  expect write(puzzle, audit.full(puzzle, 1)) == """
    The true location, N 50 00.001 E 008 00.002, survives every clue.
    The guessing limit is 1,200.

    Locations that remain
      Skipped  Locations
      One          1,500
      Two          1,200  shortcut

    Stages
      One is needed: skipping it leaves 1,500 locations.
      Two is skippable, in at most 1,200 guesses.

    Shortcuts
      Skipped  Guesses  Without hint 1  Without hint 2  Without any  Opened by
      Two        1,200           1,200           2,000        2,000  hint 2

    Hints
      1. checksum A // 1500 = 0: withdrawing it alone closes no shortcut.
      2. checksum B // 1200 = 0: gives away too much. Withdrawing it closes 1 shortcut.

    """
}

test "the lowest ceiling changes the counts, but not who is blamed" {
  expect ending(two_digits(3, checksum + area), min_ceiling: 0) == """
      Skipped    Guesses  Without hint 1  Without hint 2  Without any  Opened by
      One              1               3               1       over 3  overlapping hints
      Two              1               3               1       over 3  overlapping hints
      One + Two        2          over 3          over 3       over 3  hint 1 with hint 2

    Hints
      1. checksum A + B = 3: gives away too much. Withdrawing it closes 1 shortcut.
      2. area: gives away too much. Withdrawing it closes 1 shortcut.
      The hints overlap: to close 2 shortcuts, withdraw more than one.

    """
}

// The checksum rules out two locations to the south. The area rules out just the first of them, and
// then the second starts a strip that splits the others.
test "a hint is blamed even if the shortcut is open again with no hints" {
  text = """
    stage One: A in 0..5 = 2
    formula N 00 00.00(A//2+1-(5-A)//5) E 000 00.0((A+2)//4*(A%2+1))0
    checksum (A+2)//4 = 1
    area N 00 00.001 E 000 00.000 to N 00 01.000 E 000 01.000
    limit 3
    patch 2
    """
  expect ending(accepted(text)) == """
      Skipped  Guesses  Without hint 1  Without hint 2  Without any  Opened by
      One            2               5               2            3  hint 1

    Hints
      1. checksum (A+2)//4 = 1: gives away too much. Withdrawing it closes 1 shortcut.
      2. area: withdrawing it alone closes no shortcut.

    """
}

type SetSize = Int where 1 <= it <= 4

test "a stage is called needed exactly when no shortcut skips it" (
  moves: StrayMoves,
  skip: SetSize,
) {
  puzzle = moves.puzzle(each(3..7), "patch 2")
  findings = audit.full(puzzle, skip, 0).findings
  lines = stages(puzzle.draft, findings)
  for stage, name in puzzle.draft.stages {
    expect lines.contains("{name} is needed")
      == findings.all(row => row.shortcut is none or not row.skipped.has(stage))
  }

  expect stages(puzzle.draft, audit.brief(puzzle, skip, counting.no_ceiling).findings) == lines
}
