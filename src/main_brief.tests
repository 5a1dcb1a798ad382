// Runs the command with --brief.
import server/scenarios { CommandResult, run_command }
import ./main { refusal, with_tool }
import ./puzzles { mill, six_digits }

test "--brief leaves out the sets that contain one that isn't a shortcut" with scenarios {
  expected = """
    The true location, N 51 28.437 W 000 03.265, survives every clue.
    The guessing limit is 10.

    Locations that remain
      Skipped          Locations
      Church                   2  shortcut
      Bridge                   8  shortcut
      Cipher                   9  shortcut
      Sudoku                  75
      Church + Bridge         16
      Church + Cipher         51
      Bridge + Cipher         75
      7 larger sets are left out.

    Stages
      Church is skippable, in at most 2 guesses.
      Bridge is skippable, in at most 8 guesses.
      Cipher is skippable, in at most 9 guesses.
      Sudoku is needed: skipping it leaves 75 locations.

    Shortcuts
      Skipped  Guesses  Without hint 1  Without hint 2  Without any  Opened by
      Church         2               6               5           44  overlapping hints
      Bridge         8               8               8            8  the formula alone
      Cipher         9             100               9          100  hint 1

    Hints
      1. checksum coordinates = 46: gives away too much. Withdrawing it closes 1 shortcut.
      2. area: withdrawing it alone closes no shortcut.
      The hints overlap: to close 1 shortcut, withdraw more than one.

    """
  with_tool(() => {
    expect run_command("- --brief", input: mill) == CommandResult { stdout: expected }
  })
}

test "a single stage is never left out, and one set that is gets the singular" with scenarios {
  text = """
    stage Gate: A in 0..9 = 4
    stage Well: B in 0..999999 = 437265
    formula N 51 2(A%2+8).(B//1000:3) W 000 03.(B%1000:3)
    limit 2
    """
  expected = """
    The true location, N 51 28.437 W 000 03.265, survives every clue.
    The guessing limit is 2.

    Locations that remain
      Skipped     Locations
      Gate                2  shortcut
      Well     over 100,000
      1 larger set is left out.

    Stages
      Gate is skippable, in at most 2 guesses.
      Well is needed: skipping it leaves over 100,000 locations.

    Shortcuts
      Skipped  Guesses  Opened by
      Gate           2  the formula alone

    """
  with_tool(() => {
    expect run_command("- --brief", input: text) == CommandResult { stdout: expected }
  })
}

test "--brief counts only the sizes that --skip asks for, and may leave out none" with scenarios {
  text = "{six_digits}\nchecksum coordinates = 46\nlimit 10"
  expected = """
    The true location, N 51 28.437 W 000 03.265, survives every clue.
    The guessing limit is 10.

    Locations that remain
      Skipped      Locations
      Gate                 1  shortcut
      Well                 1  shortcut
      Oak                  1  shortcut
      Pier                 1  shortcut
      Mill                 1  shortcut
      Bell                 1  shortcut
      Gate + Well          8  shortcut
      Gate + Oak           8  shortcut
      Gate + Pier          7  shortcut
      Gate + Mill          9  shortcut
      Gate + Bell         10  shortcut
      Well + Oak           9  shortcut
      Well + Pier          6  shortcut
      Well + Mill         10  shortcut
      Well + Bell          9  shortcut
      Oak + Pier          10  shortcut
      Oak + Mill           6  shortcut
      Oak + Bell           7  shortcut
      Pier + Mill          9  shortcut
      Pier + Bell          8  shortcut
      Mill + Bell          8  shortcut

    Stages
      Gate adds nothing: the other clues already leave one location.
      Well adds nothing: the other clues already leave one location.
      Oak adds nothing: the other clues already leave one location.
      Pier adds nothing: the other clues already leave one location.
      Mill adds nothing: the other clues already leave one location.
      Bell adds nothing: the other clues already leave one location.

    Shortcuts
      Skipped      Guesses  Without hint 1  Opened by
      Gate               1              10  the formula alone
      Well               1              10  the formula alone
      Oak                1              10  the formula alone
      Pier               1              10  the formula alone
      Mill               1              10  the formula alone
      Bell               1              10  the formula alone
      Gate + Well        8             100  hint 1
      Gate + Oak         8             100  hint 1
      Gate + Pier        7             100  hint 1
      Gate + Mill        9             100  hint 1
      Gate + Bell       10             100  hint 1
      Well + Oak         9             100  hint 1
      Well + Pier        6             100  hint 1
      Well + Mill       10             100  hint 1
      Well + Bell        9             100  hint 1
      Oak + Pier        10             100  hint 1
      Oak + Mill         6             100  hint 1
      Oak + Bell         7             100  hint 1
      Pier + Mill        9             100  hint 1
      Pier + Bell        8             100  hint 1
      Mill + Bell        8             100  hint 1

    Hints
      1. checksum coordinates = 46: gives away too much. Withdrawing it closes 15 shortcuts.

    """
  with_tool(() => {
    expect run_command("- --brief --skip 2", input: text) == CommandResult { stdout: expected }
  })
}

test "--brief goes by searches with a patch, and works with --plan" with scenarios {
  text = "{six_digits}\nlimit 5\npatch 20"
  expected = """
    The true location, N 51 28.437 W 000 03.265, survives every clue.
    The guessing limit is 5.
    One search covers 20 m by 20 m.

    Locations that remain
      Skipped      Locations  Searches
      Gate                10        10
      Well                10         5  shortcut
      Oak                 10         1  shortcut
      Pier                10        10
      Mill                10         5  shortcut
      Bell                10         1  shortcut
      Well + Oak         100        10
      Well + Mill        100        25
      Well + Bell        100         5  shortcut
      Oak + Mill         100         5  shortcut
      Oak + Bell         100         1  shortcut
      Mill + Bell        100         6
      29 larger sets are left out.

    Stages
      Gate is needed: skipping it leaves 10 locations.
      Well can be swept: 10 locations in 5 searches.
      Oak can be swept: 10 locations in 1 search.
      Pier is needed: skipping it leaves 10 locations.
      Mill can be swept: 10 locations in 5 searches.
      Bell can be swept: 10 locations in 1 search.

    Shortcuts
      Skipped      Guesses  Opened by
      Well               5  the formula alone
      Oak                1  the formula alone
      Mill               5  the formula alone
      Bell               1  the formula alone
      Well + Bell        5  the formula alone
      Oak + Mill         5  the formula alone
      Oak + Bell         1  the formula alone

    Plans
      Well
        N 51 28.412 W 000 03.265: 2 locations
        N 51 28.432 W 000 03.265: 2 locations, with the cache
        N 51 28.452 W 000 03.265: 2 locations
        N 51 28.472 W 000 03.265: 2 locations
        N 51 28.492 W 000 03.265: 2 locations
      Oak
        N 51 28.434 W 000 03.265: 10 locations, with the cache
      Mill
        N 51 28.437 W 000 03.290: 2 locations
        N 51 28.437 W 000 03.270: 2 locations, with the cache
        N 51 28.437 W 000 03.250: 2 locations
        N 51 28.437 W 000 03.230: 2 locations
        N 51 28.437 W 000 03.210: 2 locations
      Bell
        N 51 28.437 W 000 03.265: 10 locations, with the cache
      Well + Bell
        N 51 28.412 W 000 03.265: 20 locations
        N 51 28.432 W 000 03.265: 20 locations, with the cache
        N 51 28.452 W 000 03.265: 20 locations
        N 51 28.472 W 000 03.265: 20 locations
        N 51 28.492 W 000 03.265: 20 locations
      Oak + Mill
        N 51 28.434 W 000 03.290: 20 locations
        N 51 28.434 W 000 03.270: 20 locations, with the cache
        N 51 28.434 W 000 03.250: 20 locations
        N 51 28.434 W 000 03.230: 20 locations
        N 51 28.434 W 000 03.210: 20 locations
      Oak + Bell
        N 51 28.434 W 000 03.265: 100 locations, with the cache

    """
  with_tool(() => {
    expect run_command("- --brief --plan", input: text) == CommandResult { stdout: expected }
  })
}

test "a thousand sets that are left out get a comma" with scenarios {
  text = """
    stage Post 1: A in 0..9 = 3
    stage Post 2: B in 0..9 = 0
    stage Post 3: C in 0..9 = 7
    stage Post 4: D in 0..9 = 4
    stage Post 5: E in 0..9 = 1
    stage Post 6: F in 0..9 = 8
    stage Post 7: G in 0..9 = 5
    stage Post 8: H in 0..9 = 2
    stage Post 9: I in 0..9 = 9
    stage Post 10: J in 0..9 = 6
    stage Post 11: K in 0..9 = 3
    stage Post 12: L in 0..9 = 0
    stage Post 13: M in 0..9 = 7
    stage Post 14: N in 0..9 = 4
    stage Post 15: O in 0..9 = 1
    stage Post 16: P in 0..9 = 8
    stage Post 17: Q in 0..9 = 5
    stage Post 18: R in 0..9 = 2
    stage Post 19: S in 0..9 = 9
    stage Post 20: T in 0..9 = 6
    formula N 51 28.((A+G+M+S)%10)((B+H+N+T)%10)((C+I+O)%10) W 000 03.((D+J+P)%10)((E+K+Q)%10)((F+L+R)%10)
    limit 5
    """
  expected = """
    The true location, N 51 28.427 W 000 03.890, survives every clue.
    The guessing limit is 5.

    Locations that remain
      Skipped  Locations
      Post 1          10
      Post 2          10
      Post 3          10
      Post 4          10
      Post 5          10
      Post 6          10
      Post 7          10
      Post 8          10
      Post 9          10
      Post 10         10
      Post 11         10
      Post 12         10
      Post 13         10
      Post 14         10
      Post 15         10
      Post 16         10
      Post 17         10
      Post 18         10
      Post 19         10
      Post 20         10
      1,330 larger sets are left out.

    Stages
      Post 1 is needed: skipping it leaves 10 locations.
      Post 2 is needed: skipping it leaves 10 locations.
      Post 3 is needed: skipping it leaves 10 locations.
      Post 4 is needed: skipping it leaves 10 locations.
      Post 5 is needed: skipping it leaves 10 locations.
      Post 6 is needed: skipping it leaves 10 locations.
      Post 7 is needed: skipping it leaves 10 locations.
      Post 8 is needed: skipping it leaves 10 locations.
      Post 9 is needed: skipping it leaves 10 locations.
      Post 10 is needed: skipping it leaves 10 locations.
      Post 11 is needed: skipping it leaves 10 locations.
      Post 12 is needed: skipping it leaves 10 locations.
      Post 13 is needed: skipping it leaves 10 locations.
      Post 14 is needed: skipping it leaves 10 locations.
      Post 15 is needed: skipping it leaves 10 locations.
      Post 16 is needed: skipping it leaves 10 locations.
      Post 17 is needed: skipping it leaves 10 locations.
      Post 18 is needed: skipping it leaves 10 locations.
      Post 19 is needed: skipping it leaves 10 locations.
      Post 20 is needed: skipping it leaves 10 locations.

    Shortcuts
      There are none.

    """
  with_tool(() => {
    expect run_command("- --brief --exact", input: text) == CommandResult { stdout: expected }
  })
}

test "an overflow in a set that's left out doesn't stop the run" with scenarios {
  text = """
    stage Gate: A in 0..9 = 0
    stage Well: B in 0..9 = 0
    formula N 51 28.(A*B*9223372036854775807%10)A0 W 000 03.2B0
    limit 5
    {each("", "patch 10")}
    """
  with_tool(() => {
    expect run_command("-", input: text)
      == refusal(2, "a formula overflows 64 bits, so narrow the ranges")
    outcome = run_command("- --brief", input: text)
    expect outcome.exit_code == 0 and outcome.stdout.contains("\n  1 larger set is left out.\n")
  })
}
