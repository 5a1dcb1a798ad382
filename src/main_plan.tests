// Runs the command with --plan.
import server/scenarios { CommandResult, run_command }
import ./main { with_tool }
import ./puzzles { mill }

test "a plan lists each shortcut's searches, after the hints" with scenarios {
  text = "{mill}patch 20"
  expected = """
    The true location, N 51 28.437 W 000 03.265, survives every clue.
    The guessing limit is 10.
    One search covers 20 m by 20 m.

    Locations that remain
      Skipped  Locations  Searches
      Church           2         2  shortcut
      Bridge           8         8  shortcut
      Cipher           9         5  shortcut
      Sudoku          75        40

    Stages
      Church is skippable, in at most 2 guesses.
      Bridge is skippable, in at most 8 guesses.
      Cipher is skippable, in at most 5 guesses.
      Sudoku is needed: skipping it leaves 75 locations.

    Shortcuts
      Skipped  Guesses  Without hint 1  Without hint 2  Without any  Opened by
      Church         2               6               5           44  overlapping hints
      Bridge         8               8               8            8  the formula alone
      Cipher         5              10               5           10  the formula alone

    Hints
      1. checksum coordinates = 46: withdrawing it alone closes no shortcut.
      2. area: withdrawing it alone closes no shortcut.
      The hints overlap: to close 1 shortcut, withdraw more than one.

    Plans
      Church
        N 51 27.437 W 000 04.265: 1 location
        N 51 28.437 W 000 03.265: 1 location, with the cache
      Bridge
        N 51 28.239 W 000 03.265: 1 location
        N 51 28.338 W 000 03.265: 1 location
        N 51 28.437 W 000 03.265: 1 location, with the cache
        N 51 28.536 W 000 03.265: 1 location
        N 51 28.635 W 000 03.265: 1 location
        N 51 28.734 W 000 03.265: 1 location
        N 51 28.833 W 000 03.265: 1 location
        N 51 28.932 W 000 03.265: 1 location
      Cipher
        N 51 28.423 W 000 03.265: 2 locations
        N 51 28.441 W 000 03.265: 2 locations, with the cache
        N 51 28.459 W 000 03.265: 2 locations
        N 51 28.477 W 000 03.265: 2 locations
        N 51 28.491 W 000 03.265: 1 location

    """
  with_tool(() => {
    expect run_command("- --skip 1 --plan", input: text) == CommandResult { stdout: expected }
  })
}

test "with no patch, each location is its own search in a plan" with scenarios {
  text = """
    stage Gate: A in 0..9 = 1, B in 0..9 = 2
    stage Well: C in 0..9 = 6
    formula N 51 28.43(A%2) W 000 03.2C(B%2*5)
    limit 4
    """
  expected = """
    The true location, N 51 28.431 W 000 03.260, survives every clue.
    The guessing limit is 4.

    Locations that remain
      Skipped      Locations
      Gate                 4  shortcut
      Well                10
      Gate + Well         40

    Stages
      Gate is skippable, in at most 4 guesses.
      Well is needed: skipping it leaves 10 locations.

    Shortcuts
      Skipped  Guesses  Opened by
      Gate           4  the formula alone

    Plans
      Gate
        N 51 28.430 W 000 03.265: 1 location
        N 51 28.430 W 000 03.260: 1 location
        N 51 28.431 W 000 03.265: 1 location
        N 51 28.431 W 000 03.260: 1 location, with the cache

    """
  with_tool(() => {
    expect run_command("- --plan", input: text) == CommandResult { stdout: expected }
  })
}

test "a search reaches just a patch, and its middle rounds to the south and west" with scenarios {
  text = """
    stage Seven: A in 0..7 = 0
    stage Eight: B in 0..8 = 0
    stage Fourteen: C in 0..14 = 0
    stage Fifteen: D in 0..15 = 0
    formula S 60 00.(A+B:3) E 010 00.(C+D:3)
    patch 13
    limit 2
    """
  expected = """
    The true location, S 60 00.000 E 010 00.000, survives every clue.
    The guessing limit is 2.
    One search covers 13 m by 13 m.

    Locations that remain
      Skipped   Locations  Searches
      Seven             8         1  shortcut
      Eight             9         2  shortcut
      Fourteen         15         1  shortcut
      Fifteen          16         2  shortcut

    Stages
      Seven can be swept: 8 locations in 1 search.
      Eight can be swept: 9 locations in 2 searches.
      Fourteen can be swept: 15 locations in 1 search.
      Fifteen can be swept: 16 locations in 2 searches.

    Shortcuts
      Skipped   Guesses  Opened by
      Seven           1  the formula alone
      Eight           2  the formula alone
      Fourteen        1  the formula alone
      Fifteen         2  the formula alone

    Plans
      Seven
        S 60 00.004 E 010 00.000: 8 locations, with the cache
      Eight
        S 60 00.005 E 010 00.000: 8 locations
        S 60 00.000 E 010 00.000: 1 location, with the cache
      Fourteen
        S 60 00.000 E 010 00.007: 15 locations, with the cache
      Fifteen
        S 60 00.000 E 010 00.007: 15 locations, with the cache
        S 60 00.000 E 010 00.015: 1 location

    """
  with_tool(() => {
    expect run_command("- --skip 1 --plan", input: text) == CommandResult { stdout: expected }
  })
}

test "strips can split near neighbors, and with no shortcut there's no plan" with scenarios {
  text = """
    stage Gate: A in 0..2 = 1
    formula N 51 28.(A+9*((A+1)//2):3) W 000 03.((A+1)//2)00
    patch 20
    limit 2
    """
  expected = """
    The true location, N 51 28.010 W 000 03.100, survives every clue.
    The guessing limit is 2.
    One search covers 20 m by 20 m.

    Locations that remain
      Skipped  Locations  Searches
      Gate             3         3

    Stages
      Gate is needed: skipping it leaves 3 locations.

    Shortcuts
      There are none.

    Plans
      There are none.

    """
  with_tool(() => {
    expect run_command("- --plan", input: text) == CommandResult { stdout: expected }
  })
}

test "beyond 80 degrees, longitudes are measured as at 80" with scenarios {
  text = """
    stage Floe: A in 0..63 = 0
    stage Ridge: B in 0..2 = 1
    stage Flag: C in 0..9 = 5
    patch 20
    formula N 85 00.00B W 040 00.(A:3)
    limit 3
    """
  expected = """
    The true location, N 85 00.001 W 040 00.000, survives every clue.
    The guessing limit is 3.
    One search covers 20 m by 20 m.

    Locations that remain
      Skipped  Locations  Searches
      Floe            64         2  shortcut
      Ridge            3         1  shortcut
      Flag             1         1  shortcut

    Stages
      Floe can be swept: 64 locations in 2 searches.
      Ridge is skippable, in at most 1 guess.
      Flag adds nothing: the other clues already leave one location.

    Shortcuts
      Skipped  Guesses  Opened by
      Floe           2  the formula alone
      Ridge          1  the formula alone
      Flag           1  the formula alone

    Plans
      Floe
        N 85 00.001 W 040 00.032: 63 locations
        N 85 00.001 W 040 00.000: 1 location, with the cache
      Ridge
        N 85 00.001 W 040 00.000: 3 locations, with the cache
      Flag
        N 85 00.001 W 040 00.000: 1 location, with the cache

    """
  with_tool(() => {
    expect run_command("- --skip 1 --plan --exact", input: text)
      == CommandResult { stdout: expected }
  })
}

test "a plan has no place for an uneven division, or for 60 minutes or more" with scenarios {
  text = """
    stage Gate: A in 0..9 = 4
    stage Well: B in 0..9 = 3
    stage Oak: C in 0..9 = 2
    formula N 51 C8.4(12/A)((B-5)%10) W 000 03.265
    limit 6
    """
  expected = """
    The true location, N 51 28.438 W 000 03.265, survives every clue.
    The guessing limit is 6.

    Locations that remain
      Skipped  Locations
      Gate             4  shortcut
      Well            10
      Oak              6  shortcut

    Stages
      Gate is skippable, in at most 4 guesses.
      Well is needed: skipping it leaves 10 locations.
      Oak is skippable, in at most 6 guesses.

    Shortcuts
      Skipped  Guesses  Opened by
      Gate           4  the formula alone
      Oak            6  the formula alone

    Plans
      Gate
        N 51 28.428 W 000 03.265: 1 location
        N 51 28.438 W 000 03.265: 1 location, with the cache
        N 51 28.448 W 000 03.265: 1 location
        N 51 28.468 W 000 03.265: 1 location
      Oak
        N 51 08.438 W 000 03.265: 1 location
        N 51 18.438 W 000 03.265: 1 location
        N 51 28.438 W 000 03.265: 1 location, with the cache
        N 51 38.438 W 000 03.265: 1 location
        N 51 48.438 W 000 03.265: 1 location
        N 51 58.438 W 000 03.265: 1 location

    """
  with_tool(() => {
    expect run_command("- --skip 1 --plan", input: text) == CommandResult { stdout: expected }
  })
}
