// Runs the command on puzzles with a patch, where a guess is a search.
import server/scenarios { CommandResult, run_command }
import ./main { with_tool }
import ./puzzles { if_stray, shifting_strips, six_digits }

test "with a patch, a guess is a search" with scenarios {
  text = "{six_digits}\nlimit 5\npatch 20"
  expected = """
    The true location, N 51 28.437 W 000 03.265, survives every clue.
    The guessing limit is 5.
    One search covers 20 m by 20 m.

    Locations that remain
      Skipped      Locations  Searches
      Gate                10        10
      Well                10         5  shortcut
      Oak                 10         1  shortcut
      Pier                10        10
      Mill                10         5  shortcut
      Bell                10         1  shortcut
      Gate + Well        100        50
      Gate + Oak         100        10
      Gate + Pier        100       100
      Gate + Mill        100        50
      Gate + Bell        100        10
      Well + Oak         100        10
      Well + Pier        100        50
      Well + Mill        100        25
      Well + Bell        100         5  shortcut
      Oak + Pier         100        10
      Oak + Mill         100         5  shortcut
      Oak + Bell         100         1  shortcut
      Pier + Mill        100        50
      Pier + Bell        100        10
      Mill + Bell        100         6

    Stages
      Gate is needed: skipping it leaves 10 locations.
      Well can be swept: 10 locations in 5 searches.
      Oak can be swept: 10 locations in 1 search.
      Pier is needed: skipping it leaves 10 locations.
      Mill can be swept: 10 locations in 5 searches.
      Bell can be swept: 10 locations in 1 search.

    Shortcuts
      Skipped      Guesses  Opened by
      Well               5  the formula alone
      Oak                1  the formula alone
      Mill               5  the formula alone
      Bell               1  the formula alone
      Well + Bell        5  the formula alone
      Oak + Mill         5  the formula alone
      Oak + Bell         1  the formula alone

    """
  with_tool(() => {
    expect run_command("- --skip 2", input: text) == CommandResult { stdout: expected }
  })
}

test "a stage that a larger shortcut skips can be bypassed" with scenarios {
  text = """
    stage Gate: A in 0..9 = 5
    stage Well: B in 0..2 = 2
    formula N 51 28.4(A*2%10)((A+B)%10) W 000 03.2(A//2)A
    limit 7
    patch 30
    """
  expected = """
    The true location, N 51 28.407 W 000 03.225, survives every clue.
    The guessing limit is 7.
    One search covers 30 m by 30 m.

    Locations that remain
      Skipped      Locations  Searches
      Gate                10         8
      Well                 3         1  shortcut
      Gate + Well         30         7  shortcut

    Stages
      Gate can be bypassed: skipping Gate + Well takes 7 searches.
      Well is skippable, in at most 1 guess.

    Shortcuts
      Skipped      Guesses  Opened by
      Well               1  the formula alone
      Gate + Well        7  the formula alone

    """
  with_tool(() => {
    expect run_command(each("-", "- --brief", "- --exact"), input: text)
      == CommandResult { stdout: expected }
    expect run_command("- --skip 1", input: text).stdout
      .contains("\n  Gate is needed: skipping it leaves 10 locations.\n")
  })
}

test "of two shortcuts with as few searches, the first is named" with scenarios {
  text = shifting_strips("Decoy: C in 0..9 = 7", 4)
  expected = """
    The true location, N 00 00.001 E 000 00.000, survives every clue.
    The guessing limit is 4.
    One search covers 2 m by 2 m.

    Locations that remain
      Skipped              Locations  Searches
      Gate                         7         6
      Well                         2         1  shortcut
      Decoy                        1         1  shortcut
      Gate + Well                  8         4  shortcut
      Well + Decoy                 2         1  shortcut
      Gate + Well + Decoy          8         4  shortcut
      1 larger set is left out.

    Stages
      Gate can be bypassed: skipping Gate + Well takes 4 searches.
      Well is skippable, in at most 1 guess.
      Decoy adds nothing: the other clues already leave one location.

    Shortcuts
      Skipped              Guesses  Opened by
      Well                       1  the formula alone
      Decoy                      1  the formula alone
      Gate + Well                4  the formula alone
      Well + Decoy               1  the formula alone
      Gate + Well + Decoy        4  the formula alone

    """
  with_tool(() => {
    expect run_command("- --brief", input: text) == CommandResult { stdout: expected }
  })
}

// Well moves the stray location far to the east, so Gate + Well takes a search more than Gate +
// Oak.
fn two_ways_past_gate() -> Text {
  shifting_strips("Oak: C in 0..1 = 1", 5, stray_row: "B*C", hundreds: "({if_stray}*(1-B))")
}

test "the shortcut with the fewest searches is named, though it isn't the first" with scenarios {
  text = two_ways_past_gate()
  expected = """
    The true location, N 00 00.001 E 000 00.000, survives every clue.
    The guessing limit is 5.
    One search covers 2 m by 2 m.

    Locations that remain
      Skipped            Locations  Searches
      Gate                       7         6
      Well                       2         2  shortcut
      Oak                        2         1  shortcut
      Gate + Well                8         5  shortcut
      Gate + Oak                 8         4  shortcut
      Well + Oak                 3         2  shortcut
      Gate + Well + Oak          9         5  shortcut

    Stages
      Gate can be bypassed: skipping Gate + Oak takes 4 searches.
      Well is skippable, in at most 2 guesses.
      Oak is skippable, in at most 1 guess.

    Shortcuts
      Skipped            Guesses  Opened by
      Well                     2  the formula alone
      Oak                      1  the formula alone
      Gate + Well              5  the formula alone
      Gate + Oak               4  the formula alone
      Well + Oak               2  the formula alone
      Gate + Well + Oak        5  the formula alone

    """
  with_tool(() => {
    expect run_command("-", input: text) == CommandResult { stdout: expected }
  })
}

test "a stage is needed if --skip asks for no shortcut that skips it" with scenarios {
  text = two_ways_past_gate()
  expected = """
    The true location, N 00 00.001 E 000 00.000, survives every clue.
    The guessing limit is 5.
    One search covers 2 m by 2 m.

    Locations that remain
      Skipped  Locations  Searches
      Gate             7         6
      Well             2         2  shortcut
      Oak              2         1  shortcut

    Stages
      Gate is needed: skipping it leaves 7 locations.
      Well is skippable, in at most 2 guesses.
      Oak is skippable, in at most 1 guess.

    Shortcuts
      Skipped  Guesses  Opened by
      Well           2  the formula alone
      Oak            1  the formula alone

    """
  with_tool(() => {
    expect run_command("- --skip 1", input: text) == CommandResult { stdout: expected }
  })
}
