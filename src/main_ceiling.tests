// Runs the command on counts that reach the ceiling, with and without --exact.
import server/scenarios { CommandResult, run_command }
import ./main { with_tool }

test "a count is exact up to the ceiling, which --exact lifts" with scenarios {
  text = """
    stage Level: A in 0..99999 = 0
    stage Above: B in 0..100000 = 0
    stage Halved: C in 0..199999 = 0
    formula N 51 28.((A+B+C//2)//1000:3) W 000 03.((A+B+C//2)%1000:3)
    limit 10
    """
  capped = """
    The true location, N 51 28.000 W 000 03.000, survives every clue.
    The guessing limit is 10.

    Locations that remain
      Skipped     Locations
      Level         100,000
      Above    over 100,000
      Halved        100,000

    Stages
      Level is needed: skipping it leaves 100,000 locations.
      Above is needed: skipping it leaves over 100,000 locations.
      Halved is needed: skipping it leaves 100,000 locations.

    Shortcuts
      There are none.

    """
  exact = """
    The true location, N 51 28.000 W 000 03.000, survives every clue.
    The guessing limit is 10.

    Locations that remain
      Skipped  Locations
      Level      100,000
      Above      100,001
      Halved     100,000

    Stages
      Level is needed: skipping it leaves 100,000 locations.
      Above is needed: skipping it leaves 100,001 locations.
      Halved is needed: skipping it leaves 100,000 locations.

    Shortcuts
      There are none.

    """
  with_tool(() => {
    expect run_command("- --skip 1", input: text) == CommandResult { stdout: capped }
    expect run_command("- --skip 1 --exact", input: text) == CommandResult { stdout: exact }
    expect run_command("--help").stdout.contains("--exact")
  })
}

test "a higher guessing limit raises the ceiling" with scenarios {
  text = """
    stage Level: A in 0..119999 = 0
    stage Above: B in 0..120000 = 0
    stage Fenced: C in 0..129999 = 0
    formula N 51 2(C//100000).((A+B+C%100000)//1000:3) W 000 03.((A+B+C)%1000:3)
    area N 51 20.000 W 000 04.000 to N 51 20.999 W 000 03.000
    limit 120000
    """
  expected = """
    The true location, N 51 20.000 W 000 03.000, survives every clue.
    The guessing limit is 120,000.

    Locations that remain
      Skipped     Locations
      Level         120,000  shortcut
      Above    over 120,000
      Fenced        100,000  shortcut

    Stages
      Level is skippable, in at most 120,000 guesses.
      Above is needed: skipping it leaves over 120,000 locations.
      Fenced is skippable, in at most 100,000 guesses.

    Shortcuts
      Skipped  Guesses  Without hint 1  Opened by
      Level    120,000         120,000  the formula alone
      Fenced   100,000    over 120,000  hint 1

    Hints
      1. area: gives away too much. Withdrawing it closes 1 shortcut.

    """
  with_tool(() => {
    expect run_command("- --skip 1", input: text) == CommandResult { stdout: expected }
  })
}

test "a patch raises the ceiling to what the limit's searches can hold" with scenarios {
  text = """
    stage Wide: A in 0..399 = 0, B in 0..434 = 0
    stage Wider: C in 0..399 = 0, D in 0..599 = 0
    formula N 51 28.(A+C:3) W 000 03.(B+D:3)
    area N 51 28.000 W 000 04.000 to N 51 28.269 W 000 03.000
    patch 100
    limit 30
    """
  expected = """
    The true location, N 51 28.000 W 000 03.000, survives every clue.
    The guessing limit is 30.
    One search covers 100 m by 100 m.

    Locations that remain
      Skipped     Locations  Searches
      Wide          117,450        25  shortcut
      Wider    over 140,940   over 30

    Stages
      Wide can be swept: 117,450 locations in 25 searches.
      Wider is needed: skipping it leaves over 140,940 locations.

    Shortcuts
      Skipped  Guesses  Without hint 1  Opened by
      Wide          25         over 30  hint 1

    Hints
      1. area: gives away too much. Withdrawing it closes 1 shortcut.

    """
  with_tool(() => {
    expect run_command("- --skip 1", input: text) == CommandResult { stdout: expected }
  })
}
