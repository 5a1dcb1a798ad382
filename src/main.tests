// These tests run the real main on a simulated machine.
import server/scenarios { CommandResult, run_command }
import ./model
import ./puzzles { mill }
import ./samples { Sample }

const mill_report: Str = embed "../examples/mill.report"

pub fn with_tool(scene: fn()) {
  scenarios.run(main, autostart: false, files: [("mill.txt", mill)], scene)
}

pub fn refusal(exit_code: u8, message: Str) -> CommandResult {
  CommandResult { exit_code, stderr: "skipcheck: {message}\n" }
}

pub const too_wide =
  "this area spans over 180 degrees of longitude: the south-west corner goes first"

test "the example's report" with scenarios {
  with_tool(() => {
    expect run_command("mill.txt --skip 2") == CommandResult { stdout: mill_report }
    expect run_command("- --skip 2", input: mill) == CommandResult { stdout: mill_report }
  })
}

test "a puzzle with no hints, and a stage that no formula uses" with scenarios {
  text = """
    stage Gate: A in 0..9 = 1
    stage Decoy: B in 0..99 = 2
    formula S 33 51.40A E 151 12.900
    limit 9
    """
  expected = """
    The true location, S 33 51.401 E 151 12.900, survives every clue.
    The guessing limit is 9.

    Locations that remain
      Skipped       Locations
      Gate                 10
      Decoy                 1  shortcut
      Gate + Decoy         10

    Stages
      Gate is needed: skipping it leaves 10 locations.
      Decoy adds nothing: the other clues already leave one location.

    Shortcuts
      Skipped  Guesses  Opened by
      Decoy          1  the formula alone

    """
  with_tool(() => {
    expect run_command("-", input: text) == CommandResult { stdout: expected }
  })
}

test "a puzzle with no shortcuts says so" with scenarios {
  with_tool(() => {
    output = run_command("- --skip 1", input: mill.replace("limit    10", "limit 1")).stdout
    expect output.contains("Shortcuts\n  There are none.\n")
    expect not output.contains("skippable") and not output.contains("too much")
  })
}

test "a cache on 180 degrees may be written with the other letter than its formula" with scenarios {
  text = """
    stage Gate: A in 0..9 = 1
    formula S 16 48.00A E 180 00.000
    cache S 16 48.001 W 180 00.000
    limit 5
    """
  with_tool(() => {
    outcome = run_command("-", input: text)
    expect outcome.stderr == ""
    expect outcome.stdout.starts_with("The true location, S 16 48.001 E 180 00.000, survives")
  })
}

test "an area may span exactly 180 degrees, across the 180th meridian" with scenarios {
  text = """
    stage Gate: A in 0..9 = 3
    formula N 51 28.437 W 09A 00.000
    area N 51 27.000 E 088 00.000 to N 51 29.000 W 092 00.000
    limit 8
    """
  expected = """
    The true location, N 51 28.437 W 093 00.000, survives every clue.
    The guessing limit is 8.

    Locations that remain
      Skipped  Locations
      Gate             8  shortcut

    Stages
      Gate is skippable, in at most 8 guesses.

    Shortcuts
      Skipped  Guesses  Without hint 1  Opened by
      Gate           8              10  hint 1

    Hints
      1. area: gives away too much. Withdrawing it closes 1 shortcut.

    """
  with_tool(() => {
    expect run_command("-", input: text) == CommandResult { stdout: expected }
  })
}

test "an area's edge on 180 degrees may be written with the other letter too" with scenarios {
  text = """
    stage Reef: A in 0..9 = 1
    stage Palm: B in 0..9 = 0
    formula S 16 48.00A E 180 00.00B
    cache S 16 48.001 W 180 00.000
    area S 16 48.003 W 180 00.000 to S 16 48.000 W 179 59.000
    limit 4
    """
  expected = """
    The true location, S 16 48.001 E 180 00.000, survives every clue.
    The guessing limit is 4.

    Locations that remain
      Skipped      Locations
      Reef                 4  shortcut
      Palm                 1  shortcut
      Reef + Palm          4  shortcut

    Stages
      Reef is skippable, in at most 4 guesses.
      Palm adds nothing: the other clues already leave one location.

    Shortcuts
      Skipped      Guesses  Without hint 1  Opened by
      Reef               4              10  hint 1
      Palm               1               1  the formula alone
      Reef + Palm        4              10  hint 1

    Hints
      1. area: gives away too much. Withdrawing it closes 2 shortcuts.

    """
  with_tool(() => {
    expect run_command("-", input: text) == CommandResult { stdout: expected }
  })
}

test "a puzzle may be pasted from a listing, with its signs and its line ends" with scenarios {
  text = """
    # Pasted from the listing.
    formula S 33° 51.4[a+1]A', E 151° 12.(sum(B):2)0'
    checksum latitude = 23  # as published
    stage Pier #2: a in 0..9 = 2, A in 0..9 = 4
    stage Plaque: B in 1900..1909 = 1907
    limit 8

    """.replace("\n", "\r\n")
  expected = """
    The true location, S 33 51.434 E 151 12.170, survives every clue.
    The guessing limit is 8.

    Locations that remain
      Skipped           Locations
      Pier #2                   7  shortcut
      Plaque                   10
      Pier #2 + Plaque         70

    Stages
      Pier #2 is skippable, in at most 7 guesses.
      Plaque is needed: skipping it leaves 10 locations.

    Shortcuts
      Skipped  Guesses  Without hint 1  Opened by
      Pier #2        7              90  hint 1

    Hints
      1. checksum latitude = 23: gives away too much. Withdrawing it closes 1 shortcut.

    """
  with_tool(() => {
    expect run_command("-", input: text) == CommandResult { stdout: expected }
  })
}

type SkipOption = Int where 1 <= it <= 5

test "the whole report matches the slow model's" (
  sample: Sample,
  skip: SkipOption?,
  side: model.Metres,
  has_plans: Bool,
) with scenarios {
  patch: model.Metres? = each(none, side)
  is_brief = each(false, true)
  with_tool(() => {
    var arguments: Text = if skip is some(size) { "- --skip {size}" } else { "-" }
    if has_plans { arguments.add(" --plan") }
    if is_brief { arguments.add(" --brief") }
    outcome = run_command(arguments, input: sample.file(patch))
    match model.report(sample, skip else 3, patch, has_plans, is_brief) {
      some(expected) => expect outcome == CommandResult { stdout: expected }
      none if sample.has_too_wide_area() => {
        line = sample.file().lines().find_where(text => text.starts_with("area"))
          else panic("there's no area line")
        expect outcome == refusal(2, "line {line + 1}, column 6: {too_wide}")
      }
      none => {
        expect outcome.exit_code == 1 and outcome.stdout == ""
        expect outcome.stderr.starts_with("skipcheck: the puzzle is rejected: ")
      }
    }
  })
}
