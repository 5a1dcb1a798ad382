#!/bin/sh
# Runs the built program, $PROGRAM, on ordinary puzzles, which have to report within seconds.
set -eu

# The report on the puzzle in the file $1 has to match standard input.
expect_report() {
  timeout 10 "$PROGRAM" "$1" > report || { echo "no report on $1"; exit 1; }
  diff - report
}

# A digit is added to the letter values of WINDMILL.
cat > sum.txt <<'END'
stage Bench: A in 0..9 = 4
stage Sign: B in 1..26 = 23, C in 1..26 = 9, D in 1..26 = 14, E in 1..26 = 4, F in 1..26 = 13, G in 1..26 = 9, H in 1..26 = 12, I in 1..26 = 12
formula N 51 28.(A+B+C+D+E+F+G+H+I:3) W 000 03.26A
limit 10
END
cat > sum.report <<'END'
The true location, N 51 28.100 W 000 03.264, survives every clue.
The guessing limit is 10.

Locations that remain
  Skipped       Locations
  Bench                10  shortcut
  Sign                201
  Bench + Sign      2,010

Stages
  Bench is skippable, in at most 10 guesses.
  Sign is needed: skipping it leaves 201 locations.

Shortcuts
  Skipped  Guesses  Opened by
  Bench         10  the formula alone
END
expect_report sum.txt < sum.report

# The word alone is added up backward.
grep Sign sum.txt > backward.txt
cat >> backward.txt <<'END'
formula N 51 28.(I+H+G+F+E+D+C+B:3) W 000 03.264
limit 10
END
timeout 10 "$PROGRAM" backward.txt > report
grep -q 'Sign is needed: skipping it leaves 201 locations' report
