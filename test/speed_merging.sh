#!/bin/sh
# These puzzles only end in time if answers that come to the same thing are merged.
set -eu
. "$(dirname "$0")/helpers.sh"

# A digit is added to the letter values of WINDMILL.
cat > sum.txt <<'END'
stage Bench: A in 0..9 = 4
stage Sign: B in 1..26 = 23, C in 1..26 = 9, D in 1..26 = 14, E in 1..26 = 4, F in 1..26 = 13, G in 1..26 = 9, H in 1..26 = 12, I in 1..26 = 12
formula N 51 28.(A+B+C+D+E+F+G+H+I:3) W 000 03.26A
limit 10
END
cat > sum.report <<'END'
The true location, N 51 28.100 W 000 03.264, survives every clue.
The guessing limit is 10.

Locations that remain
  Skipped       Locations
  Bench                10  shortcut
  Sign                201
  Bench + Sign      2,010

Stages
  Bench is skippable, in at most 10 guesses.
  Sign is needed: skipping it leaves 201 locations.

Shortcuts
  Skipped  Guesses  Opened by
  Bench         10  the formula alone
END
expect_report sum.txt < sum.report

# The word alone is added up backward.
grep Sign sum.txt > backward.txt
cat >> backward.txt <<'END'
formula N 51 28.(I+H+G+F+E+D+C+B:3) W 000 03.264
limit 10
END
timeout 10 "$PROGRAM" backward.txt > report
grep -q 'Sign is needed: skipping it leaves 201 locations' report

# There are a million million combinations of answers here.
cat > wide.txt <<'END'
stage One: A in 0..9999 = 1843
stage Two: B in 0..9999 = 1066
stage Three: C in 0..9999 = 2001
formula N 51 28.(sum(A)%10)(B%10)7 W 000 03.26((sum(A)+sum(C))%10)
limit 10
END
"$PROGRAM" - < wide.txt > report
expect_line '^  One \+ Two \+ Three +1,000$'

# The wide letter's answers have to stay merged, however many branches lie below each of them.
cat > wide_and_dense.txt <<'END'
stage One: A in 0..99999 = 1843
stage Two: B in 0..9 = 1, C in 0..9 = 2
stage Three: D in 0..9 = 3, E in 0..9 = 4, F in 0..9 = 5
formula N 51 28.(A%10)BC W 000 03.DEF
limit 10
END
timeout 60 "$PROGRAM" wide_and_dense.txt --exact > report
expect_line '^  One \+ Two \+ Three +1,000,000$'
