#!/bin/sh
# These puzzles only end in time if their area cuts the work short.
set -eu
. "$(dirname "$0")/helpers.sh"

# The answers are the degrees, the minutes and their decimals, and the area is small.
cat > fields.txt <<'END'
stage Gate: A in 0..90 = 51, B in 0..59 = 28
stage Well: C in 0..999 = 437, D in 0..180 = 0
stage Oak: E in 0..59 = 3, F in 0..999 = 265
formula N (A:2) (B:2).(C:3) W (D:3) (E:2).(F:3)
limit 10
area N 51 28.300 W 000 03.400 to N 51 28.600 W 000 03.100
checksum A+B+C+D+E+F = 784
END
cat > fields.report <<'END'
The true location, N 51 28.437 W 000 03.265, survives every clue.
The guessing limit is 10.

Locations that remain
  Skipped            Locations
  Gate                       1  shortcut
  Well                       1  shortcut
  Oak                        1  shortcut
  Gate + Well                1  shortcut
  Gate + Oak                 1  shortcut
  Well + Oak               299
  Gate + Well + Oak        299

Stages
  Gate adds nothing: the other clues already leave one location.
  Well adds nothing: the other clues already leave one location.
  Oak adds nothing: the other clues already leave one location.

Shortcuts
  Skipped      Guesses  Without hint 1  Without hint 2   Without any  Opened by
  Gate               1              60               1         5,400  hint 1
  Well               1             180             301  over 100,000  hint 1 with hint 2
  Oak                1              60             301        60,000  hint 1 with hint 2
  Gate + Well        1    over 100,000             301  over 100,000  hint 1 with hint 2
  Gate + Oak         1    over 100,000             301  over 100,000  hint 1 with hint 2

Hints
  1. area: gives away too much. Withdrawing it closes 5 shortcuts.
  2. checksum A+B+C+D+E+F = 784: gives away too much. Withdrawing it closes 4 shortcuts.
END
expect_report fields.txt < fields.report

# It's as quick without the checksum, whether the ranges are narrow or wide.
grep -v checksum fields.txt > narrow.txt
sed 's/0\.\.[0-9]*/0..999/g' narrow.txt > wide.txt
for puzzle in narrow.txt wide.txt; do
  timeout 10 "$PROGRAM" $puzzle > report
  grep -qE '^  Gate \+ Well \+ Oak +90,601$' report
done

# These have ten thousand million combinations of answers, which the area has to cut short.
cat > minutes.txt <<'END'
stage One: A in 0..9 = 2, B in 0..9 = 8, C in 0..9 = 4
stage Two: D in 0..9 = 3, E in 0..9 = 7, F in 0..9 = 0
stage Three: G in 0..9 = 3, H in 0..9 = 2, I in 0..9 = 6, J in 0..9 = 5
formula N 51 AB.CDE W 000 FG.HIJ
checksum coordinates = 46
area N 51 27.000 W 000 05.000 to N 51 29.000 W 000 02.000
limit 10
END
timeout 60 "$PROGRAM" minutes.txt --exact > report
expect_line '^  One \+ Two \+ Three +328,026$'
