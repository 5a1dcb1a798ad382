#!/bin/sh
# These puzzles only end in time if their checksums cut the work short.
set -eu
. "$(dirname "$0")/helpers.sh"

# Each half of the coordinates has a checksum.
cat > halves.txt <<'END'
stage Gate: A in 0..9 = 3, B in 0..9 = 0, C in 0..9 = 3, D in 0..9 = 1
stage Well: E in 0..9 = 2, F in 0..9 = 4, G in 0..9 = 4
stage Oak: H in 0..9 = 0, I in 0..9 = 1, J in 0..9 = 7
formula N 51 AB.CDE W 002 FG.HIJ
checksum latitude = 15
checksum longitude = 18
limit 5
END
cat > halves.report <<'END'
The true location, N 51 30.312 W 002 44.017, survives every clue.
The guessing limit is 5.

Locations that remain
  Skipped               Locations
  Gate                        116
  Well                          6
  Oak                          45
  Gate + Well               4,080
  Gate + Oak                5,220
  Well + Oak                3,008
  Gate + Well + Oak  over 100,000

Stages
  Gate is needed: skipping it leaves 116 locations.
  Well is needed: skipping it leaves 6 locations.
  Oak is needed: skipping it leaves 45 locations.

Shortcuts
  There are none.

Hints
  1. checksum latitude = 15: withdrawing it alone closes no shortcut.
  2. checksum longitude = 18: withdrawing it alone closes no shortcut.
END
expect_report halves.txt < halves.report

# So it has here, where all fifteen digits are letters.
cat > fifteen.txt <<'END'
stage Gate: A in 0..9 = 5, B in 0..9 = 4, C in 0..9 = 1, D in 0..9 = 0, E in 0..9 = 1
stage Well: F in 0..9 = 0, G in 0..9 = 1, H in 0..9 = 0, I in 0..9 = 0, J in 0..9 = 2
stage Oak: K in 0..9 = 1, L in 0..9 = 5, M in 0..9 = 0, N in 0..9 = 5, O in 0..9 = 0
formula N AB CD.EFG W HIJ KL.MNO
checksum latitude = 12
checksum longitude = 13
limit 5
END
cat > fifteen.report <<'END'
The true location, N 54 10.101 W 002 15.050, survives every clue.
The guessing limit is 5.

Locations that remain
  Skipped               Locations
  Gate                      1,209
  Well                         10
  Oak                       1,219
  Gate + Well              87,080
  Gate + Oak         over 100,000
  Well + Oak               84,404
  Gate + Well + Oak  over 100,000

Stages
  Gate is needed: skipping it leaves 1,209 locations.
  Well is needed: skipping it leaves 10 locations.
  Oak is needed: skipping it leaves 1,219 locations.

Shortcuts
  There are none.

Hints
  1. checksum latitude = 12: withdrawing it alone closes no shortcut.
  2. checksum longitude = 13: withdrawing it alone closes no shortcut.
END
expect_report fifteen.txt < fifteen.report

# A checksum adds up the letters of a word.
cat > word.txt <<'END'
stage Sign: A in 1..26 = 23, B in 1..26 = 9, C in 1..26 = 14, D in 1..26 = 4, E in 1..26 = 13, F in 1..26 = 9, G in 1..26 = 12, H in 1..26 = 12
formula N 51 28.4((A+E)%10)((B+F)%10) W 000 03.2((C+G)%10)((D+H)%10)
checksum A+B+C+D+E+F+G+H = 96
limit 10
END
cat > word.report <<'END'
The true location, N 51 28.468 W 000 03.266, survives every clue.
The guessing limit is 10.

Locations that remain
  Skipped  Locations
  Sign         1,000

Stages
  Sign is needed: skipping it leaves 1,000 locations.

Shortcuts
  There are none.

Hints
  1. checksum A+B+C+D+E+F+G+H = 96: withdrawing it alone closes no shortcut.
END
expect_report word.txt < word.report

# A checksum adds up two wide answers.
cat > two_answers.txt <<'END'
stage North: A in 0..99999 = 28437
stage West: B in 0..99999 = 3265
formula N 51 (A//1000:2).(A%1000:3) W 000 (B//1000:2).(B%1000:3)
checksum A+B = 31702
limit 10
END
cat > two_answers.report <<'END'
The true location, N 51 28.437 W 000 03.265, survives every clue.
The guessing limit is 10.

Locations that remain
  Skipped       Locations
  North                 1  shortcut
  West                  1  shortcut
  North + West     31,703

Stages
  North adds nothing: the other clues already leave one location.
  West adds nothing: the other clues already leave one location.

Shortcuts
  Skipped  Guesses  Without hint 1  Opened by
  North          1          60,000  hint 1
  West           1          60,000  hint 1

Hints
  1. checksum A+B = 31702: gives away too much. Withdrawing it closes 2 shortcuts.
END
expect_report two_answers.txt < two_answers.report

# A checksum of all fifteen letters says the same as one of the coordinates.
grep -v checksum fifteen.txt > letters.txt
echo 'checksum coordinates = 25' | cat letters.txt - | timeout 10 "$PROGRAM" - > letters.report
echo 'checksum A+B+C+D+E+F+G+H+I+J+K+L+M+N+O = 25' >> letters.txt
sed 's/coordinates =/A+B+C+D+E+F+G+H+I+J+K+L+M+N+O =/' letters.report | expect_report letters.txt

# Only the checksum uses the word's last two letters.
grep -v formula word.txt > spare.txt
echo 'formula N 51 28.(A%10)(B%10)(C%10) W 000 03.(D%10)(E%10)(F%10)' >> spare.txt
timeout 10 "$PROGRAM" spare.txt > report
grep -q 'Sign is needed: skipping it leaves over 100,000 locations' report

# The latitude's total is only given as the difference between two others.
printf 'checksum longitude = 13\nchecksum coordinates = 25\n' > implied.txt
grep -v checksum fifteen.txt >> implied.txt
timeout 10 "$PROGRAM" implied.txt > report
grep -v checksum fifteen.report > expected
grep -v checksum report | diff expected -
