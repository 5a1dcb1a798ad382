#!/bin/sh
# Runs the built program, $PROGRAM, on puzzles of a real size.
set -eu

expect_line() {
  grep -qE -- "$1" report || { echo "expected '$1' in:"; cat report; exit 1; }
}

# Every guess gives a different location, so there are a million to keep apart.
cat > dense.txt <<'END'
stage One: A in 0..9 = 1, B in 0..9 = 2
stage Two: C in 0..9 = 3, D in 0..9 = 4
stage Three: E in 0..9 = 5, F in 0..9 = 6
formula N 51 28.ABC W 000 03.DEF
limit 10
END
"$PROGRAM" dense.txt --exact > report
expect_line '^  One \+ Two \+ Three +1,000,000$'

# There are a million million guesses here, so this only ends if equivalent ones are merged.
cat > wide.txt <<'END'
stage One: A in 0..9999 = 1843
stage Two: B in 0..9999 = 1066
stage Three: C in 0..9999 = 2001
formula N 51 28.(sum(A)%10)(B%10)7 W 000 03.26((sum(A)+sum(C))%10)
limit 10
END
"$PROGRAM" - < wide.txt > report
expect_line '^  One \+ Two \+ Three +1,000$'

# The wide letter's guesses have to stay merged, however many branches lie below each of them.
cat > wide_and_dense.txt <<'END'
stage One: A in 0..99999 = 1843
stage Two: B in 0..9 = 1, C in 0..9 = 2
stage Three: D in 0..9 = 3, E in 0..9 = 4, F in 0..9 = 5
formula N 51 28.(A%10)BC W 000 03.DEF
limit 10
END
timeout 60 "$PROGRAM" wide_and_dense.txt --exact > report
expect_line '^  One \+ Two \+ Three +1,000,000$'

# There are ten thousand million guesses here, so this only ends if the area cuts them short.
cat > minutes.txt <<'END'
stage One: A in 0..9 = 2, B in 0..9 = 8, C in 0..9 = 4
stage Two: D in 0..9 = 3, E in 0..9 = 7, F in 0..9 = 0
stage Three: G in 0..9 = 3, H in 0..9 = 2, I in 0..9 = 6, J in 0..9 = 5
formula N 51 AB.CDE W 000 FG.HIJ
checksum coordinates = 46
area N 51 27.000 W 000 05.000 to N 51 29.000 W 000 02.000
limit 10
END
timeout 60 "$PROGRAM" minutes.txt --exact > report
expect_line '^  One \+ Two \+ Three +328,026$'

code=0
echo 'checksum latitude = 1' | cat dense.txt - | "$PROGRAM" - > report 2> errors || code=$?
test "$code" = 1
test ! -s report
grep -q 'the puzzle is rejected' errors

# A report that can't be written mustn't look like a success.
if [ -c /dev/full ]; then
  code=0
  "$PROGRAM" dense.txt --skip 1 > /dev/full 2> errors || code=$?
  test "$code" = 3
  grep -q 'the report is incomplete' errors
fi
