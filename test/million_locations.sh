#!/bin/sh
# Counts a million different locations, groups them into searches, and lists those in a plan.
set -eu
. "$(dirname "$0")/helpers.sh"

# The plan has to have this many searches and locations, and the cache once.
expect_plan() {
  totals=$(awk '/^    N / { searches++; gsub(",", "", $7); locations += $7 }
    /with the cache$/ { caches++ } END { print searches, locations, caches }' report)
  test "$totals" = "$1 $2 1" || { echo "expected a plan of $1 $2 1, but got $totals"; exit 1; }
}

# Every combination of answers gives a different location, so there are a million to keep apart.
cat > digits.txt <<'END'
stage One: A in 0..9 = 1, B in 0..9 = 2
stage Two: C in 0..9 = 3, D in 0..9 = 4
stage Three: E in 0..9 = 5, F in 0..9 = 6
formula N 51 28.ABC W 000 03.DEF
limit 10
END
"$PROGRAM" digits.txt --exact > report
expect_line '^  One \+ Two \+ Three +1,000,000$'

# These are 1,000 by 1,000 locations, side by side.
cat > dense.txt <<'END'
stage All: A in 0..999 = 437, B in 0..999 = 265
formula N 51 28.(A:3) W 000 03.(B:3)
END

# The largest patch holds 54 by 87 of them, so they take 19 strips of 12 searches.
printf 'patch 100\nlimit 228\n' | cat dense.txt - | timeout 60 "$PROGRAM" - --plan > report
expect_line '^  All +1,000,000 +228  shortcut$'
expect_plan 228 1000000

printf 'patch 100\nlimit 212\n' | cat dense.txt - | timeout 60 "$PROGRAM" - > report
expect_line '^  All +over 995,976 +over 212$'

printf 'patch 100\nlimit 212\n' | cat dense.txt - | timeout 60 "$PROGRAM" - --exact > report
expect_line '^  All +1,000,000 +228$'

# The smallest holds just one.
printf 'patch 1\nlimit 1000000\n' | cat dense.txt - | timeout 60 "$PROGRAM" - --plan > report
expect_line '^  All is skippable, in at most 1,000,000 guesses\.$'
expect_plan 1000000 1000000
