#!/bin/sh
# These puzzles only end in time if their counts stop at the ceiling.
set -eu

# Skipping all three stages leaves 3,600 million locations.
cat > no_hints.txt <<'END'
stage Gate: A in 0..9 = 2, B in 0..9 = 8, C in 0..9 = 4
stage Well: D in 0..9 = 3, E in 0..9 = 7, F in 0..9 = 0
stage Tower: G in 0..9 = 3, H in 0..9 = 2, I in 0..9 = 6, J in 0..9 = 5
formula N 51 AB.CDE W 000 FG.HIJ
limit 10
END
timeout 20 "$PROGRAM" no_hints.txt > report
diff - report <<'END'
The true location, N 51 28.437 W 000 03.265, survives every clue.
The guessing limit is 10.

Locations that remain
  Skipped                 Locations
  Gate                          600
  Well                          600
  Tower                      10,000
  Gate + Well          over 100,000
  Gate + Tower         over 100,000
  Well + Tower         over 100,000
  Gate + Well + Tower  over 100,000

Stages
  Gate is needed: skipping it leaves 600 locations.
  Well is needed: skipping it leaves 600 locations.
  Tower is needed: skipping it leaves 10,000 locations.

Shortcuts
  There are none.
END

# The area keeps most counts small, but each shortcut is also counted without it.
cat > all_letters.txt <<'END'
stage One: A in 0..9 = 5, B in 0..9 = 1, C in 0..9 = 2
stage Two: D in 0..9 = 8, E in 0..9 = 4, F in 0..9 = 3
stage Three: G in 0..9 = 7, H in 0..9 = 0, I in 0..9 = 0
stage Four: J in 0..9 = 0, K in 0..9 = 0, L in 0..9 = 3
stage Five: M in 0..9 = 2, N in 0..9 = 6, O in 0..9 = 5
formula N AB CD.EFG W HIJ KL.MNO
area N 51 27.000 W 000 05.000 to N 51 29.000 W 000 02.000
limit 30
END
timeout 20 "$PROGRAM" all_letters.txt > report
diff - report <<'END'
The true location, N 51 28.437 W 000 03.265, survives every clue.
The guessing limit is 30.

Locations that remain
  Skipped                 Locations
  One                             1  shortcut
  Two                           200
  Three                          10  shortcut
  Four                            3  shortcut
  Five                        1,000
  One + Two                     200
  One + Three                    10  shortcut
  One + Four                      3  shortcut
  One + Five                  1,000
  Two + Three                 2,001
  Two + Four                    600
  Two + Five           over 100,000
  Three + Four                   30  shortcut
  Three + Five               10,000
  Four + Five                 3,001
  One + Two + Three           2,001
  One + Two + Four              600
  One + Two + Five     over 100,000
  One + Three + Four             30  shortcut
  One + Three + Five         10,000
  One + Four + Five           3,001
  Two + Three + Four          6,003
  Two + Three + Five   over 100,000
  Two + Four + Five    over 100,000
  Three + Four + Five        30,010

Stages
  One adds nothing: the other clues already leave one location.
  Two is needed: skipping it leaves 200 locations.
  Three is skippable, in at most 10 guesses.
  Four is skippable, in at most 3 guesses.
  Five is needed: skipping it leaves 1,000 locations.

Shortcuts
  Skipped             Guesses  Without hint 1  Opened by
  One                       1             540  hint 1
  Three                    10             180  hint 1
  Four                      3             600  hint 1
  One + Three              10          97,200  hint 1
  One + Four                3    over 100,000  hint 1
  Three + Four             30    over 100,000  hint 1
  One + Three + Four       30    over 100,000  hint 1

Hints
  1. area: gives away too much. Withdrawing it closes 7 shortcuts.
END

# A's lowest answers give 70 and 60 minutes, so the first 2,000 million combinations lead nowhere.
sed 's/A in 0..9 = 2/A in 0..9 = 5/; s/AB.CDE/(7-A)B.CDE/' no_hints.txt > dead_start.txt
timeout 10 "$PROGRAM" dead_start.txt > report
"$PROGRAM" no_hints.txt | diff - report
