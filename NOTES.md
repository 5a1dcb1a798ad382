# Notes

## Rules that must always hold
1. A count that's shown as a number is exact: it has every location that a solver could still reach,
   and no other, and answers that lead to the same coordinates count once. `over` is shown only when
   more different locations than the ceiling remain.
2. If the true location fails any clue, the puzzle is rejected. Otherwise it's in every count.
3. A set is a shortcut exactly when its searches are within the guessing limit, and no shortcut among
   the sets that were asked about goes unreported. With no patch line each location is its own
   search, and a patch never hides a shortcut. The ceiling changes none of this, nor any stage's
   verdict, nor which hints are blamed.
4. A stage is said to add nothing only when the other clues leave just one location. It's called
   skippable only when the locations that are left are within the guessing limit, and needed exactly
   when no shortcut among the sets that were asked about skips it.
5. A hint is blamed only when withdrawing it would close a shortcut.
6. A plan has every remaining location in exactly one search, and no search spans more than the
   patch. So whoever follows it finds the cache.
7. Each row that `--brief` shows has the same figures as in the full table, and those rows and the
   number that are left out add up to the full table's rows.

## Other rules
### The puzzle file
- Lines may come in any order, and `#` starts a comment, except in a stage's name. Hints are numbered
  in the file's order.
- A line ends at LF, CR LF, a lone CR, or any of Unicode's other line breaks.
- Stage names that only look alike, such as two encodings of an accent, are different names.
- Letters are A to Z and a to z, and case matters. Each comes from one stage. Ranges include both
  ends, and ranges, answers and checksums aren't negative.
- Brackets may be nested about 1,000 deep. A formula with millions of operators can run out of stack.

### Formulas
- `%` and `//` round toward minus infinity, so `(A-5)%10` is always a digit.
- Answers lead nowhere if a formula doesn't fit its digits, divides by zero, leaves a remainder after
  any `/`, or takes the digit sum of a negative number. Nor do those that give 60 minutes or more, or
  go past 90° or 180°.
- If the formula has no letter, every stage adds nothing, and that's said at once for any ranges.

### Places
- The hemispheres are fixed by the formula, and can't depend on an answer. So no search crosses 180°:
  W 180 is the westernmost longitude, and E 180 the easternmost. An angle of zero is shown as N or E.
- A cache or an area's edge on 180° may be written with either letter, E or W.
- The area includes its edges. One that spans more than 180° of longitude is input that can't be
  used, wherever the true location is. From W 180 to E 180 is 360°, and from E 180 to W 180 is 0°.
- Each longitude at a pole is its own location, for the counts, the searches, the area and the cache
  line.

### The report
- With a patch, withdrawing one hint may close a shortcut that's open again with no hints at all.
  That hint is still blamed.
- The ceiling holds for every count, with hints or without. It's lifted if the limit times the most
  locations that one search can hold doesn't fit in 64 bits.
