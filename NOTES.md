# Notes

## Open questions about the spec
There are none.

## Rules that must always hold
1. A count that's shown as a number is exact: it has every location that a solver could still reach,
   and no other. `over` is shown only when more different locations than the ceiling remain.
2. Different answers that lead to the same coordinates count as one location.
3. If my true location fails any clue, my puzzle is rejected. Otherwise it's in every count.
4. A stage is called skippable only when the locations that are left are within my guessing limit,
   and no shortcut among the sets that I asked about goes unreported.
5. A stage is said to add nothing only when the other clues leave just one location.
6. A hint is blamed only when withdrawing it would close a shortcut.
7. The ceiling changes no verdict. Shortcuts, skippable stages, stages that add nothing and blamed
   hints are the same with and without `--exact`.
8. A plan has every remaining location in exactly one search, and no search spans more than the
   patch. So whoever follows it finds my cache.
9. A set is a shortcut exactly when its searches are within the limit, with or without `--exact`.
   With no patch line, each location is its own search.
10. A patch never hides a shortcut.
11. Each row that `--brief` shows has the same figures as it has without `--brief`.
12. The first table's rows and the number that are left out add up to the rows of the full table.
13. A stage is called needed exactly when no shortcut among the sets that I asked about skips it.

## Other rules
- A digit-sum check adds up all the coordinates, one half of them, or the answers. The setter says
  which, and may give several checks.
- A hint is the area or a digit-sum check: what a solver knows without solving anything. One "gives
  away too much" if withdrawing it alone would close a shortcut.
- A "small set" is up to three stages, unless the setter asks for another number.
- The true answers are required, and they give the true location.
- The ceiling is 100,000 different locations, or if that's higher, the guessing limit times the most
  locations that one search can hold. It holds for every count, with hints or without, and `--exact`
  lifts it. So does a product that doesn't fit in 64 bits. Time and memory don't grow with the
  locations beyond it.
- `--brief` leaves out each set that contains a smaller set that isn't a shortcut, unless it's a
  shortcut itself. A shortcut is always shown, even where finding that out takes time.
- With a patch, withdrawing one hint may close a shortcut that's open again with no hints at all.
  That hint is still blamed.
- A formula keeps to one side of the earth, so no search crosses 180°. W 180 is the westernmost
  longitude, and E 180 the easternmost.
- A wrong guess that overflows needn't stop the run, so long as every count is still exact.
- If the formula has no letter, every stage adds nothing, and that's said at once for any ranges.
  No guess is tried then, so none can overflow in a checksum.
- Each longitude at a pole is its own location, for the counts, the searches, the area and the cache
  line.
- A guess leads nowhere if a formula doesn't fit its digits, divides by zero, leaves a remainder after
  any `/`, or takes the digit sum of a negative number. Nor does one that gives 60 minutes or more,
  or goes past 90° or 180°.
- `%` and `//` round toward minus infinity, so `(A-5)%10` is always a digit.
- Letters are A to Z and a to z, and case matters. Each comes from one stage. Ranges include both
  ends, and ranges, answers and checksums aren't negative.
- The hemispheres are fixed by the formula, and can't depend on an answer. An angle of zero is shown
  as N or E.
- A cache on 180° may be written with either letter, E or W.
- The area includes its edges. It runs eastward from its first corner, so it may cross 180°. An
  edge on that meridian counts whether it's written as E 180 or W 180.
- An area that spans more than 180° of longitude is input that can't be used, wherever the true
  location is. One from W 180 to E 180 spans 360°, and one from E 180 to W 180 has no width.
- Lines may come in any order, and `#` starts a comment, except in a stage's name. Hints are numbered
  in the file's order.
- Stage names that only look alike, such as two encodings of an accent, are different names.
- A line ends at LF, CR LF, a lone CR, or any of Unicode's other line breaks.
- "Opened by hint 1 with hint 2" means that withdrawing either would close the shortcut. "Overlapping
  hints" means that it would take withdrawing more than one.
- Brackets may be nested about 1,000 deep. A formula with millions of operators can run out of stack.
