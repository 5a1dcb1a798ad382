# Notes

## Open questions about the spec
- **Which digits does "the digit-sum check" add up?** Listings use all the coordinates, one half of
  them, or the answers. The setter says which, and may give several checks.
- **What is a "hint"?** Here it's the rectangle or a digit-sum check: what a solver knows without
  solving anything. One "gives away too much" if withdrawing it alone would close a shortcut.
- **How large is a "small set"?** Up to three stages, unless the setter asks for another number.
- **Where does the true location come from?** The spec doesn't list the answers among the inputs, but
  a solved stage can't be counted without them. So they're required, and they give the true location.
- **Must a shortcut's counts without its hints be exact?** Here they are, and nothing caps a run. With
  all fifteen digits as letters in five stages, they take about 90 seconds and 2 GB, and wider stages
  can use up the memory. They could stop at, say, "over 1,000,000", which would change no verdict
  under a smaller limit.
- **Is a pole one location?** The spec merges answers that give "the same coordinates", so here each
  longitude at a pole is its own location, for the counts, the area and the cache line. If they were
  one, a stage that only gives the longitude there would add nothing.
- **May an area be wider than 180°?** Here it may. So corners that are given east side first mean the
  rest of the way around the earth, and a true location east or west of the intended rectangle is
  accepted. Refusing such an area would catch that slip.

## Rules that must always hold
1. Every location that a solver could still reach is counted, and no other.
2. Different answers that lead to the same coordinates count as one location.
3. If my true location fails any clue, my puzzle is rejected. Otherwise it's in every count.
4. A stage is called skippable only when what's left is within my guessing limit, and no such
   shortcut among the sets that I asked about goes unreported.
5. A stage is said to add nothing only when the other clues leave just one location.
6. A hint is blamed only when withdrawing it would close a shortcut.

## Other rules
- A guess leads nowhere if a formula doesn't fit its digits, divides by zero, leaves a remainder after
  any `/`, or takes the digit sum of a negative number. Nor does one that gives 60 minutes or more,
  or goes past 90° or 180°.
- `%` and `//` round toward minus infinity, so `(A-5)%10` is always a digit.
- Letters are A to Z and a to z, and case matters. Each comes from one stage. Ranges include both
  ends, and ranges, answers and checksums aren't negative.
- The hemispheres are fixed by the formula, and can't depend on an answer. An angle of zero is shown
  as N or E.
- A cache on 180° may be written with either letter, E or W.
- The area includes its edges. It runs eastward from its first corner, so it may cross 180°. An
  edge on that meridian counts whether it's written as E 180 or W 180, and an area from W 180 to
  E 180 goes all the way around.
- Lines may come in any order, and `#` starts a comment, except in a stage's name. Hints are numbered
  in the file's order.
- A line ends at LF, CR LF, a lone CR, or any of Unicode's other line breaks.
- "Opened by hint 1 with hint 2" means that withdrawing either would close the shortcut. "Overlapping
  hints" means that it would take withdrawing more than one.
- Brackets may be nested about 1,000 deep. A formula with millions of operators can run out of stack.
