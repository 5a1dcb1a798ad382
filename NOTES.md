# Notes

## Open questions about the spec
- **Which digits does "the digit-sum check" add up?** Listings use all the coordinates, one half of
  them, or the answers. The setter says which, and may give several checks.
- **What is a "hint"?** Here it's the rectangle or a digit-sum check: what a solver knows without
  solving anything. One "gives away too much" if withdrawing it alone would close a shortcut.
- **How large is a "small set"?** Up to three stages, unless the setter asks for another number.
- **Where does the true location come from?** The spec doesn't list the answers among the inputs, but
  a solved stage can't be counted without them. So they're required, and they give the true location.

## Rules that must always hold
1. Every location that a solver could still reach is counted, and no other.
2. Different answers that lead to the same coordinates count as one location.
3. If my true location fails any clue, my puzzle is rejected. Otherwise it's in every count.
4. A stage is called skippable only when what's left is within my guessing limit, and no such
   shortcut among the sets that I asked about goes unreported.
5. A stage is said to add nothing only when the other clues leave just one location.
6. A hint is blamed only when withdrawing it would close a shortcut.
