The true location, N 51 28.437 W 000 03.265, survives every clue.
The guessing limit is 10.

Locations that remain
  Skipped          Locations
  Church                   2  shortcut
  Bridge                   8  shortcut
  Cipher                   9  shortcut
  Sudoku                  75
  Church + Bridge         16
  Church + Cipher         51
  Church + Sudoku        446
  Bridge + Cipher         75
  Bridge + Sudoku        600
  Cipher + Sudoku      6,000

Stages
  Church is skippable, in at most 2 guesses.
  Bridge is skippable, in at most 8 guesses.
  Cipher is skippable, in at most 9 guesses.
  Sudoku is needed: skipping it leaves 75 locations.

Shortcuts
  Skipped  Guesses  Without hint 1  Without hint 2  Without any  Opened by
  Church         2               6               5           44  overlapping hints
  Bridge         8               8               8            8  the formula alone
  Cipher         9             100               9          100  hint 1

Hints
  1. checksum coordinates = 46: gives away too much. Withdrawing it closes 1 shortcut.
  2. area: withdrawing it alone closes no shortcut.
  The hints overlap: to close 1 shortcut, withdraw more than one.
