# Each stage gives one or more letters: the range that a solver would try, and the true answer.
stage Church: A in 1700..2000 = 1843
stage Bridge: B in 0..9 = 4
stage Cipher: C in 1..26 = 12, D in 1..26 = 11
stage Sudoku: E in 0..999 = 265

formula  N 51 2(A%10+5).B(C-9)(D-B) W 000 0(sum(A)-13).(E:3)
checksum coordinates = 46
area     N 51 27.000 W 000 05.000 to N 51 29.000 W 000 02.000
cache    N 51 28.437 W 000 03.265
limit    10
