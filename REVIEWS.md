# Reviews

## 2027-01-07, at e208463

Two bugs, both of speed. I found no wrong count, verdict or plan, and no crash.

### What I tried
- 46,000 random puzzles against a brute force of my own, each with `--plan`, and with `--brief` and
  without. They had up to six stages and three hints, every operator and hemisphere, and patches of
  1 to 100 m or none. Every word and figure matched. None of them reached the ceiling.
- The example cut short at every byte, 4,000 damaged copies of it, a puzzle given twice, a report
  piped back in, UTF-16, a byte order mark, a folder and a full disk.
- Odd stage names, the largest limit and `--skip`, deep brackets and 300,000 operators.
- Timings of 64 puzzles of ten or fifteen letters with checksums, at random places from N 50 to 55
  and W 0 to 4, and of over 500 variants of the ticket's slow puzzle with `--brief` and a patch.

### Bug 1: digit-sum checks can make a puzzle of single digits take many minutes
With no options, for a cache at N 54 10.101 W 002 15.050:

    stage S0: A in 0..9 = 5, B in 0..9 = 4, C in 0..9 = 1, D in 0..9 = 0, E in 0..9 = 1
    stage S1: F in 0..9 = 0, G in 0..9 = 1, H in 0..9 = 0, I in 0..9 = 0, J in 0..9 = 2
    stage S2: K in 0..9 = 1, L in 0..9 = 5, M in 0..9 = 0, N in 0..9 = 5, O in 0..9 = 0
    formula N AB CD.EFG W HIJ KL.MNO
    limit 5
    checksum latitude = 12
    checksum longitude = 13

**Right:** a report within seconds. README.md says that a puzzle with all fifteen digits as letters
"takes under a second, or a few with a checksum". Its rows are 1,209, 10, 1,219, 87,080,
over 100,000, 84,404 and over 100,000.

**Seen:** no output in 7 minutes, when I stopped it. With `--skip 2` there was none in 100 s. It
takes 0.2 s without the checksums, or with `--brief`.

That was the worst of the 64, but ten of them took over 25 s. For example:
- The same stages and formula, for N 50 04.340 W 002 45.735, with just
  `checksum A+B+C+D+E+F+G+H+I+J+K+L+M+N+O = 42`, took 65 s, though every set of two or three stages
  is over the ceiling. With the same clue written as `checksum coordinates = 42`, it took 9 s.
- `N 51 AB.CDE W 002 FG.HIJ`, for N 51 30.312 W 002 44.017, with the stages ABCD, EFG and HIJ and a
  checksum on each half, took 38 s.

### Bug 2: with a patch, `--brief` can spend minutes on the rows that it leaves out
With `--brief`:

    stage Phone box: A in 0..99999 = 1191
    stage Hydrant: B in 0..99999 = 6231
    stage Lamp post: C in 0..99999 = 3233
    formula N 51 28.6((A*B+C)%100:2) W 000 03.5((A+B*C)%100:2)
    patch 40
    limit 10

**Right:** at once, three rows of 100 locations and 15 searches, and `4 larger sets are left out.`
No stage is a shortcut. The ticket asked for `--brief` to end the wait when "each stage alone was at
once shown to be needed", and says that it works with a patch.

**Seen:** no output in 7 minutes, when I stopped it. It takes 0.2 s without the patch line, or with
`--skip 1`. With the ranges 0..9999, as in the ticket, it gives that report after 6.5 s.

README.md warns of this, and it's the price of the open question in NOTES.md, which doesn't mention
the time. It isn't rare: with this formula, four-digit answers and a round limit below every stage's
searches, 32 of 130 puzzles took over 1.5 s.

### For the owner to decide
README.md or NOTES.md allows each of these. I tried them, and they could hurt a setter.
1. **A stage can be called needed though a shortcut skips it.** This puzzle's report says
   `Gate is needed`, at 6 searches, and lists Gate + Well as a shortcut of 4. Those 4 searches cover
   all of Gate's locations. Should the stage's line say so?

       stage Gate: A in 0..6 = 0
       stage Well: B in 0..1 = 1
       formula N 00 00.00((A+5)//6*(2+A%2)+(6-A)//6*B) E 000 00.0(A//2%3)0
       patch 2
       limit 4

2. **Two stages can each "add nothing", though you can't drop both.** With
   `N 51 28.4AB`, a stage for each letter and `checksum A+B = 3`, each adds nothing, and together
   they leave 4 locations. Under `--skip 1`, the report has no row to show that.
3. **A search can be wider in metres than the patch, far from the cache's latitude.** With
   `formula N A0 00.000 E 010 00.0(B:2)`, one stage of `A in 0..7 = 7, B in 0..28 = 3`, `patch 20`
   and `limit 8`, the stage "can be swept" in 8 searches. The one on the equator is 52 m wide.
4. **Each `/` has to come out even by itself.** `(A/2+B/2)` leads nowhere when both are odd, though
   a solver's calculator gives a digit. So `N 51 28.43(A/2+B/2) W 000 03.26A`, with both letters in
   0..9, counts 25 locations where that solver has 50, and is a shortcut under `limit 30`.
5. **Three years in one formula take a minute.** `N 51 28.((A+B+C)%1000:3) W 000 03.((A*B-C)%1000:3)`
   with the stages' answers 1843, 1907 and 1788, each in 1000..2025, `checksum coordinates = 47` and
   `limit 5` took 66 s, with no sign of progress. With `--brief` it took 0.2 s.

## 2027-01-07, a second review, at c3575c8

Two more bugs, both of speed. I found no wrong count, verdict or plan, and no crash. The code hasn't
changed since the review above, so its bugs and questions stand.

### What I tried
- The ceiling, which that review's random puzzles didn't reach: 600 puzzles of two stages against a
  brute force of my own, each with `--plan`, with and without `--exact` and `--brief`. Before hints,
  they left 99,999, 100,000 or up to 360,000 locations, and 94 passed the ceiling. They had limits at
  the edge of a shortcut and of a patch's ceiling, in every hemisphere, and at 0°, 60°, 80° and 89°.
  Both tables and every plan matched.
- About 80 odd lines: coordinates as they're pasted from a listing, letters named N, E and W or
  s, u and m, comments, negative values, the ends of 64 bits, and repeated lines. Each was read
  rightly or refused.
- Links, named pipes, input that comes 75 s late, odd file names and misused options.
- A hint given twice and 51 times, a stage that nothing uses, and 52 stages.
- Timings of about 35 puzzles with a word's letter values, or with answers that fill whole fields.

### Bug 1: the order of the letters in a sum can turn an instant report into many minutes
With no options, for a digit and the word WINDMILL:

    stage Bench: A in 0..9 = 4
    stage Sign: B in 1..26 = 23, C in 1..26 = 9, D in 1..26 = 14, E in 1..26 = 4, F in 1..26 = 13, G in 1..26 = 9, H in 1..26 = 12, I in 1..26 = 12
    formula N 51 28.(A+B+C+D+E+F+G+H+I:3) W 000 03.26A
    limit 10

**Right:** at once, rows of 10, 201 and 2,010. The program prints just that in 0.01 s when the sum is
written `B+C+D+E+F+G+H+I+A`. README.md says that "guesses that come to the same thing are merged",
and nothing tells a setter that the order matters.

**Seen:** no output in 7 minutes, when I stopped it.

`--brief --skip 1` avoids it here, but one stage is enough, and then no option can help:
- With A moved to the front of Sign's line, there was no output in 100 s.
- With one stage of A to F, each in 1..26, `N 51 28.(F+A+B+C+D+E:3) W 000 03.265` took 25 s for its
  151 locations. With seven or eight letters there was no output in 60 s. With the sum in
  alphabetical order, each took under 0.01 s.

### Bug 2: with a small area, narrower ranges can make a run far slower
With no options, for answers that are the degrees, the minutes and their decimals:

    stage a: A in 0..90 = 51, B in 0..59 = 28
    stage b: C in 0..999 = 437, D in 0..180 = 0
    stage c: E in 0..59 = 3, F in 0..999 = 265
    formula N (A:2) (B:2).(C:3) W (D:3) (E:2).(F:3)
    limit 10
    area N 51 28.300 W 000 03.400 to N 51 28.600 W 000 03.100
    checksum A+B+C+D+E+F = 784

**Right:** a report within seconds. The area holds only 90,601 places, and README.md says that
guesses "that can't reach the area are dropped early".

**Seen:** the report, whose largest row is 299, after 100 s. Without the checksum it takes 22 s, but
only 0.04 s once every range is *widened* to 0..999. So README.md's advice to narrow the ranges makes
this one 500 times slower. With the checksum, the stages ABC and DEF and the area of
examples/mill.txt, it's 46 s with the ranges above, and 1.3 s with the wide ones.

### For the owner to decide
README.md or NOTES.md allows each of these. I tried them, and they could hurt a setter.
1. **A checksum of the answers can cost minutes, and `--brief` doesn't help.** This took 209 s, and
   0.03 s without its checksum. With `--brief` there was no output in 100 s.

       stage North: A in 0..99999 = 28437
       stage West: B in 0..99999 = 3265
       formula N 51 (A//1000:2).(A%1000:3) W 000 (B//1000:2).(B%1000:3)
       checksum A+B = 31702
       limit 10

   Or take one stage with WINDMILL as A to H, each in 1..26, and
   `N 51 28.4((A+E)%10)((B+F)%10) W 000 03.2((C+G)%10)((D+H)%10)`. That takes 0.5 s. With
   `checksum A+B+C+D+E+F+G+H = 96`, which leaves 1,000 locations, there was no output in 7 minutes.
2. **A hint that gives a stage's answer away can go unblamed.** With `A in 0..9 = 4`,
   `N 51 28.43A W 000 03.265`, `checksum coordinates = 43` and `limit 10`, the checksum cuts ten
   locations to one, so the stage adds nothing. The report puts that shortcut down to "the formula
   alone", since ten is within the limit too. Should the hint's line say what it gives away?
3. **A stage that nothing uses inflates a hint's total.** With `N 51 28.4AB`, a stage for each digit,
   `checksum A+B = 7` and `limit 5`, the checksum opens 2 shortcuts. Add a decoy stage, and
   withdrawing it "closes 4 shortcuts", as each is counted again with the decoy.
