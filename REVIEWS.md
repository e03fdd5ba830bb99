# Reviews

## 2027-01-09, at f7bbebf

### What was tried
- All four commands and `--plant` against a separate brute force, on 5,000 ponds of up to 15 cells:
  pars, maps, pockets, verdicts, refusals and spare reeds.
- 3,000 ponds of up to 45 by 45 or 6 by 120, with every threshold and up to 90% reeds, at efforts 0
  to 2. Answers were played out, and compared with the pond turned on its side, with `check` of
  `clue`'s drawing and, for a fifth of them, with a run on one core.
- 3,000 ponds of up to 10 by 10 at the default effort, which `set`, `check` and `clue` all finished.
- About 40 ponds of a million cells: lines, rings, stripes, pools, lakes and reed beds.
- Odd names, options, line ends and file names, links, pipes, the program's own output as input, and
  a full or closed output.

No answer was wrong, and nothing panicked. There's one bug.

### Bug: `clue` with seeds takes minutes on a large lake, at any effort
This is a lake of 1,000 by 1,000 with a tenth of it currents, whose planted solution is handed to
`clue` as README.md suggests:

    awk 'BEGIN { s = 1; for (r = 0; r < 1000; r++) { for (c = 0; c < 1000; c++) {
      s = s * 16807 % 2147483647; printf "%s", (s % 10 == 9 ? "~" : ".") }; print "" } }' > lake
    pond set lake --plant E5 > page                                # 7 s, par 93624
    pond clue lake --effort 1 $(sed -n 's/^Solution: //p' page)    # 129 s

- **Right answer:** the refusal `G1 isn't needed`, within seconds. README.md says that a million
  cells take up to about 10 seconds, and `--effort 1` asks for about a tenth of one. G1 is only the
  second seed, and `play` shows in 0.2 s that the others freeze the lake. With no seeds, `clue`
  ends in 7 s.
- **What it did:** printed nothing for 129 s on an idle machine, and then that refusal.
- The same lake takes 0.3 s at 250 by 250, and 6 s at 500 by 500. Lakes of a million cells with 1%
  to 20% currents or 2% islands took 65 to 203 s at `--effort 0`, three at a time.

### For the owner to decide
README.md and NOTES.md warn that `clue` may refuse a solution of `set --plant`. The ticket says that
the designer can hand it on, and these cases could hurt one who does.
- **It can be refused when another of the same size would do.** On the pond `.....`, `--plant D1`
  prints A1 C1 D1 E1, and `clue` says that D1 isn't needed. It accepts A1 B1 D1 E1. Nothing tells
  the designer that such a solution exists. Should `set` prefer it? The README's own
  `--plant B2,B3` on the brook is refused too.
- **In a large pond, the unneeded seed can be one that `set` added.** NOTES.md only mentions planted
  ones. Take `draw 100 100 '.......~~#'` from test/large.sh. `--plant E5` prints par 1512, and
  `clue` says that AJ47 isn't needed, so 1511 would do. With two planted seeds, this happened on 8 of
  12 such ponds at the default effort, and on none of 48 from 6 to 40 across. `clue` only drops such
  seeds when it's given none, and then it knows nothing of the planted ones. Should `set` drop them?

## 2027-01-09, second review, at 7699325
The code hasn't changed since the review above, so its bug and its two questions are still open.

### What was tried
- 2,500 ponds of 54 to 324 cells, too large for a brute force. `--plant` was compared with `set` of
  the water that the planted seeds leave, and `clue`'s refusals with a separate growth. About 4,500
  of its reeds were cleared one at a time, and the drawing given to `check`.
- All four commands on those ponds against the build from before `--plant`. They print the same.
- About 360 patterned ponds of 160,000 cells: tiles, diagonals, blocks, gradients and frames. At
  `--effort 3`, no command took over 5 s or 250 MB. Also staircases and nested Ls of a million
  cells, and an L with arms of 100,000.
- Efforts of 300 to 15,000, for time and memory, and still lakes with a few planted seeds or currents.
- Many lakes in one drawing, and a book of 6,000 files, each compared with its ponds one at a time.

No answer was false, and nothing panicked. There's one new bug, which is milder than the one above.

### Bug: a drawing of many easy lakes isn't settled in minutes, though each takes 10 ms
NOTES.md lets a pond be in several pieces. This is one lake 15 times, with `draw` from test/cores.sh:

    draw 30 12 '.........~' 33 > lake
    for i in $(seq 15); do cat lake; echo; done > chain
    pond set lake                    # 0.01 s, par 30 (minimal)
    pond set chain --effort 10000    # 321 s

- **Right answer:** `par 450 (minimal)`, within a second or so, since the lakes don't touch. With 14
  copies, it's `par 420 (minimal)` in 0.12 s, and `check` is as quick.
- **What it did:** searched for over 5 minutes, and printed
  `par 450 (best found; it takes at least 449)`. At the default effort, `check chain` says
  `not settled`. The heading is true and the effort is kept, but README.md gives no such limit.
- The lakes needn't be alike. Twenty of that size (states 3, 4, 5, 8, 9, 11 to 15, 18, 20, 24, 25,
  28, 32, 33, 38, 40 and 43) are all settled in 0.9 s as separate files. As one drawing, they still
  weren't after 249 s at `--effort 15000`.
- It can raise the par too. `draw 14 14 '....~'` with states 1 to 20 gives pars that add up to 477,
  in 0.5 s. As one drawing, the default effort prints 480, and `--effort 300` takes 4 s to
  print 477.

### For the owner to decide
README.md warns of the first three in general terms. These cases could still hurt a user.
- **A player can beat a large pond's par just by leaving seeds out.** On `draw 200 200 '.........~' 1`,
  `set` prints par 2344, and 2,181 of those same seeds freeze the lake. The review above saw unneeded
  seeds with `--plant`, but they don't depend on it. Should `set` always drop them?
- **One planted seed can cost a still lake its "minimal" for no need.** On 300 by 300,
  `--plant GY295` prints par 301, even after 75 s at `--effort 3000`. `play` accepts 300 seeds, on
  the diagonals from GY295 to A89, GZ88 to KI1 and KJ296 to KN300. At the default effort, one random
  seed did this 3 times in 20 at 100 by 100, and never in 20 at 60 by 60.
- **`play`'s "at least" falls as a pond grows, from well below a million cells.** With no seeds, on
  squares of currents, it says 434 at 40 across, 370 at 60, 113 at 100 and 32 at 200. There,
  `set --effort 0` shows at once that it takes at least 13,467. Should `play` give that count too?
- **`check` can miss an easy second solution behind a hard piece.** A row of 3,001 `.`, a blank line
  and a 2 by 2 pool is `not settled`. With the pool on top, it's `more than one solution` at once.
  Should the pieces share the effort?
