# Reviews

## 2027-01-09, at f7bbebf

### What was tried
- All four commands and `--plant` against a separate brute force, on 5,000 ponds of up to 15 cells:
  pars, maps, pockets, verdicts, refusals and spare reeds.
- 3,000 ponds of up to 45 by 45 or 6 by 120, with every threshold and up to 90% reeds, at efforts 0
  to 2. Answers were played out, and compared with the pond turned on its side, with `check` of
  `clue`'s drawing and, for a fifth of them, with a run on one core.
- 3,000 ponds of up to 10 by 10 at the default effort, which `set`, `check` and `clue` all finished.
- About 40 ponds of a million cells: lines, rings, stripes, pools, lakes and reed beds.
- Odd names, options, line ends and file names, links, pipes, the program's own output as input, and
  a full or closed output.

No answer was wrong, and nothing panicked. There's one bug.

### Bug: `clue` with seeds takes minutes on a large lake, at any effort
This is a lake of 1,000 by 1,000 with a tenth of it currents, whose planted solution is handed to
`clue` as README.md suggests:

    awk 'BEGIN { s = 1; for (r = 0; r < 1000; r++) { for (c = 0; c < 1000; c++) {
      s = s * 16807 % 2147483647; printf "%s", (s % 10 == 9 ? "~" : ".") }; print "" } }' > lake
    pond set lake --plant E5 > page                                # 7 s, par 93624
    pond clue lake --effort 1 $(sed -n 's/^Solution: //p' page)    # 129 s

- **Right answer:** the refusal `G1 isn't needed`, within seconds. README.md says that a million
  cells take up to about 10 seconds, and `--effort 1` asks for about a tenth of one. G1 is only the
  second seed, and `play` shows in 0.2 s that the others freeze the lake. With no seeds, `clue`
  ends in 7 s.
- **What it did:** printed nothing for 129 s on an idle machine, and then that refusal.
- The same lake takes 0.3 s at 250 by 250, and 6 s at 500 by 500. Lakes of a million cells with 1%
  to 20% currents or 2% islands took 65 to 203 s at `--effort 0`, three at a time.

### For the owner to decide
README.md and NOTES.md warn that `clue` may refuse a solution of `set --plant`. The ticket says that
the designer can hand it on, and these cases could hurt one who does.
- **It can be refused when another of the same size would do.** On the pond `.....`, `--plant D1`
  prints A1 C1 D1 E1, and `clue` says that D1 isn't needed. It accepts A1 B1 D1 E1. Nothing tells
  the designer that such a solution exists. Should `set` prefer it? The README's own
  `--plant B2,B3` on the brook is refused too.
- **In a large pond, the unneeded seed can be one that `set` added.** NOTES.md only mentions planted
  ones. Take `draw 100 100 '.......~~#'` from test/large.sh. `--plant E5` prints par 1512, and
  `clue` says that AJ47 isn't needed, so 1511 would do. With two planted seeds, this happened on 8 of
  12 such ponds at the default effort, and on none of 48 from 6 to 40 across. `clue` only drops such
  seeds when it's given none, and then it knows nothing of the planted ones. Should `set` drop them?
