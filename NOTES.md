# Notes

## Rules that must always hold
1. Adding a seed never leaves less ice at the end.
2. Every printed solution freezes the whole pond, with as many seeds as its par, and none of them on reeds.
3. Each cell's time is the first round when its threshold was met.
4. Par is called minimal only when every smaller set of seeds off the reeds has been ruled out. Nobody who keeps off the reeds ever beats a "minimal" or an "at least", whether or not they use the planted seeds.
5. A pocket never freezes from outside: it stays water unless a seed is put in it. The pockets that `play` marks share no cell, so it takes at least as many more seeds as it says.
6. The same drawing and options always give the same output, on any number of cores.
7. `check` says "one solution", and `clue` prints a drawing, only when every other set of as many seeds or fewer has been ruled out.
8. `clue` only turns plain water into reeds of the same threshold. Unless its effort runs out, clearing any reed that it added would let in another solution, as small or smaller.
9. Every planted seed is in the printed solution, at any effort.
10. No seed that `set` chose can be left out of its solution, unless the effort for dropping seeds runs out.

## Other rules that a user would notice
- Seeds have time 0, and all cells freeze at once in each round, so new ice only counts in the next.
- A seed can go on any water cell without reeds, including a current. A cell with fewer water neighbors than its threshold has to be one.
- Reeds can be part of a pocket. Every command refuses a pond that can't freeze, and names the first cell in reading order that never does.
- A file holds one pond, which may be in several pieces. Short rows and blank lines are land. A drawing with no water is refused.
- A drawing may have CR LF line ends and a byte-order mark. `2` and `3` are printed back as `.` and `~`, and a space as `#`.
- `set` and `check` read every drawing before they print any, so one bad drawing means no output. A file may be named twice, but `-` may not. Small ponds are then set side by side, and printed in order, about 16,000 cells at a time.
- `play`, `clue` and `--plant` take seeds in either case, count a repeated one once, and refuse one that's on reeds or isn't on water.
- A search only has to extract a pocket when a whole placement fails. On a basin up to 15 cells across, the sweep rejects bad placements while they're half made, so an ordinary lake may need none.
- `set` drops its spare seeds in reading order, a basin at a time. `check` drops none, so it can say `not settled` where dropping alone makes `set`'s par minimal.
- `set --plant` adds the fewest seeds that it can, even if they leave a planted one unneeded. It needn't prefer a solution that `clue` accepts.
- `clue` refuses seeds that leave water at any effort. After that, it refuses the first seed in reading order that isn't needed.
- `clue` keeps short rows and blank lines as they are, so that every cell keeps its name. Its reeds needn't be the fewest possible.
- `play` looks for small pockets for a second or two, and then marks the rest of the water as large ones.
- Each pond has one effort, which its pieces share, so what an easy piece doesn't need goes to the others. Reading the pond, finding a first solution and printing it are free, and take time in proportion to the pond's size. A narrow basin's sweep gets a head start on top, of at most as much again. A search can overrun by about one step, which may pass over the whole pond. Each command spends the effort like this:

  | Command | First | Then |
  |-|-|-|
  | `set` | The par. | Dropping spare seeds, with a second effort of the same size. |
  | `set --plant` | The seeds to add. | The heading's floor, with what's left. It drops seeds as `set` does. |
  | `check` | The par. | A second solution, with what's left but at least a tenth of the effort. The pieces take equal turns, and if there are too many for a turn each, the smallest go first. |
  | `clue` with no seeds | The search that `set` does. | Dropping the same seeds as `set`, and then the reeds, which share a second effort of the same size. |
  | `clue` with seeds | Whether they're all needed, which is free up to the work of `--effort 30`. | The reeds, with what's left. |
