# Notes

## Open questions about the spec
- **Does every search have to extract pockets?** Taken as no. Each search runs its placements by bit-sliced growth, shrinks the water that a failed one leaves to a pocket, and makes later ones touch it. But on a basin up to 15 cells across, the sweep rejects bad placements while they're half made, so on an ordinary lake its first whole placement works and no pocket is extracted. A prototype that learned only from extracted pockets took about 100 times as many steps.
- **Which cells are neighbors?** SPEC.md doesn't say. Here they are the four that share a side, and land never counts as ice.
- **How many neighbors are enough?** Still water needs 2 and a current needs 3. A designer can give any cell a threshold from 1 to 4.
- **Does the program invent ponds?** No. "A designer draws the pond", so it sets one puzzle for each drawing that it's given.
- **Does finding `clue`'s seeds come out of the effort for its reeds?** Taken as no. With no seeds, it spends up to `--effort` on the solution that `set` prints, and then up to as much again on the reeds. Otherwise a pond that `set` can't settle would never get a drawing.

## Rules that must always hold
1. Adding a seed never leaves less ice at the end.
2. Every printed solution freezes the whole pond, with as many seeds as its par, and none of them on reeds.
3. Each cell's time is the first round when its threshold was met.
4. Par is called minimal only when every smaller set of seeds off the reeds has been ruled out. Nobody who keeps off the reeds ever beats a "minimal" or an "at least", whether or not they use the planted seeds.
5. A pocket never freezes from outside: it stays water unless a seed is put in it. The pockets that `play` marks share no cell, so it takes at least as many more seeds as it says.
6. The same drawing and options always give the same output, on any number of cores.
7. `check` says "one solution", and `clue` prints a drawing, only when every other set of as many seeds or fewer has been ruled out.
8. `clue` only turns plain water into reeds of the same threshold. Unless its effort runs out, clearing any reed that it added would let in another solution, as small or smaller.
9. Every planted seed is in the printed solution, at any effort.
10. No seed that `set` chose can be left out of its solution, unless the effort for dropping seeds runs out.

## Other rules that a user would notice
- Seeds have time 0, and all cells freeze at once in each round, so new ice only counts in the next.
- A seed can go on any water cell without reeds, including a current. A cell with fewer water neighbors than its threshold has to be one.
- Reeds freeze and help their neighbors like any water, and can be part of a pocket. If seeding all of the plain water doesn't freeze a pond, every command refuses it, and names the first cell in reading order that never freezes.
- A file holds one pond, which may be in several pieces. Short rows and blank lines are land. A drawing with no water is refused.
- A drawing may have CR LF line ends and a byte-order mark. `2` and `3` are printed back as `.` and `~`, and a space as `#`.
- `set` and `check` read every drawing before they print any, so one bad drawing means no output. A file may be named twice, but `-` may not. Small ponds are then set side by side, and printed in order, about 16,000 cells at a time.
- Effort is counted in work and not by the clock, so a slower machine takes longer and gives the same puzzle. A narrow basin's sweep gets a head start on top of that, of at most as much again. `--effort 0` prints the first solution that's found.
- The pieces of one drawing share its effort, and what an easy piece doesn't need goes to the others. If they need well under the effort when set apart, they're settled together, however many there are.
- Effort doesn't count reading a pond, finding that first solution or printing it, which take time in proportion to the pond's size. After that, each search can go over the effort by about one step, and a step may pass over the whole pond.
- After its search, `set` drops its spare seeds in reading order, a basin at a time. That has an effort of its own, as large as the search's, so `--effort 0` drops none. `check` doesn't drop any, since it only goes on from a par that the search has settled.
- A puzzle may have other solutions with the same par. `set` prints one, and `check` at most two.
- `check` has one effort for each pond, which it spends first on the par and then on looking for a second solution. Once the par is settled, it has at least a tenth of the effort for that, and the pieces take equal turns, so a hard one doesn't hide an easy one's second solution. If there are too many for a turn each, the smallest go first.
- `set --plant` has one effort for its searches too, which it spends first on the seeds to add and then on the heading's floor.
- A par that planted seeds raise reads "best found", even if no fewer seeds could be added, since the player needn't use them.
- `set --plant` adds the fewest seeds that it can, even if they leave a planted one unneeded. `clue` refuses such a solution, and `set` needn't prefer one that it accepts.
- `play`, `clue` and `--plant` take seeds in either case, count a repeated one once, and refuse one that's on reeds or isn't on water.
- `clue` refuses seeds that leave water at any effort, and then seeds that aren't all needed. Looking for the first of those is free up to the work of `--effort 30`, and the rest comes out of the effort for the reeds. With no seeds, it drops the same spare ones as `set`, which counts toward the effort for the reeds.
- `clue` keeps short rows and blank lines as they are, so that every cell keeps its name. Its reeds needn't be the fewest possible.
- `play` looks for small pockets for a second or two. In a very large pond, it then marks the rest of the water as large ones, so its "at least" is true but low.
