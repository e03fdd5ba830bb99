# Notes

## Open questions about the spec
- **Which cells are neighbors?** SPEC.md doesn't say. Here they are the four that share a side, and land never counts as ice.
- **How many neighbors are enough?** Still water needs 2 and a current needs 3. A designer can give any cell a threshold from 1 to 4.
- **Does the program invent ponds?** No. "A designer draws the pond", so it sets one puzzle for each drawing that it's given.

## Rules that must always hold
1. Adding a seed never leaves less ice at the end.
2. Every printed solution freezes the whole pond, with as many seeds as its par.
3. Each cell's time is the first round when its threshold was met.
4. Par is called minimal only when every smaller set of seeds has been ruled out. Nobody ever beats a "minimal" or an "at least".
5. A pocket never freezes from outside: it stays water unless a seed is put in it.
6. The same drawing and options always give the same puzzle.
