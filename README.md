# Freeze the Whole Pond

A puzzle setter. A water cell freezes once enough of the four cells beside it have frozen, and the
puzzle is to freeze a whole pond from the fewest seeds. You draw the pond, and `pond` prints it with
its par, a solution and a map of freezing times. It can also check that a puzzle has only one
solution, and add reeds until it does.

| Draw | For | Frozen neighbors needed |
|-|-|-|
| `.` | still water | 2 |
| `~` | a current | 3 |
| `1` to `4` | any other water | that many |
| `!` `,` `=` `$` | reeds | 1, 2, 3 and 4 |
| `#` or a space | land | never freezes |

Reeds freeze and help their neighbors like any water, but no seed may go on them. So solutions, par,
"minimal" and "at least" only count seeds that are off the reeds. A drawing is refused if seeding all
of its plain water doesn't freeze it.

## Running it

    $ mkdir -p out && stet build -o out/pond
    $ out/pond set ponds/brook.txt
    ponds/brook.txt: par 7 (minimal)
        A B C D E F
      1 # . . . # #
      2 . . ~ . . .
      3 . . ~ ~ . .
      4 . . . ~ . .
      5 # # . . . #

    Solution: D1 C2 F2 F3 A4 D4 C5
    Freezing times for 7 seeds (*):
        A B C D E F
      1 # 8 1 * # #
      2 8 7 * 1 2 *
      3 7 6 5 4 3 *
      4 * 2 1 * 4 5
      5 # # * 1 5 #

    The whole pond is frozen after 8 rounds.

`set` takes any number of drawings, and one of them can be `-` for standard input. `--no-solution`
prints just the puzzles. If the search ends before it has ruled out every smaller set, the heading
says so, as in `par 24 (best found; it takes at least 23)`. `--effort N` lets it search each pond for
about N tenths of a second, and the default is 30.

`set` then drops each seed of its own choosing that the pond freezes without, so that nobody beats
par just by leaving one out. It may spend the effort again on that, and keeps what it has dropped if
that runs out. The default effort is enough for a lake of up to 300 by 300. A larger one can still
have spare seeds, and `--effort 0` drops none. Planted seeds are never dropped.

`--plant CELLS` has `set` start from seeds that you pick, and add the fewest more that it can find
within the effort. It takes one drawing, and names that are joined by commas, in either case. If it's
given more than once, all of its cells are planted.

    $ out/pond set ponds/brook.txt --plant D3,E3,C5
    ponds/brook.txt: par 7 (minimal)
    ...
    Solution: B1 C2 A3 D3 E3 F4 C5
    ...

Par counts the planted seeds, but the heading and the bare pond don't mention them. Since a player
needn't use them, "minimal" and "at least" are still about all solutions. So if your seeds raise the
par, as B2,B3 do here, the heading is `par 8 (best found; it takes at least 7)` at any effort that
settles the pond. You can hand the solution to `clue`, so long as each of its seeds is needed, which
is always so when the par is minimal.

`play` tries your own seeds. If they leave water, it marks pockets that they missed, which are sets
of cells that can never freeze from outside. With no seeds, it shows pockets of the empty pond.

    $ out/pond play ponds/brook.txt B1 A3 D3 F4
    ...
    Pockets that can't freeze from outside:
        A B C D E F
      1 # . a a # #
      2 . . a a a a
      3 . . ~ ~ . .
      4 . . . ~ . .
      5 # # b b b #

    Each needs a seed of its own, so it takes at least 2 more seeds.

`check` takes drawings and `--effort` as `set` does, and says whether each has only one solution at
par. If it has more, it shows two. It says `not settled` if the effort runs out first. Once par is
settled, the pieces of a drawing take turns, so a hard one doesn't hide an easy one's second solution.

    $ out/pond check ponds/brook.txt
    ponds/brook.txt: par 7, more than one solution
    Solution: D1 C2 F2 A3 F3 D4 C5
    Solution: D1 C2 F2 F3 A4 D4 C5

`clue FILE [SEEDS...]` turns plain water into reeds until those seeds are the only solution at par,
and prints the new drawing. The seeds have to freeze the pond, and each has to be needed. If they
outnumber the old par, it rises. With no seeds, it takes the solution that `set` prints.
Clearing any reed that it adds would let in another solution.

    $ out/pond clue ponds/brook.txt | tee out/clued.txt
    #,..##
    ,,~.,.
    ,,==,.
    ...~,,
    ##..,#
    $ out/pond check out/clued.txt
    out/clued.txt: par 7, one solution
    Solution: D1 C2 F2 F3 A4 D4 C5

If `clue`'s effort runs out, it says so. It then prints a drawing that has one solution but may have
spare reeds, or nothing if it has none yet. With no seeds, it may spend the effort twice: once as
`set` would, and once on the reeds. With seeds, finding whether they're needed may take a few seconds
at any effort, and beyond that it counts toward the effort.

| Exit code | Means |
|-|-|
| 0 | success |
| 1 | `play` left water, or `check` found a pond with more than one solution |
| 2 | a bad drawing, seed or option |
| 3 | output was lost |
| 4 | the effort of `clue` ran out, or that of `check` did and no pond had more than one solution |
| 141 | the reader went away, as `head` does |

## How large a pond can be

A lake of up to about 12 by 12 is usually settled within a millisecond, and the book of 60 in
test/book.txt takes about 3 ms and 4 MB on four cores. With scattered currents, one of 15 by 15 takes
more like 10 ms, and one of 15 by 30 often isn't settled by the default effort. Nor is one that's
more than 15 across both ways, from about 200 cells. There's no limit on size. A million cells take
up to about 12 seconds and usually under 200 MB, but unless such a pond is very regular, its par is
far from its floor. `--plant` adds up to about 2 seconds there.

A drawing can have any number of separate lakes. If they need well under the effort in all when
they're set apart, they're settled together in about that time. 100 lakes of 30 by 12 that take 10 ms
each take about 1.3 seconds.

Large ponds have two more limits.
- `play`'s "at least" is true but low, and it falls as a pond grows. With no seeds on 200 by 200
  currents, it says 32, where `set --effort 0` shows that it takes at least 13,467.
- A planted seed can cost a large still lake an extra seed, and so its "minimal". On 300 by 300,
  `--plant GY295` gives par 301, though 300 seeds with that one would do. More effort may not help.

This is how many random square ponds were finished at the default effort, on four cores. Up to half
of each was reeds, scattered or in patches, and `clue` was given no seeds. The lakes are still water,
half with winding currents and islands. In the others, a fifth to a quarter of the cells are scattered
currents, some among islands or 1s.

| Ponds | Tried | `set` | `check` | `clue` | `clue`'s median time |
|-|-|-|-|-|-|
| 10 by 10 lakes | 600 | 600 | 600 | 600 | 5 ms |
| 10 by 10 others | 600 | 600 | 600 | 600 | 20 ms |
| 12 by 12 lakes | 180 | 180 | 180 | 180 | 30 ms |
| 12 by 12 others | 180 | 180 | 180 | 170 | 0.2 s |
| 15 by 15 lakes | 90 | 88 | 88 | 76 | 1 s |
| 15 by 15 others | 90 | 70 | 70 | 32 | 4 s |

At 10 by 10, the slowest `set` or `check` took 0.2 s, and the slowest `clue` 0.9 s. Both new commands
search each separate piece of water by itself, so they also finish a million cells of tiny pools.
But on one piece of 100 by 100 or more, `clue` often has no drawing when its effort ends.

## How it works

| File in src/ | What it does |
|-|-|
| game.stet | States the rules, for the proofs |
| plans.stet, counts.stet, steps.stet | Describe a basin's best solution, and how a sweep would see it, for the proofs |
| growth.stet | Plays the rounds, for every map that's printed |
| basin.stet, water.stet | Plant the forced seeds, and split the rest into separate basins |
| split_check.stet, route_check.stet | Check a split and a route, which the proofs of the floors start from |
| trials.stet | Grows 64 trials at once, one in each bit of a word |
| pockets.stet, hints.stet | Shrink leftover water into pockets |
| sweeps.stet, sweep.stet | Settle a narrow basin, by placing seeds a line at a time to touch every pocket |
| route.stet, outlook.stet | Choose a sweep's order, and count the seeds that the rest of it takes |
| frames.stet, dead_ends.stet | Search a sweep's moves, and remember why they failed |
| planter.stet | Lowers par, by replanting a few seeds at a time |
| exhaustive.stet, demands.stet | Raise the floor, by searching the seeds that touch every pocket |
| puzzle.stet | Runs the sweeps, then all of the searches on a group of basins at a time, and checks the answer |
| uniqueness.stet | Looks for a second solution, by putting reeds on each seed in turn |
| clues.stet | Fills the water with reeds, and clears each one that lets in no other solution |
| pieces.stet | Makes each basin a pond of its own for those two, and checks that the pieces add up |
| needed.stet | Drops the seeds that a solution can do without, or finds the first of them |

## What's proved
These hold on any pond and at any effort. Here a solution is a set of seeds, all off the reeds, that
freezes the whole pond.

- **No solution beats a "minimal" or an "at least" in the heading of `set`,** whether or not it uses
  the planted seeds. It isn't proved that an "at least" is close, or that a "best found" is low.
- **When `check` finds one solution, or `clue` makes a drawing, that pond has no other solution with
  as many seeds or fewer,** even if `clue`'s effort ran out.
- When `check` finds more than one solution, no solution has fewer seeds than the two that it shows.
- `clue` changes no threshold, and keeps the designer's reeds.
- If a pond is refused because a cell never freezes, no seeds off the reeds freeze that cell.
- Each cell's time is the first round when its threshold was met, and a cell with no time never
  freezes.
- A map of freezing times shows each of those times in its own row and column.
- Adding a seed never leaves less ice, and never makes a cell freeze later.
- No cell of a pocket ever freezes unless a seed is in that pocket.
- Finishing a pond takes at least as many more seeds as `play` says. It may take far more: on 100 by
  100 still water, which takes 100, `play` says 25.
- The search counts a cell's frozen neighbors correctly in all 64 of the trials that it runs at once.
  The rest of a trial is only tested, but no rule above depends on it.

The proofs have three limits.
- They don't show that a run ends, how long it takes or that it never panics. Several rules rely on
  the checks in the next section, which panic rather than let a wrong answer through.
- They start from a pond and seeds that have already been read. Reading them is only tested.
- Of the printed text, they cover the heading of `set`, the maps of freezing times and the last line
  under `play`'s pockets. The rest is only tested, including the `Solution:` line and `clue`'s
  drawing.

The proofs about "minimal" and "at least" follow one best solution, called the rival, and show that
no search ever rejects it. They start in src/plans.stet, and their lemmas are in src/proofs/.

## What's checked on every run
If one of these checks failed, the program would stop with a panic before it printed that answer.
Each is proved to let nothing wrong through, apart from the count of different seeds.
- A solution is played out by the proved rules. It has to freeze the whole pond, with par different
  seeds that are all off the reeds, and par can't be below the "at least". A second solution has to
  be as large as the first, and differ from it.
- The solution of `set --plant` has to have every planted seed.
- The pockets that `play` marks have to be pockets, hold no seed and share no cell.
- The search first places the seeds that are forced or planted, and cuts the water that's left into
  separate pieces, called basins. A forced seed has to have too few neighbors to freeze. The basins
  can't overlap, and no cell can be harder to freeze or seed in its basin than in the pond.
- For `check` and `clue`, the basins' seeds and the forced ones have to make up the solution.
- A sweep, which searches a narrow basin a line at a time, has to pass each cell once and keep track
  of all of its neighbors.
- A pocket that a search learns can't be empty.

## What's only tested
- That those checks pass, and that the searches find a best solution. The sweep and the exhaustive
  search are compared with trying every set on ponds of up to 24 cells, and with each other and the
  best that replanting finds on ponds of up to 56. Sweeps from different sides are compared on ponds
  up to 15 across and up to 458 long. Some learn up to 26 pockets, or overfill their table of dead
  ends. The book's 60 pars are compared with those that replanting found.
- That no reed of a finished `clue` is spare, and that `check` and `clue` finish. Both are compared
  with trying every set on ponds of up to 25 cells, and with each other on lakes of 10 by 10.
- That `--plant` adds the fewest seeds, and that its searches share one effort. It's compared with
  trying every set on ponds of 10 cells, and has to keep the book's pars with half of each solution
  planted.
- That easy lakes take at most three times the work together that they take apart, on drawings of up
  to 142 lakes, and that hard pieces don't hide an easy one's second solution from `check`.
- That no seed that `set` chose can be left out. Each is tried on ponds of 9 by 12, and `clue` has to
  find none to spare on lakes of up to 300 by 300.
- Which seeds `clue` refuses or drops, that the cell named in a refusal is the first, and that it
  comes within seconds on lakes of a million cells.
- That `play` finds a pocket whenever water is left.
- That the first solution takes work in proportion to the pond, that the planter and the exhaustive
  search keep to the effort, and that `check` and `clue` stop when it runs out.
- That the same drawing gives the same output, on one core or several, even if the effort runs out.
  The compiler does check that the search uses no clock, outside random numbers or other input.
- Reading drawings and seeds, and how src/main.stet passes the answers on and prints them.
- The rest of the text: the drawing of the bare pond, the seeds' names, the letters on the pockets,
  the counts of seeds and rounds around a map, and the line below it that says whether water is left.
  So is all that `check` and `clue` print, and the order of two solutions.
