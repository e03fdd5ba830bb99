# Freeze the Whole Pond

This program sets puzzles about ice. A water cell freezes once enough of the four cells beside it
have frozen, and the puzzle is to freeze a whole pond from the fewest seeds of ice. You draw a pond,
and `pond` prints it as a puzzle with a solution, a map of freezing times and its par, which is the
number of seeds to aim for. It can also try your own seeds, check whether a puzzle has only one
solution, and add reeds until it does.

## Setting a puzzle

Draw each pond in a text file, with a character for each cell. There are samples in ponds/.

| Draw | For | Frozen neighbors needed |
|-|-|-|
| `.` | still water | 2 |
| `~` | a current | 3 |
| `1` to `4` | any other water | that many |
| `!` `,` `=` `$` | reeds | 1, 2, 3 and 4 |
| `#` or a space | land | never freezes |

Reeds freeze and help their neighbors like any water, but no seed may go on them. A drawing is
refused if it doesn't freeze even with a seed on all of its other water.

Build the program, and give a drawing to `set`.

    $ mkdir -p out && stet build -o out/pond
    $ out/pond set ponds/brook.txt
    ponds/brook.txt: par 7 (minimal)
        A B C D E F
      1 # . . . # #
      2 . . ~ . . .
      3 . . ~ ~ . .
      4 . . . ~ . .
      5 # # . . . #

    Solution: D1 C2 F2 F3 A4 D4 C5
    Freezing times for 7 seeds (*):
        A B C D E F
      1 # 8 1 * # #
      2 8 7 * 1 2 *
      3 7 6 5 4 3 *
      4 * 2 1 * 4 5
      5 # # * 1 5 #

    The whole pond is frozen after 8 rounds.

The map shows the round in which each cell freezes. "Minimal" means that every smaller set of seeds
has been ruled out. If the search ends before that, the heading says so, as in
`par 24 (best found; it takes at least 23)`. `set` drops any spare seeds from such a solution, so
that nobody beats par just by leaving one out.

`set` prints one puzzle for each drawing that you name, and `-` stands for standard input. Add
`--no-solution` to print just the puzzles.

## Choosing some of the seeds

`set --plant CELLS` starts one pond's solution from seeds that you pick, and adds the fewest more
that it can find. Join the names with commas, or repeat the option.

    $ out/pond set ponds/brook.txt --plant D3,E3,C5 | grep -e par -e Solution
    ponds/brook.txt: par 7 (minimal)
    Solution: B1 C2 A3 D3 E3 F4 C5

Planted seeds count toward par and are never dropped, but the puzzle doesn't point them out. A player
needn't use them, so "minimal" and "at least" are still about all solutions. If your seeds raise the
par, as B2,B3 do here, the heading is `par 8 (best found; it takes at least 7)`, however long it
searches.

## Trying your own seeds

`play` prints the freezing times for the seeds that you name, if any. When they leave water, it also
marks pockets that they missed. A pocket is a set of cells that can never freeze from outside.

    $ out/pond play ponds/brook.txt B1 A3 D3 F4 | tail -n 9
    Pockets that can't freeze from outside:
        A B C D E F
      1 # . a a # #
      2 . . a a a a
      3 . . ~ ~ . .
      4 . . . ~ . .
      5 # # b b b #

    Each needs a seed of its own, so it takes at least 2 more seeds.

## Making the solution unique

`check` says whether each drawing has only one solution at par, and shows two if it has more.

    $ out/pond check ponds/brook.txt
    ponds/brook.txt: par 7, more than one solution
    Solution: D1 C2 F2 A3 F3 D4 C5
    Solution: D1 C2 F2 F3 A4 D4 C5

`clue FILE [SEEDS...]` turns plain water into reeds until those seeds are the only solution at par,
and prints the new drawing. Clearing any reed that it adds would let in another solution. With no
seeds, it takes the solution that `set` prints.

    $ out/pond clue ponds/brook.txt | tee out/clued.txt
    #,..##
    ,,~.,.
    ,,==,.
    ...~,,
    ##..,#
    $ out/pond check out/clued.txt
    out/clued.txt: par 7, one solution
    Solution: D1 C2 F2 F3 A4 D4 C5

Your own seeds have to freeze the pond, and each has to be needed. That's always so when their par is
minimal, but `clue` may refuse another planted solution. If the seeds outnumber the old par, it rises.

## Effort and exit codes

`--effort N` lets `set`, `check` or `clue` search each pond for about N tenths of a second, and the
default is 30. It's counted in work, so a slower machine takes longer and prints the same answer.
`set` and `clue` may spend the effort twice, and `clue` may take a few seconds more to check your
own seeds.

When the effort runs out, `set` prints the best solution that it has, and `check` prints
`not settled`. `clue` says so, and prints a drawing that has one solution but may have spare reeds,
or nothing if it has none yet.

| Exit code | Means |
|-|-|
| 0 | The command succeeded. |
| 1 | `play` left water, or `check` found a pond with more than one solution. |
| 2 | A drawing, a seed or an option was bad. |
| 3 | Output was lost. |
| 4 | The effort of `clue` ran out, or that of `check` did and no pond had more than one solution. |
| 141 | The reader went away, as `head` does. |

## Limits

A pond can be any size, but a large one seldom gets a minimal par. These times are
on four cores.

- A lake of up to about 12 by 12 is usually settled within a millisecond, and a book of 60 takes
  about 3 ms and 4 MB. With scattered currents, one of 15 by 15 takes more like 10 ms, and one of 15
  by 30 often isn't settled by the default effort. Nor is one that's more than 15 across both ways,
  from about 200 cells.
- A million cells take up to about 12 seconds and usually under 200 MB, and `--plant` adds up to
  about 2 seconds. Unless such a pond is very regular, its par is far from its "at least".
- Any number of separate lakes are settled together, if apart they need well under the effort in all.
  A hundred that take 10 ms each take about 1.3 seconds.
- The default effort drops every spare seed on a lake of up to 300 by 300. A larger one can keep
  some, and `--effort 0` prints the first solution that's found, and drops none.
- `play`'s "at least" is true but low, and it falls as a pond grows. With no seeds, it says 25 on 100
  by 100 still water, which takes 100, and 32 on 200 by 200 currents, which take at least 13,467.
- A planted seed can cost a large still lake an extra seed, and so its "minimal". On 300 by 300,
  `--plant GY295` gives par 301, though 300 seeds with that one would do. More effort may not help.
- `check` and `clue` can finish a million cells of tiny pools, but on one piece of 100 by 100 or
  more, `clue` often has no drawing when its effort ends.

This table shows how many random ponds, with up to half reeds, each command finished at the default
effort. The lakes are still water, half of them with winding currents and islands. In the others, up
to a quarter of the cells are scattered currents. At 10 by 10, the slowest `set` or `check` took
0.2 s, and the slowest `clue`, which was given no seeds, took 0.9 s.

| Ponds | Tried | `set` | `check` | `clue` | `clue`'s median time |
|-|-|-|-|-|-|
| 10 by 10 lakes | 600 | 600 | 600 | 600 | 5 ms |
| 10 by 10 others | 600 | 600 | 600 | 600 | 20 ms |
| 12 by 12 lakes | 180 | 180 | 180 | 180 | 30 ms |
| 12 by 12 others | 180 | 180 | 180 | 170 | 0.2 s |
| 15 by 15 lakes | 90 | 88 | 88 | 76 | 1 s |
| 15 by 15 others | 90 | 70 | 70 | 32 | 4 s |

## What's proved

These hold on any pond and at any effort. A solution is a set of seeds, all off the reeds, that
freezes the whole pond.

- **No solution beats a "minimal" or an "at least" in the heading of `set`,** whether or not it uses
  the planted seeds. It isn't proved that an "at least" is close, or that a "best found" is low.
- **When `check` finds one solution, or `clue` makes a drawing, that pond has no other solution with
  as many seeds or fewer.** When `check` shows two, no solution has fewer seeds than they do.
- `clue` changes no threshold, and keeps the designer's reeds.
- If a pond is refused because a cell never freezes, no seeds off the reeds freeze that cell.
- Each cell's time is the first round when its threshold was met, and a cell with no time never
  freezes. A map shows each time in its own row and column.
- Adding a seed never leaves less ice, and never makes a cell freeze later.
- No cell of a pocket freezes unless a seed is in that pocket, and finishing a pond takes at least as
  many more seeds as `play` says.

Some rules are checked on every run, and the program would panic rather than print an answer that
broke one. Each solution is played out, and has to freeze the pond with par different seeds, all off
the reeds, including any planted ones. Par can't be below the "at least", and a second solution has
to differ from the first and be as large. The pockets that `play` marks have to be pockets, hold no
seed and share no cell. The searches also check how they cut a pond up, the order in which they
sweep it, and that no pocket is empty. These checks are proved to let nothing wrong through, apart
from the count of different seeds, and the proofs above rely on them.

The proofs have three limits. They don't show that a run ends, how long it takes or that it never
panics. They start from a pond and seeds that have already been read. Of the printed text, they cover
only the heading of `set`, the maps of freezing times and the last line under `play`'s pockets.

## What's only tested

- The searches find a best solution, and their checks pass. They're compared with trying every set on
  ponds of up to 24 cells, and with each other on larger ones.
- `--plant` adds the fewest seeds, and no seed that `set` chose can be left out.
- `check` and `clue` finish, and no reed of a finished `clue` is spare. Both are compared with trying
  every set on ponds of up to 25 cells.
- `clue` drops or refuses the right seeds, and `play` finds a pocket whenever water is left.
- The searches keep to their effort, the first solution takes work in proportion to the pond, and each
  command copes with a million cells.
- Easy lakes stay easy in one drawing, and a hard piece doesn't hide another's second solution.
- The same drawing gives the same output on any number of cores.
- Drawings and seeds are read correctly, and the rest of the text is printed correctly. That includes
  the `Solution:` lines, the letters on the pockets, and all that `check` and `clue` print.

## Working on the code

`stet prove` runs the proofs, and `stet test --scripts` runs the tests beside each module and the
larger ones in test/. NOTES.md has the rules that a change has to keep, and the fine print of effort.

| Files in src/ | What they do |
|-|-|
| main, effort, pond, report, picture | Read the command line and the drawings, and print the answers. |
| growth | Plays the rounds, for every map that's printed and every solution that's checked. |
| puzzle | Sets a puzzle, and checks it. |
| solver, schedule, attempt | Run the searches on a whole pond, and share out the work and the memory. |
| basin, water, split_check | Plant the forced seeds, and split the rest of the water into separate basins. |
| trials | Grows 64 trials at once, one in each bit of a word. Only its neighbor counts are proved, and no rule depends on the rest. |
| pockets, hints | Shrink leftover water into pockets. |
| sweeps, sweep, route, route_check, outlook, frames, dead_ends | Settle a narrow basin, by placing seeds a line at a time to touch every pocket. |
| planter | Lowers par, by replanting a few seeds at a time. |
| exhaustive, demands | Raise the "at least", by searching the seeds that touch every pocket. |
| needed, thawing | Drop the seeds that a solution can do without, or find the first of them. |
| uniqueness, turns | Look for a second solution, by putting reeds on each seed in turn. |
| clues | Fills the water with reeds, and clears each one that lets in no other solution. |
| pieces | Makes each basin a pond of its own, for `check` and `clue`. |
| game | States the rules, for the proofs. |
| plans, counts, steps, proofs/ | Follow one best solution, called the rival, and show that no search rejects it. |
