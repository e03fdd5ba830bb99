import ./helpers { no_limit }
import ./model { Mix, Side, Tenths }

test "the check refuses seeds that leave water, repeat, lie on land or reeds, or beat the floor" {
  pond = Pond.parse("..#\n..")
  (a1, b2, c1) =
    (Cell { row: 0, column: 0 }, Cell { row: 1, column: 1 }, Cell { row: 0, column: 2 })
  expect Puzzle.check(pond, Bounds { seeds: [a1, b2], floor: 1 }) is not none
  expect Puzzle.check(pond, Bounds { seeds: [a1, b2], floor: 3 }) is none
  expect Puzzle.check(pond, Bounds { seeds: [a1], floor: 1 }) is none
  expect Puzzle.check(pond, Bounds { seeds: [a1, b2, b2], floor: 1 }) is none
  expect Puzzle.check(pond, Bounds { seeds: [a1, b2, c1], floor: 1 }) is none
  expect Puzzle.check(Pond { ..pond, reeds: Set.of([b2]) }, Bounds { seeds: [a1, b2], floor: 1 })
    is none
}

test "a puzzle's solution freezes its pond" (mix: Mix, height: Side, width: Side, seed: Int) {
  pond = model.random_pond(mix, height, width, seed)
  expect model.freezes_all(pond, set(pond, 2000).seeds)
}

test "however little work is done, a solution keeps off any reeds, and nobody beats the floor" (
  mix: Mix,
  tenths: Tenths,
  seed: Int,
  work: u8,
) {
  for pond in model.without_and_with_reeds(model.random_pond(mix, 2, 5, seed), tenths, seed) {
    puzzle = set(pond, work)
    expect puzzle.floor <= model.fewest_seeds(pond) <= puzzle.par()
    expect model.freezes_all(pond, puzzle.seeds) and not pond.reeds.has_any(Set.of(puzzle.seeds))
  }
}

test "with enough work, a small pond's par is minimal, and the same each time" (
  mix: Mix,
  seed: Int,
) {
  pond = model.random_pond(mix, 5, 5, seed)
  puzzle = set(pond, no_limit)
  expect puzzle.is_minimal() and set(pond, no_limit).seeds == puzzle.seeds
}

test "the fewest seeds are added to the planted ones, and the floor is that of the bare pond" (
  mix: Mix,
  tenths: Tenths,
  seed: Int,
) {
  pond = model.with_reeds(model.random_pond(mix, 2, 5, seed), tenths, seed)
  planted = model.random_seeds(pond, 4, seed)
  puzzle = set_with(pond, planted, no_limit)
  expect puzzle.par() == model.fewest_seeds(pond, planted)
    and puzzle.floor == model.fewest_seeds(pond)
}

test "however little work is done, planted seeds stay, and nobody beats the floor without them" (
  mix: Mix,
  tenths: Tenths,
  seed: Int,
  work: u8,
) {
  pond = model.with_reeds(model.random_pond(mix, 2, 5, seed), tenths, seed)
  planted = model.random_seeds(pond, each(1, 2, 4), seed)
  puzzle = set_with(pond, planted + planted, work)
  expect planted.all(cell => puzzle.seeds.has(cell) and puzzle.times.of(cell) == 0)
  expect model.freezes_all(pond, puzzle.seeds) and puzzle.floor <= model.fewest_seeds(pond)
}

// This is too little work to improve much on the first solution, but enough to drop seeds.
test "no seed that the search chose can be left out" (mix: Mix, tenths: Tenths, seed: Int) {
  set_time_limit(120s)
  pond = model.with_reeds(model.random_pond(mix, 9, 12, seed), tenths / 3, seed)
  planted = if each(true, false) { model.random_seeds(pond, 30, seed) } else { [] }
  puzzle = if planted.is_empty() { set(pond, 2000) } else { set_with(pond, planted, 2000) }
  expect model.without_spare_seeds(pond, puzzle.seeds, planted) == puzzle.seeds
}

test "the seeds and the floor of a planted pond share one effort" {
  pond = model.random_pond(:mixed, 20, 20, 1)
  puzzle = set_with(pond, [Cell { row: 9, column: 9 }], 4_000_000)

  // The first solutions are on top of that.
  expect not puzzle.is_minimal() and 4_000_000 <= puzzle.work < 5_000_000
}

test "when the seeds take all of the effort, their search still raises the floor" {
  pond = model.random_pond(:islands, 20, 20, 1)
  cell = model.water(pond)[150]
  floor = set_with(pond, [cell], 4_000_000).floor
  expect floor > set(pond, 0).floor and set_with(pond, [cell, cell], 4_000_000).floor == floor
}

const sample_ponds = embed "../ponds/"

test "the sample ponds have minimal pars" {
  set_time_limit(120s)
  pars = sample_ponds.map(((name, drawing)) => {
    puzzle = set(Pond.parse(drawing.utf8_lossy()), no_limit)
    "{name} {puzzle.floor} {puzzle.par()}"
  })

  expect pars == ["brook.txt 7 7", "island.txt 13 13", "lake.txt 22 22", "millrace.txt 14 14"]
}
