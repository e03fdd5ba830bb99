import ./model { Mix, Side }

test "the check refuses seeds that leave water, repeat, lie on land or beat the floor" {
  pond = Pond.parse("..#\n..")
  (a1, b2, c1) =
    (Cell { row: 0, column: 0 }, Cell { row: 1, column: 1 }, Cell { row: 0, column: 2 })
  expect Puzzle.check(pond, [a1, b2], 1) is not none
  expect Puzzle.check(pond, [a1, b2], 3) is none
  expect Puzzle.check(pond, [a1], 1) is none
  expect Puzzle.check(pond, [a1, b2, b2], 1) is none
  expect Puzzle.check(pond, [a1, b2, c1], 1) is none
}

test "a puzzle's solution freezes its pond" (mix: Mix, height: Side, width: Side, seed: Int) {
  pond = model.random_pond(mix, height, width, seed)
  expect model.freezes_all(pond, set(pond, 2000).seeds)
}

test "nothing beats the floor, however little work is done" (mix: Mix, seed: Int, work: u8) {
  pond = model.random_pond(mix, 2, 5, seed)
  puzzle = set(pond, work)
  expect puzzle.floor <= model.fewest_seeds(pond) <= puzzle.par()
}

test "with enough work, a small pond's par is minimal, and the same each time" (
  mix: Mix,
  seed: Int,
) {
  pond = model.random_pond(mix, 5, 5, seed)
  puzzle = set(pond, 1 << 40)
  expect puzzle.is_minimal() and set(pond, 1 << 40).seeds == puzzle.seeds
}

const sample_ponds = embed "../ponds/"

test "the sample ponds have minimal pars" {
  set_time_limit(120s)
  pars = sample_ponds.map(((name, drawing)) => {
    puzzle = set(Pond.parse(drawing.utf8_lossy()), 1 << 40)
    "{name} {puzzle.floor} {puzzle.par()}"
  })

  expect pars == ["brook.txt 7 7", "island.txt 13 13", "lake.txt 22 22", "millrace.txt 14 14"]
}
