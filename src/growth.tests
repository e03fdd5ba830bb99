import ./model { Mix, Side }

fn times_of(drawing: Str, seeds: [(Int, Int)]) -> List<List<Size?>> {
  grow(Pond.parse(drawing), seeds.map(((row, column)) => Cell { row, column })).rows
}

test "a diagonal freezes still water, one step a round" {
  expect times_of("...\n...\n...", [(0, 0), (1, 1), (2, 2)]) == [[0, 1, 2], [1, 0, 1], [2, 1, 0]]
}

test "a current needs a third neighbor" {
  expect times_of(".~.\n#.#", [(0, 0), (0, 2)]) == [[0, none, 0], [none, none, none]]
  expect times_of(".~.\n#.#", [(0, 0), (0, 2), (1, 1)]) == [[0, 1, 0], [none, 0, none]]
}

test "ice doesn't count in the round that made it" {
  expect times_of("1111", [(0, 0)]) == [[0, 1, 2, 3]]
}

test "a repeated seed counts once, and one on land not at all" {
  expect times_of("..#", [(0, 0), (0, 0), (0, 2), (-1, 1), (5, 5)]) == [[0, none, none]]
}

test "the times are those of playing every cell in every round" (
  mix: Mix,
  height: Side,
  width: Side,
  seed: Int,
) {
  pond = model.random_pond(mix, height, width, seed)
  seeds = model.random_seeds(pond, 3, seed)
  times = grow(pond, seeds)
  expected = model.times(pond, seeds)
  for cell in model.water(pond) {
    expect (times.of(cell) else -1) == (expected.get(cell) else -1)
  }
}
