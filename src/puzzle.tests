import ./model { Mix, Side }

test "the check refuses seeds that leave water, repeat or lie on land" {
  pond = Pond.parse("..#\n..")
  (a1, b2, c1) =
    (Cell { row: 0, column: 0 }, Cell { row: 1, column: 1 }, Cell { row: 0, column: 2 })
  expect Puzzle.check(pond, [a1, b2]) is not none
  expect Puzzle.check(pond, [a1]) is none
  expect Puzzle.check(pond, [a1, b2, b2]) is none
  expect Puzzle.check(pond, [a1, b2, c1]) is none
}

test "a puzzle's solution freezes its pond" (mix: Mix, height: Side, width: Side, seed: Int) {
  pond = model.random_pond(mix, height, width, seed)
  expect model.freezes_all(pond, set(pond, 2000).seeds)
}
