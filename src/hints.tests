import ./model { Mix, Side }

test "the check refuses cells that can freeze from outside" {
  pond = Pond.parse("..\n..\n#")
  top = [Cell { row: 0, column: 0 }, Cell { row: 0, column: 1 }]
  expect check_pocket(pond, top)
  expect not check_pocket(pond, top[..1])
  expect not check_pocket(pond, [Cell { row: 2, column: 0 }])
  expect not check_pocket(pond, [])
}

test "the check refuses pockets that hold a seed or share a cell" {
  [a, b, c, d] = [0, 1, 2, 3].map(column => Cell { row: 0, column }) else panic("there are four")
  expect check_apart([a, a], [[b], [c, d]])
  expect not check_apart([d], [[b], [c, d]])
  expect not check_apart([], [[a, b], [c], [d, b]])
}

test "seeds miss a pocket just when they fail, and no cell is in two" (
  mix: Mix,
  height: Side,
  width: Side,
  seed: Int,
) {
  pond = model.random_pond(mix, height, width, seed)
  seeds = model.random_seeds(pond, 2, seed)
  found = missed_pockets(pond, seeds)
  expect found.is_empty() == model.freezes_all(pond, seeds)
  expect Set.of(found.flat_map(pocket => pocket)).size == found.sum(pocket => pocket.size)
}
