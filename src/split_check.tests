import ./model { Mix, Side }

test "every split is fair" (mix: Mix, height: Side, width: Side, seed: Int) {
  pond = model.random_pond(mix, height, 2 * width, seed)
  expect is_fair(pond, basin.split(pond))
}

test "a split is refused if it makes the pond harder" {
  square = Pond.parse("..\n..")
  parts = split(square) else panic("it can freeze")
  expect is_fair(square, parts)

  // These need a neighbor too many, count a basin twice, and force a seed that isn't needed.
  expect not is_fair(Pond.parse("..\n.1"), parts)
  expect not is_fair(square, Parts { ..parts, basins: parts.basins + parts.basins })
  corner = Cell { row: 0, column: 0 }
  expect not is_fair(square, Parts { forced_seeds: [corner], basins: [], spot_count: 0 })

  // These have reeds where the pond doesn't, and force a seed that wasn't planted.
  expect not is_fair(square, basin.split(Pond.parse("..\n.,")))
  expect not is_fair(square, basin.split(square, Set.of([corner])))
  expect is_fair(square, basin.split(square, Set.of([corner])), [corner])

  // These leave out a neighbor's help, and put water where there's land.
  expect not is_fair(Pond.parse("...\n.."), parts)
  expect not is_fair(Pond.parse("..\n.#"), parts)
}
