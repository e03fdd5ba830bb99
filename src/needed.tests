import ./model { Mix, Side, Tenths }

test "the needed seeds are those that are left after trying to drop each in turn" (
  mix: Mix,
  height: Side,
  tenths: Tenths,
  seed: Int,
) {
  pond = model.with_reeds(model.random_pond(mix, height, 5, seed), tenths, seed)

  // These seeds are a solution, and usually have a few to spare.
  some_seeds = model.random_seeds(pond, 2, seed)
  frozen = model.times(pond, some_seeds)
  solution = model.plain_water(pond).filter(cell => some_seeds.has(cell) or not frozen.has(cell))
  expect seeds(pond, solution) == model.without_spare_seeds(pond, solution)
}
