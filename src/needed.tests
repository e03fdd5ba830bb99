import ./model { Mix, Side, Tenths }

test "the needed seeds are those that are left after trying to drop each in turn" (
  mix: Mix,
  height: Side,
  tenths: Tenths,
  seed: Int,
) {
  pond = model.with_reeds(model.random_pond(mix, height, 5, seed), tenths, seed)

  // These seeds are a solution, and usually have a few to spare.
  some_seeds = model.random_seeds(pond, 2, seed)
  frozen = model.times(pond, some_seeds)
  solution = model.plain_water(pond).filter(cell => some_seeds.has(cell) or not frozen.has(cell))
  var work_left = 1 << 40
  expect seeds(pond, solution, edit work_left) == model.without_spare_seeds(pond, solution)
}

test "it stops soon after the work runs out" {
  pond = model.random_pond(:still, 30, 30, 0)
  var work_left = 100
  expect seeds(pond, pond.water().filter(cell => cell.row == cell.column), edit work_left) is none
  expect -900 <= work_left <= 0
}
