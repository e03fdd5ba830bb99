import ./helpers { no_limit }
import ./model { Mix, Tenths }

test "a solution with the planted seeds is found just when there's a small enough one" (
  mix: Mix,
  tenths: Tenths,
  seed: Int,
) {
  pond = model.with_reeds(model.random_pond(mix, 2, 5, seed), tenths, seed)
  planted = model.random_seeds(pond, 4, seed)
  var work_left = no_limit
  most = model.fewest_seeds(pond, planted)
  expect find(pond, planted, most - 1, edit work_left) is :ruled_out
  expect find(pond, planted, most, edit work_left) is :found(seeds)
    and seeds.size == most
    and planted.all(cell => seeds.has(cell))
    and model.freezes_all(pond, seeds)
}

test "a pond that can't freeze is ruled out, but nothing is without work" {
  var work_left = 1
  expect find(Pond.parse(".,"), [], 2, edit work_left) is :ruled_out
  expect find(Pond.parse(".,"), [], 2, edit work_left) is :out_of_work
}
