import ./helpers { no_limit }
import ./model { Mix, Side, Tenths }

// These seeds are a solution, and usually have a few to spare.
fn loose_solution(pond: Pond, seed: Int) -> List<Cell> {
  some_seeds = model.random_seeds(pond, 2, seed)
  frozen = model.times(pond, some_seeds)
  model.plain_water(pond).filter(cell => some_seeds.has(cell) or not frozen.has(cell))
}

test "the needed seeds are those that are left after trying to drop each in turn" (
  mix: Mix,
  height: Side,
  tenths: Tenths,
  seed: Int,
) {
  pond = model.with_reeds(model.random_pond(mix, height, 5, seed), tenths, seed)
  solution = loose_solution(pond, seed)
  planted = if each(false, true) { solution.filter(cell => cell.row == cell.column) } else { [] }
  var work_left = no_limit
  expect drop_spares(pond, solution, planted, edit work_left)
    == Kept { seeds: model.without_spare_seeds(pond, solution, planted), is_finished: true }
}

test "however soon the work runs out, only seeds that would have been dropped are" (
  mix: Mix,
  seed: Int,
  work: u8,
) {
  pond = model.random_pond(mix, 6, 6, seed)
  solution = loose_solution(pond, seed)
  var work_left = Int(work) / 4
  kept = drop_spares(pond, solution, [], edit work_left)
  all_needed = model.without_spare_seeds(pond, solution)
  expect kept.seeds == solution.filter(cell => all_needed.has(cell) or kept.seeds.has(cell))
  expect kept.seeds == all_needed or not kept.is_finished
}

test "it stops soon after the work runs out" {
  pond = model.random_pond(:still, 30, 30, 0)
  diagonal = pond.water().filter(cell => cell.row == cell.column)
  var work_left = 100
  expect drop_spares(pond, diagonal, [], edit work_left)
    == Kept { seeds: diagonal, is_finished: false }
  expect -900 <= work_left <= 0
}

test "it keeps what it has dropped when the work runs out" {
  pond = model.random_pond(:still, 30, 30, 0)
  var work_left = 500
  kept = drop_spares(pond, pond.water(), [], edit work_left)
  expect not kept.is_finished and kept.seeds.size < 900 and model.freezes_all(pond, kept.seeds)
}

test "the first spare seed is the first that the others can do without, however soon it stops" (
  mix: Mix,
  tenths: Tenths,
  seed: Int,
  work: u8,
) {
  pond = model.with_reeds(model.random_pond(mix, 5, 6, seed), tenths, seed)
  loose = loose_solution(pond, seed)
  lean = model.without_spare_seeds(pond, loose)

  // The extra seeds start at some row, or nowhere.
  solution = loose.filter(cell => lean.has(cell) or cell.row >= seed.floor_mod(6))
  if solution.is_empty() { return }
  first = solution.first_where(cell => model.freezes_all(pond, solution.filter(x => x != cell)))
  var work_left = each(Int(work) / 4, no_limit)
  match first_spare(pond, solution, edit work_left) {
    :spare(cell) => expect first == cell
    :all_needed => expect first is none
    :out_of_work => expect -30 <= work_left <= 0
  }
}
