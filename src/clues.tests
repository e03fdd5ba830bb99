import random
import ./helpers { no_limit }
import ./model { Mix, Tenths }

// Returns a solution whose seeds are all needed, though there may be more of them than par.
fn random_solution(pond: Pond, seed: Int) -> List<Cell> {
  var cells = model.plain_water(pond), rng = random.new(seed)
  rng.shuffle(edit cells)
  model.without_spare_seeds(pond, cells).sorted_by(cell => (cell.row, cell.column))
}

fn stands_alone(pond: Pond, seeds: [Cell]) -> Bool {
  model.solutions(pond, seeds.size) == [seeds] and model.fewest_seeds(pond) == seeds.size
}

fn expect_true(clued: Clued, pond: Pond, seeds: [Cell]) {
  expect clued.pond.rows == pond.rows and clued.pond.reeds.has_all(pond.reeds)
  expect stands_alone(clued.pond, seeds)
  if not clued.is_finished { return }
  for reed in clued.pond.reeds.difference(pond.reeds) {
    cleared = Pond { ..pond, reeds: clued.pond.reeds.filter(cell => cell != reed) }
    expect not stands_alone(cleared, seeds)
  }
}

test "the seeds become the only solution, and no reed is spare" (
  mix: Mix,
  tenths: Tenths,
  seed: Int,
) {
  pond = model.with_reeds(model.random_pond(mix, 3, 3, seed), tenths / 2, seed)
  seeds = random_solution(pond, seed)
  clued = add(pond, seeds, no_limit) else panic("there was enough work")
  expect clued.is_finished
  expect_true(clued, pond, seeds)
}

test "a drawing has only that solution however soon the work runs out" (
  mix: Mix,
  seed: Int,
  work: u16,
) {
  pond = model.random_pond(mix, 2, 5, seed)
  seeds = random_solution(pond, seed)
  if add(pond, seeds, work / 4) is some(clued) { expect_true(clued, pond, seeds) }
}

test "each of many pools takes only its own work" {
  pond = Pond.parse("{"..#".repeat(30)}\n{"..#".repeat(30)}\n\n".repeat(30))
  seeds = pond.water().filter(cell => cell.row % 3 == cell.column % 3)
  expect add(pond, seeds, 10_000_000) is some(clued)
    and clued.is_finished
    and clued.pond.reeds.size == 900
}
