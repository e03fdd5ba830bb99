import ./basin
import ./helpers { sample_basin, still }
import ./model { Mix, Side, Tenths }
import ./pond { Pond }

test "planting freezes every basin, with no seed twice" (
  mix: Mix,
  height: Side,
  width: Side,
  seed: Int,
) {
  for basin in basin.split(model.random_pond(mix, height, 2 * width, seed)).basins {
    seeds = Planter.new(basin).best
    expect Water.after(basin, seeds).is_gone() and Set.of(seeds).size == seeds.size
  }
}

test "a square of still water takes about a seed for each row" {
  square = still(30, 30)
  expect Planter.new(square).best.size <= 31
}

// --effort doesn't limit the first planting, so its work has to be in proportion to the pond.
fn expect_quick_planting(pond: Pond) {
  for basin in basin.split(pond).basins {
    expect Planter.new(basin).work() <= 1000 * (basin.size() + 200)
  }
}

test "a shore of currents is planted quickly, though a seed near it would flood the lake" {
  shore = "{"~".repeat(1000)}\n".repeat(10)
  lake = "{"1".repeat(1000)}\n".repeat(10)
  expect_quick_planting(Pond.parse(shore + lake))
}

test "a long pond is planted quickly, whatever lies beside what" (mix: Mix, side: Side, seed: Int) {
  upper = model.random_pond(mix, side, 600, seed)
  lower = model.random_pond(each(Mix.all), side, 600, seed)
  expect_quick_planting(Pond { rows: upper.rows + lower.rows })
}

test "replanting keeps a solution, and never makes it larger" (mix: Mix, side: Side, seed: Int) {
  for basin in basin.split(model.random_pond(mix, side, 8, seed)).basins {
    var planter = Planter.new(basin)
    first_size = planter.best.size
    planter.improve(basin, 1, 5000)
    expect planter.best.size <= first_size
    expect Water.after(basin, planter.best).is_gone()
      and Water.after(basin, planter.current).is_gone()
  }
}

test "planting and replanting keep off reeds" (mix: Mix, side: Side, tenths: Tenths, seed: Int) {
  pond = model.with_reeds(model.random_pond(mix, side, 8, seed), tenths, seed)
  for basin in basin.split(pond).basins {
    var planter = Planter.new(basin)
    planter.improve(basin, 1, each(0, 5000))
    expect Water.after(basin, planter.best).is_gone()
    expect planter.best.all(spot => not basin.is_reed[spot])
  }
}

// The debt of a square of currents shows that it needs at least (n * n + 2 * n + 4) / 3 seeds.
test "replanting finds the best solution for 8 by 8 currents" {
  square = sample_basin(:currents, 8, 8)
  var planter = Planter.new(square)
  corners = 4
  expect planter.best.size + corners > 28
  planter.improve(square, 28 - corners, 4_000_000)
  expect planter.best.size + corners == 28
}

test "a move that overruns its work is paid for before the next" {
  square = sample_basin(:mixed, 20, 20)
  var planter = Planter.new(square)
  planted = planter.work()
  planter.improve(square, 1, 1)
  spent = planter.work() - planted
  planter.improve(square, 1, spent - 1)
  expect planter.work() == planted + spent
  planter.improve(square, 1, 1)
  expect planter.work() > planted + spent
}
