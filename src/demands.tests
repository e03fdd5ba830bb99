import random
import ./basin
import ./helpers { first_basin, no_limit }
import ./model { Mix }
import ./pockets
import ./pond { Pond }
import ./trials { Trials }

test "three demands that overlap in a ring take two seeds" {
  square = first_basin(Pond.parse("..\n.."))
  var demands = Demands.new(square)
  demands.load(square, Water.new(square), [0, 1, 2])
  demands.debt = 0
  for pocket in [[Spot(0), 1], [1, 2], [0, 2]] { demands.add_pocket(copy pocket[..]) }
  demands.adjust_prices(100)
  expect demands.bound().fewest_seeds() == 2
}

test "a pocket that a seed has touched makes no demand" {
  square = first_basin(Pond.parse("..\n.."))
  var demands = Demands.new(square)
  demands.load(square, Water.new(square), [0, 2, 3])
  demands.add_pocket([0, 1])
  expect demands.tightest_pocket() is some([0])
  demands.load(square, Water.after(square, [1]), [0, 2, 3])
  expect demands.tightest_pocket() is none
}

// With no steps, the prices are arbitrary. With many, the bound is often exact.
test "no solution beats the bound or uses a spot that it rules out" (
  mix: Mix,
  seed: Int,
  step_count: u8,
) {
  var rng = random.new(seed)
  for basin in basin.split(model.random_pond(mix, 3, 3, seed)).basins {
    water = Water.new(basin)
    var demands = Demands.new(basin), trials = Trials.new(basin), order = water.spots()
    allowed = water.spots().filter(spot => spot == 0 or rng.below(5) > 0)
    demands.load(basin, water, allowed)
    for _ in 0..6 {
      rng.shuffle(edit order)
      demands.add_pocket(pockets.shrink(basin, copy water, order, edit trials, no_limit).spots())
    }

    demands.debt_price = F32(rng.float()) / 2.0
    for edit pocket in demands.known { pocket.price = F32(rng.float()) }
    demands.adjust_prices(step_count)
    bound = demands.bound()
    for choice in 0..1 << allowed.size {
      var seeds = List<Spot>()
      for at, spot in allowed {
        if (choice >> at) & 1 == 1 { seeds.push(spot) }
      }

      if Water.after(basin, seeds).is_gone() {
        expect seeds.size >= bound.fewest_seeds()
          and seeds.all(spot => bound.allows(spot, seeds.size))
      }
    }
  }
}
