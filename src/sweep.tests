import ./basin
import ./exhaustive { Search }
import ./model { Mix, Side }
import ./pond { Pond }
import ./route { Heading }

const no_limit = 1 << 60

fn sweep(basin: Basin, heading: Heading, work: Int) -> Outcome {
  outcome = settle_along(basin, Route.new(basin, heading) else panic("the basin is narrow"), work)
  if outcome.solution is some(seeds) {
    expect seeds.size == outcome.floor and Water.after(basin, seeds).is_gone()
  }

  outcome
}

fn fewest_seeds(basin: Basin, heading: Heading) -> Int {
  outcome = sweep(basin, heading, no_limit)
  expect outcome.solution is not none
  outcome.floor
}

test "it needs as few seeds as trying every set does" (mix: Mix, seed: Int, heading: Heading) {
  pond = model.random_pond(mix, 3, 3, seed)
  parts = basin.split(pond)
  found = parts.basins.sum(basin => fewest_seeds(basin, heading))
  expect parts.forced_seeds.size + found == model.fewest_seeds(pond)
}

test "it agrees with the search for wide basins" (
  mix: Mix,
  side: Side,
  seed: Int,
  heading: Heading,
) {
  for basin in basin.split(model.random_pond(mix, side, 4, seed)).basins {
    var search = Search.new(basin)
    search.advance(basin, no_limit, no_limit)
    expect fewest_seeds(basin, heading) == search.floor
  }
}

test "its floor is true however soon the work runs out" (
  mix: Mix,
  side: Side,
  seed: Int,
  work: u8,
) {
  for basin in basin.split(model.random_pond(mix, side, 6, seed)).basins {
    expect sweep(basin, :south, work).floor <= fewest_seeds(basin, :east)
  }
}

test "a front may fill every slot" {
  basin = basin.split(model.random_pond(:still, 3, 15, 0)).basins[0]
  expect fewest_seeds(basin, each(Heading.all)) == 9
}
