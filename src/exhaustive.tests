import ./basin
import ./helpers { no_limit, sample_basin, still }
import ./model { Mix, Side, Tenths }
import ./planter { Planter }

// The work comes in small pieces, so that the search is often stopped and started again.
fn solve(basin: Basin, piece: Int) -> List<Spot> {
  var search = Search.new(basin)
  while search.solution is none { search.advance(basin, no_limit, piece) }
  solution = search.solution else []
  expect solution.size == search.floor and Water.after(basin, solution).is_gone()
  expect solution.all(spot => not basin.is_reed[spot])
  solution
}

test "it needs as few seeds as trying every set does" (
  mix: Mix,
  tenths: Tenths,
  seed: Int,
  piece: u8,
) {
  for pond in model.without_and_with_reeds(model.random_pond(mix, 3, 3, seed), tenths, seed) {
    parts = basin.split(pond)
    found = parts.basins.sum(basin => solve(basin, 1 + Int(piece)).size)
    expect parts.forced_seeds.size + found == model.fewest_seeds(pond)
  }
}

test "replanting never beats it" (mix: Mix, side: Side, seed: Int) {
  for basin in basin.split(model.random_pond(mix, side, 4, seed)).basins {
    var planter = Planter.new(basin)
    planter.improve(basin, 1, 3000)
    expect solve(basin, no_limit).size <= planter.best.size
  }
}

test "the debt alone shows that a square of still water needs a seed for each row" {
  square = still(40, 40)
  var search = Search.new(square)
  search.advance(square, no_limit, 1)
  expect search.floor == 40
}

test "a step that overruns its work is paid for before the next" {
  square = sample_basin(:mixed, 20, 20)
  var search = Search.new(square)
  search.advance(square, no_limit, 1)
  spent = search.work()
  search.advance(square, no_limit, spent - 1)
  expect search.work() == spent
  search.advance(square, no_limit, 1)
  expect search.work() > spent
}
