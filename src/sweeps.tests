import ./basin
import ./helpers { no_limit, still }
import ./model { Mix }
import ./water { Water }

fn sweeps_of(basin: Basin) -> Sweeps {
  Sweeps.new(basin, no_limit, no_limit) else panic("the basin is narrow")
}

test "there's no sweep without the width, the work and the room for one" {
  expect Sweeps.new(still(12, 12), no_limit, no_limit) is not none
  expect Sweeps.new(still(16, 16), no_limit, no_limit) is none
  expect Sweeps.new(still(12, 12), 0, no_limit) is none
  expect Sweeps.new(still(12, 12), no_limit, 1000) is none
}

test "two sweeps that share a floor need as few seeds as one does" (
  mix: Mix,
  seed: Int,
  piece: u8,
) {
  for basin in basin.split(model.random_pond(mix, 6, 7, seed)).basins {
    var alone = Sweep.new(basin, route.best_first(basin)[0])
    alone.advance(basin, no_limit, no_limit)
    var both = sweeps_of(basin)
    both.work_done = solo_work
    while both.solution() is none { both.advance(basin, no_limit, 1 + Int(piece)) }
    seeds = both.solution() else []
    expect seeds.size == both.floor() == alone.floor() and Water.after(basin, seeds).is_gone()
  }
}

test "sweeps wait until they've been given the work to set up" {
  basin = still(12, 12)
  var sweeps = sweeps_of(basin)
  expect sweeps.set_up(basin, sweeps.setup_work - 1) == 0 and sweeps.floor() == 0
  expect sweeps.set_up(basin, 10) == 9 and sweeps.floor() == 12
}

test "sweeps that are put away keep what they've shown, and can go on" (
  mix: Mix,
  seed: Int,
  work: u8,
) {
  for basin in basin.split(model.random_pond(mix, 6, 7, seed)).basins {
    var sweeps = sweeps_of(basin)
    for turn in [Int(work), no_limit] {
      sweeps.advance(basin, no_limit, turn)
      before = copy sweeps
      sweeps.put_away()
      expect sweeps.running.is_empty()
      expect sweeps.floor() == before.floor() and sweeps.solution() == before.solution()
    }

    expect sweeps.solution() is some(seeds)
      and seeds.size == sweeps.floor()
      and Water.after(basin, seeds).is_gone()
  }
}
