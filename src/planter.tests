import ./basin
import ./model { Mix, Side }

test "planting freezes every basin, with no seed twice" (
  mix: Mix,
  height: Side,
  width: Side,
  seed: Int,
) {
  for basin in basin.split(model.random_pond(mix, height, 2 * width, seed)).basins {
    seeds = Planter.new(basin).best
    expect Water.after(basin, seeds).is_gone() and Set.of(seeds).size == seeds.size
  }
}

test "a square of still water takes about a seed for each row" {
  square = basin.split(model.random_pond(:still, 30, 30, 0)).basins[0]
  expect Planter.new(square).best.size <= 31
}
