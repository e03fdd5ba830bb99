import random
import ./basin
import ./helpers { first_basin, no_limit }
import ./model { Mix, Side }
import ./pond { Pond }

// Whether these spots all stay water when every other cell of the pond is a seed.
fn resists(pond: Pond, basin: Basin, spots: [Spot]) -> Bool {
  cells = spots.map(spot => basin.cells[spot])
  frozen = model.times(pond, model.water(pond).filter(cell => not cells.has(cell)))
  not cells.is_empty() and cells.all(cell => not frozen.has(cell))
}

test "a block of currents is a pocket" {
  basin = first_basin(Pond.parse("......\n......\n..~~..\n..~~..\n......\n......"))
  expect separate(basin, Water.new(basin), no_limit)[0] == [14, 15, 20, 21]
}

test "a shrunk pocket resists freezing, and has no smaller one inside it" (
  mix: Mix,
  height: Side,
  width: Side,
  seed: Int,
) {
  pond = model.random_pond(mix, height, width, seed)
  var rng = random.new(seed)
  for basin in basin.split(pond).basins {
    var trials = Trials.new(basin), order = Water.new(basin).spots()
    rng.shuffle(edit order)
    pocket = shrink(basin, Water.new(basin), order, edit trials, no_limit)
    expect resists(pond, basin, pocket.spots())
    for spot in pocket.spots() {
      var rest = copy pocket
      rest.seed(basin, spot)
      expect rest.is_gone()
    }
  }
}

test "separate pockets resist freezing and share no spot, however soon the work runs out" (
  mix: Mix,
  side: Side,
  seed: Int,
  work_limit: u16,
) {
  pond = model.random_pond(mix, side, 5, seed)
  for basin in basin.split(pond).basins {
    found = separate(basin, Water.new(basin), work_limit)
    expect not found.is_empty() and found.all(pocket => resists(pond, basin, pocket))
    expect Set.of(found.flat_map(pocket => pocket)).size == found.sum(pocket => pocket.size)
  }
}
