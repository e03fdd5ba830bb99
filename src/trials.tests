import random
import ./basin
import ./helpers { first_basin }
import ./model { Mix, Side }
import ./pond { Pond }

test "a ring of still water needs every other cell" {
  ring = first_basin(Pond.parse("...\n.#.\n..."))
  var trials = Trials.new(ring)
  expect trials.try_prefixes(ring, Water.new(ring), [0, 2, 5, 7, 1]) == ~Lanes(0b111)
  expect trials.try_each(ring, Water.after(ring, [0, 2, 5]), [4, 6, 7]) == 0b100
  expect trials.try_each(ring, Water.after(ring, [0, 2]), [4, 5, 7]) == 0
  expect trials.froze(3) == 0b010
}

test "each trial freezes what its seeds would freeze alone" (
  mix: Mix,
  height: Side,
  width: Side,
  seed: Int,
) {
  var rng = random.new(seed)
  for basin in basin.split(model.random_pond(mix, height, width, seed)).basins {
    // The same Trials is used twice, to show that a run leaves nothing behind.
    var trials = Trials.new(basin)
    for _ in 0..2 {
      start = Water.after(basin, Water.new(basin).spots().filter(_ => rng.below(9) == 0))
      spots = start.spots()
      lanes = spots.map(_ => rng.next() & rng.next())
      finished = trials.run(basin, start, spots, at => lanes[at])
      for lane in [0, rng.below(64), 63] {
        var alone = copy start
        for at, spot in spots {
          if (lanes[at] >> lane) & 1 == 1 { alone.seed(basin, spot) }
        }

        expect spots.filter(spot => (trials.froze(spot) >> lane) & 1 == 0) == alone.spots()
        expect ((finished >> lane) & 1 == 1) == alone.is_gone()
      }
    }
  }
}

test "a score counts the spots that froze and the debt that was paid" (
  mix: Mix,
  side: Side,
  seed: Int,
  weight: u16,
) {
  for basin in basin.split(model.random_pond(mix, side, 7, seed)).basins {
    var trials = Trials.new(basin)
    start = Water.after(basin, [0])
    _ = trials.try_prefixes(basin, start, start.spots())
    scores = trials.scores(basin, start, weight)
    var water = copy start
    for lane, spot in start.spots() {
      water.seed(basin, spot)
      expect scores[lane]
        == start.size - water.size + weight * (start.debt(basin) - water.debt(basin))
    }
  }
}
