// Finds pockets: sets of cells that can never freeze from outside. Whatever water some seeds leave
// is one. The smaller it is, the more it says about where a seed has to go, so it's then shrunk.
import ./basin { Basin, Spot }
import ./trials { Trials, lane_count }
import ./water { Water }

// How many places `separate` looks in for each pocket.
const centers_tried = 16

// Returns a pocket inside the water, by seeding each spot of `order` in turn unless that would
// freeze everything. No smaller pocket inside it leaves out a spot of `order`, except that it stops
// shrinking when the trials' work reaches `work_limit`.
pub fn shrink(
  basin: Basin,
  take water: Water,
  order: [Spot],
  edit trials: Trials,
  work_limit: Int,
) -> Water {
  require not water.is_gone()
  claim if water.is_fair(basin) { result.is_fair(basin) }
  claim result.is_within(water) and result.size != 0

  // The next spot is the last.
  var waiting = order.reversed(), batch = List<Spot>()
  while trials.work < work_limit {
    while batch.size < lane_count and waiting.pop() is some(spot) {
      if water.has(spot) { batch.push(spot) }
    }

    if batch.is_empty() { break }
    safe_count = min(trials.try_prefixes(basin, water, batch).trailing_zeros(), batch.size)
    for spot in batch[..safe_count] { water.seed(basin, spot) }
    batch.retain(spot => water.has(spot))

    // A spot that would freeze everything now will always do so, and so it stays in the pocket.
    var finishing = trials.try_each(basin, water, batch)
    batch.retain(_ => {
      stays = finishing & 1 == 1
      finishing >>= 1
      not stays
    })
  }

  // The trials aren't trusted.
  if water.is_gone() { panic("a pocket was shrunk to nothing") }
  water
}

// Returns small pockets inside the water that share no spot, so each needs a seed of its own.
pub fn separate(basin: Basin, take water: Water, work_limit: Int) -> List<List<Spot>> {
  var trials = Trials.new(basin), found = List<List<Spot>>()
  while not water.is_gone() {
    spots = water.spots()
    var smallest = copy spots
    for at in 0..spots.size by spots.size.ceil_div(centers_tried) {
      if trials.work >= work_limit { break }
      order = farthest_first(basin, copy spots, spots[at])
      pocket = shrink(basin, water, order, edit trials, work_limit)
      if pocket.size < smallest.size { smallest = pocket.spots() }
    }

    for spot in smallest { water.seed(basin, spot) }
    found.push(smallest)
  }

  found
}

// Shrinking in this order leaves a pocket that's close to `center`.
pub fn farthest_first(basin: Basin, take spots: List<Spot>, center: Spot) -> List<Spot> {
  spots.sort_by_int(spot => -basin.distance(spot, center))
  spots
}
