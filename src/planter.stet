// Finds good solutions quickly, but can't tell whether they're the best. It plants seeds one at a
// time, each the best of 64 trials.
import random
import ./basin { Basin, Spot }
import ./trials { Trials, lane_count }
import ./water { Water }

// This weight makes paying off debt count for more than freezing many spots.
const debt_first: u16 = 1024

pub type Planter {
  // The smallest solution so far.
  pub readonly best: List<Spot> = [],
  trials: Trials,
  rng: random.Rng,
  // Scratch space for `gather`.
  candidates: List<Spot> = [],
  is_candidate: List<Bool>,
}

pub fn Planter.new(basin: Basin) -> Planter {
  var planter = Planter {
    trials: Trials.new(basin),
    rng: random.new(1),
    is_candidate: List.filled(basin.size() + 1, false),
  }

  var water = Water.new(basin), seeds = List<Spot>()
  for spot in Water.new(basin).spots() {
    while water.has(spot) {
      seeds.push(planter.plant_near(basin, edit water, spot, debt_first))
    }
  }

  planter.best = seeds
  planter
}

// Plants the best seed near a spot of water, and returns it. Ties are broken at random.
fn Planter.plant_near(
  edit self,
  basin: Basin,
  edit water: Water,
  center: Spot,
  debt_weight: u16,
) -> Spot {
  @gather(basin, water, center)
  finished = @trials.try_each(basin, water, @candidates)
  first = @rng.below(@candidates.size)
  var best = first
  if finished != 0 {
    best = (first + finished.rotate_right(first).trailing_zeros()) % lane_count
  } else {
    scores = @trials.scores(basin, water, debt_weight)
    for lane in first..@candidates.size {
      if scores[lane] > scores[best] { best = lane }
    }

    for lane in 0..first {
      if scores[lane] > scores[best] { best = lane }
    }
  }

  water.seed(basin, @candidates[best])
  @candidates[best]
}

// Makes the candidates the spots of water that are the fewest steps from `center`, one for each
// trial.
fn Planter.gather(edit self, basin: Basin, water: Water, center: Spot) {
  @candidates.clear()
  @candidates.push(center)
  @is_candidate[center] = true
  var at = 0
  while at < @candidates.size < lane_count {
    for other in basin.neighbors[@candidates[at]] {
      if water.has(other) and not @is_candidate[other] {
        @is_candidate[other] = true
        @candidates.push(other)
      }
    }

    at += 1
  }

  for spot in @candidates { @is_candidate[spot] = false }
  @candidates.truncate(lane_count)
}
