// Finds good solutions quickly, but can't tell whether they're the best. It plants seeds one at a
// time, each the best of 64 trials, and then keeps pulling up a few and planting them again.
import random
import ./basin { Basin, Spot }
import ./trials { Trials, lane_count }
import ./water { Water }

// This weight makes paying off debt count for more than freezing many spots.
const debt_first: u16 = 1024

// The first planting may do this much work for each spot that it has frozen, and for `spare_spots`
// more, before it stops putting debt first. An ordinary pond takes less.
const work_per_spot = 512
const spare_spots = 256

// A move pulls up at most this many seeds.
const most_pulled = 4

pub type Planter {
  // The smallest solution so far.
  pub readonly best: List<Spot> = [],
  // The solution that's being changed, which may have one seed more than the best.
  current: List<Spot> = [],
  trials: Trials,
  regrowth_work: Int = 0,
  work_limit: Int = 0,
  rng: random.Rng,
  // Scratch space for `gather`.
  candidates: List<Spot> = [],
  is_candidate: List<Bool>,
}

pub fn Planter.new(basin: Basin) -> Planter {
  var planter = Planter {
    trials: Trials.new(basin),
    rng: random.new(1),
    is_candidate: List.filled(basin.size() + 1, false),
  }

  // Once all of the plain water is ice, so are the reeds.
  var water = Water.new(basin), seeds = List<Spot>()
  for spot in basin.plain_spots() {
    while water.has(spot) {
      // Putting debt first can mean trying the same wide flood for seed after seed, and never
      // taking it. The trial that freezes the most earns more allowance than all 64 of them cost.
      allowance = work_per_spot * (basin.size() - water.size + spare_spots)
      debt_weight = if planter.work() <= allowance { debt_first } else { 0 }
      planter.gather(basin, water, spot)
      seeds.push(planter.plant_best(basin, edit water, debt_weight))
    }
  }

  planter.current = seeds
  planter.best = seeds
  planter.work_limit = planter.work()
  planter
}

pub fn Planter.work(self) -> Int { @trials.work + @regrowth_work }

// Looks for a smaller solution, until it has done this much more work or has one as small as
// `goal`. One move in a large basin can overrun the work, and then the excess is taken from later
// calls.
pub fn Planter.improve(edit self, basin: Basin, goal: Int, work: Int) {
  @work_limit += work
  while @best.size > goal and @work() < @work_limit {
    @replant(basin)
    if @current.size < @best.size { @best = @current }
  }
}

// Replaces a few seeds that are close together, unless it takes more new ones to freeze the basin.
// Now and then it allows one more, to get out of a dead end.
fn Planter.replant(edit self, basin: Basin) {
  kept_count = @choose_pulled(basin)
  var seeds = copy @current[..kept_count], water = Water.after(basin, seeds)
  @regrowth_work += basin.size()
  may_grow = @current.size == @best.size and @rng.below(50 * @best.size) == 0
  most_seeds = @current.size + Int(may_grow)
  debt_weight = if @rng.below(2) == 0 { debt_first } else { u16(@rng.below(8)) }
  for at in reverse kept_count..@current.size {
    pulled = @current[at]
    while water.has(pulled) {
      if seeds.size == most_seeds { return }
      @gather(basin, water, pulled)

      // The first seed can't go back where it was, or most moves would change nothing.
      if seeds.size == kept_count and @candidates.size > 1 { _ = @candidates.swap_remove(0) }
      seeds.push(@plant_best(basin, edit water, debt_weight))
    }
  }

  // Every pulled seed is ice again, so the whole basin is.
  @current = seeds
}

// Moves a few seeds that are close together to the end of the current solution, and returns how
// many come before them.
fn Planter.choose_pulled(edit self, basin: Basin) -> Size {
  kept_count = max(@current.size - 1 - @rng.below(most_pulled), 0)
  center = @current[@rng.below(@current.size)]
  for end in reverse kept_count..@current.size {
    var nearest = 0, least = Int.max_value()
    for at, spot in @current[..end + 1] {
      distance = basin.distance(spot, center)
      if distance >= least { continue }

      // The noise lets a seed be pulled up with others than its very nearest.
      noisy = distance * (1 + @rng.below(8))
      if noisy < least { (nearest, least) = (at, noisy) }
    }

    @current.swap(nearest, end)
  }

  kept_count
}

// Plants the candidate that scores best, and returns it. Ties are broken at random.
fn Planter.plant_best(edit self, basin: Basin, edit water: Water, debt_weight: u16) -> Spot {
  finished = @trials.try_each(basin, water, @candidates)
  first = @rng.below(@candidates.size)
  var best = first
  if finished != 0 {
    best = (first + finished.rotate_right(first).trailing_zeros()) % lane_count
  } else {
    scores = @trials.scores(basin, water, debt_weight)
    for lane in first..@candidates.size {
      if scores[lane] > scores[best] { best = lane }
    }

    for lane in 0..first {
      if scores[lane] > scores[best] { best = lane }
    }
  }

  water.seed(basin, @candidates[best])
  @candidates[best]
}

// Makes the candidates the spots of water that are the fewest steps from `center`, one for each
// trial, with `center` first. Reeds are passed through, and then left out.
fn Planter.gather(edit self, basin: Basin, water: Water, center: Spot) {
  @candidates.clear()
  @candidates.push(center)
  @is_candidate[center] = true
  var at = 0
  while at < @candidates.size < lane_count {
    for other in basin.neighbors[@candidates[at]] {
      if water.has(other) and not @is_candidate[other] {
        @is_candidate[other] = true
        @candidates.push(other)
      }
    }

    at += 1
  }

  for spot in @candidates { @is_candidate[spot] = false }
  @candidates.retain(spot => not basin.is_reed[spot])
  @candidates.truncate(lane_count)
}
