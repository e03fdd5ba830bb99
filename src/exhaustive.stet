// Rules out small sets of seeds, one size at a time, until it finds a set that works.
//
// Some seed has to touch each pocket, so the search picks a pocket and tries a seed in it. If that
// can't be finished with the seeds that are left, then nor can any spot that the seed froze, since
// less ice never helps. Those spots are ruled out, and the search tries again. It gives up on
// a position as soon as the known pockets and the debt demand more seeds than are left.
//
// The search keeps its own stack, so it can stop and go on later.
part proofs/exhaustive

import random
import ./basin { Basin, Spot }
import ./demands { Demands, has_any, has_spot, is_touched, lets_rival }
import ./plans { fewest_seeds, is_solvable }
import ./pockets
import ./trials { Trials }
import ./water { Water }

// How long prices are adjusted at each look at a position. This was chosen by timing.
const price_steps = 40

// The position after some seeds.
type Level {
  water: Water,
  // The spots of water that might be seeds of a solution of the size that's being tried.
  allowed: List<Spot>,
}

pub type Search {
  // No solution has fewer seeds than this.
  pub readonly floor: Int = 1,
  // A solution with just that many, once one has been found.
  pub readonly solution: List<Spot>? = none,
  // levels[i] is the position after the first i of the seeds.
  levels: List<Level> = [],
  seeds: List<Spot> = [],
  trials: Trials,
  demands: Demands,
  rng: random.Rng,
  // How many more times to look for a new pocket before trying a seed.
  looks_left: Int = 0,
  level_work: Int = 0,
  work_limit: Int = 0,
}

// What to do next, after looking at a position.
type Advice =
  | try_seed(Spot)
  | look_again
  | takes_at_least(Int)  // This is more seeds than are left.

// Whether the floor is true, and the search is fit to go on.
pub spec fn Search.is_sound(self, basin: Basin) -> Bool {
  @floor <= fewest_seeds(basin) and @keeps_rival(basin)
}

pub fn Search.new(basin: Basin) -> Search {
  claim if is_solvable(basin) { result.is_sound(basin) }

  proof if is_solvable(basin) { water.every_basin_takes_a_seed(basin) }
  Search { trials: Trials.new(basin), demands: Demands.new(basin), rng: random.new(2) }
}

pub fn Search.work(self) -> Int { @trials.work + @demands.work + @level_work }

// Searches until it has done this much more work, found a solution, or raised the floor to `goal`.
// One step in a large basin can overrun the work, and then the excess is taken from later calls.
pub fn Search.advance(edit self, basin: Basin, goal: Int, work: Int) {
  proved require @is_sound(basin)
  claim @is_sound(basin)

  @work_limit += work
  while @solution is none and @floor < goal and @work() < @work_limit {
    invariant @is_sound(basin)

    if @levels.is_empty() {
      @levels.push(Level { water: Water.new(basin), allowed: basin.plain_spots() })

      // Pockets that are found here serve the whole search, so it's worth looking for many.
      @looks_left = basin.size()
    }

    @level_work += 3 * basin.size()
    match @examine(basin, @trials.work + @work_limit - @work()) {
      :try_seed(spot) => @descend(basin, spot)
      :look_again => {}
      :takes_at_least(count) => @back_up(basin, count)
    }
  }
}

fn Search.descend(edit self, basin: Basin, seed: Spot) {
  proved require @is_sound(basin), @is_under_way()
  claim @is_sound(basin)

  spec before = self
  level = @levels[@seeds.size]
  var water = copy level.water
  water.seed(basin, seed)
  allowed = level.allowed.filter(spot => water.has(spot))
  @seeds.push(seed)
  @looks_left = 1
  if water.is_gone() { @solution = @seeds }
  @levels.push(Level { water, allowed })
  proof descent_keeps_rival(basin, before.floor, before.levels, @levels[@seeds.size])
}

// Leaves a position that takes at least `count` more seeds, if only its allowed spots are used.
fn Search.back_up(edit self, basin: Basin, count: Int) {
  proved require @is_sound(basin), @is_under_way(), @is_shown(basin, count)
  claim @is_sound(basin)

  spec before = self
  failed = @levels.pop() else panic("the search has no position")
  if @seeds.pop() is not none {
    @levels[@seeds.size].allowed.retain(spot => failed.water.has(spot))
    proof retreat_keeps_rival(basin, @floor, before.levels, @levels[@seeds.size])
  } else if failed.allowed == basin.plain_spots() {
    @floor = count
  } else {
    // The spots were only ruled out for this size, so the count says nothing about larger ones.
    @floor += 1
  }
}

fn Search.examine(edit self, basin: Basin, trials_limit: Int) -> Advice {
  proved require @is_sound(basin), @is_under_way()
  claim @is_sound(basin) and @is_under_way()
  claim if result is :takes_at_least(count) { @is_shown(basin, count) }

  level = @levels[@seeds.size]
  seeds_left = @floor - @seeds.size
  spec was_allowed = lets_rival(basin, level.water, level.allowed)
  proof level.water.takes_a_seed(basin)
  most_need = level.allowed.map(spot => level.water.needs[spot]).max()
    else return :takes_at_least(seeds_left + 1)

  // This is much cheaper than the prices, and often enough.
  fewest = max(level.water.debt(basin).ceil_div(most_need), 1)
  proof if was_allowed { needs_are_at_most(basin, level, most_need) }
  if fewest > seeds_left { return :takes_at_least(fewest) }

  @demands.load(basin, level.water, level.allowed)
  @demands.adjust_prices(price_steps)
  bound = @demands.bound()
  if bound.fewest_seeds() > seeds_left { return :takes_at_least(bound.fewest_seeds()) }

  if @looks_left > 0 or @demands.tightest_pocket() is none {
    @looks_left -= 1
    if @learn_pocket(basin, trials_limit) or @seeds.is_empty() { return :look_again }
  }

  spec before = @levels
  edit allowed = @levels[@seeds.size].allowed
  allowed.retain(spot => bound.allows(spot, seeds_left))
  proof narrowing_keeps_rival(basin, @floor, before, @levels[@seeds.size])
  pocket = @demands.tightest_pocket() else panic("a pocket was just learned")
  choices = pocket.filter(spot => bound.allows(spot, seeds_left))
  prove if was_allowed and @demands.rival_seeds.size <= seeds_left { choices.size > 0 }
  :try_seed(
    choices.max_by(spot => @demands.shares[spot]) else return :takes_at_least(seeds_left + 1)
  )
}

// Looks for a pocket that the shares of seeds miss, since knowing it will raise the bound. Returns
// whether it kept one, which it always does if none is known.
fn Search.learn_pocket(edit self, basin: Basin, trials_limit: Int) -> Bool {
  proved require @is_sound(basin), @is_under_way()
  proved require @demands.rival_seeds == @levels[@seeds.size].water.rival_seeds(basin)
  claim @demands.is_fair(basin) and @demands.rival_seeds == (old @demands).rival_seeds
  claim if (old @demands).is_met() { @demands.is_met() }

  level = @levels[@seeds.size]
  center = level.allowed[@rng.below(level.allowed.size)]

  // The spots with large shares are shrunk away first, and then those that are far from the center.
  var ranked = level.allowed.map(spot => {
    rank = 1000.0 * @demands.shares[spot] + 10.0 * F32(basin.distance(spot, center)).sqrt()
    (rank.to_int() else panic("a share is between 0 and 1"), spot)
  })

  ranked.sort_by_int(((rank, _)) => -rank)
  order = ranked.map(((_, spot)) => spot)
  pocket = pockets.shrink(basin, copy level.water, order, edit @trials, trials_limit)
  proof pocket.takes_a_seed(basin)
  var share: F32 = 0.0
  for spot in level.allowed {
    if pocket.has(spot) { share += @demands.shares[spot] }
  }

  if share >= 0.95 and @demands.tightest_pocket() is not none { return false }
  @demands.add_pocket(pocket.spots())
  true
}
