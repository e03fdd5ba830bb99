// Rules out small sets of seeds, one size at a time, until it finds a set that works.
//
// Some seed has to touch each pocket, so the search picks a pocket and tries a seed in it. If that
// can't be finished with the seeds that are left, then nor can any spot that the seed froze, since
// less ice never helps. Those spots are ruled out, and the search tries again.
//
// The search keeps its own stack, so it can stop and go on later.
import ./basin { Basin, Spot }
import ./pockets
import ./trials { Trials, lane_count }
import ./water { Water }

// The position after some seeds.
type Level {
  water: Water,
  // The spots of water that might be seeds of a solution of the size that's being tried.
  allowed: List<Spot>,
}

pub type Search {
  // No solution has fewer seeds than this.
  pub readonly floor: Int = 1,
  // A solution with just that many, once one has been found.
  pub readonly solution: List<Spot>? = none,
  // levels[i] is the position after the first i of the seeds.
  levels: List<Level> = [],
  seeds: List<Spot> = [],
  trials: Trials,
  level_work: Int = 0,
}

// What looking at a position shows.
type Verdict =
  | try_seed(Spot)
  | takes_at_least(Int)  // This is more seeds than are left.

pub fn Search.new(basin: Basin) -> Search { Search { trials: Trials.new(basin) } }

fn Search.work(self) -> Int { @trials.work + @level_work }

// Searches until it has done this much more work, found a solution, or raised the floor to `goal`.
pub fn Search.advance(edit self, basin: Basin, goal: Int, work: Int) {
  work_limit = @work() + work
  while @solution is none and @floor < goal and @work() < work_limit {
    if @levels.is_empty() {
      water = Water.new(basin)
      @levels.push(Level { allowed: water.spots(), water })
    }

    @level_work += basin.size()
    match @examine(basin, @trials.work + work_limit - @work()) {
      :try_seed(spot) => @descend(basin, spot)
      :takes_at_least(count) => @back_up(basin, count)
    }
  }
}

fn Search.descend(edit self, basin: Basin, seed: Spot) {
  level = @levels[@seeds.size]
  var water = copy level.water
  water.seed(basin, seed)
  allowed = level.allowed.filter(spot => water.has(spot))
  @seeds.push(seed)
  if water.is_gone() { @solution = @seeds }
  @levels.push(Level { water, allowed })
}

// Leaves a position that takes at least `count` more seeds, if only its allowed spots are used.
fn Search.back_up(edit self, basin: Basin, count: Int) {
  failed = @levels.pop() else panic("the search has no position")
  if @seeds.pop() is not none {
    @levels[@seeds.size].allowed.retain(spot => failed.water.has(spot))
  } else if failed.allowed.size == basin.size() {
    @floor = count
  } else {
    // The spots were only ruled out for this size, so the count says nothing about larger ones.
    @floor += 1
  }
}

fn Search.examine(edit self, basin: Basin, trials_limit: Int) -> Verdict {
  level = @levels[@seeds.size]
  seeds_left = @floor - @seeds.size
  most_need = level.allowed.map(spot => level.water.needs[spot]).max()
    else return :takes_at_least(seeds_left + 1)
  fewest = max(level.water.debt(basin).ceil_div(most_need), 1)
  if fewest > seeds_left { return :takes_at_least(fewest) }

  pocket =
    pockets.shrink(basin, copy level.water, level.allowed.reversed(), edit @trials, trials_limit)
  choices = level.allowed.filter(spot => pocket.has(spot))
  if choices.is_empty() { return :takes_at_least(seeds_left + 1) }
  :try_seed(strongest(basin, level.water, choices.first_items(lane_count), edit @trials))
}

// Returns the seed that freezes the most, since it rules out the most if it fails.
fn strongest(basin: Basin, water: Water, choices: [Spot], edit trials: Trials) -> Spot {
  _ = trials.try_each(basin, water, choices)
  scores = trials.scores(basin, water, 0)
  choices[scores[..choices.size].find_max_by(score => score) else panic("there's no choice")]
}
