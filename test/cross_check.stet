// Checks the exhaustive search and the sweep on more and larger ponds than the unit tests have time
// for. They run with no solution to stop at, so a size that's wrongly ruled out shows as a larger
// answer. The floors are proved, so this mostly shows that solutions are found and no check fails.
import parallel
import random
import /src/basin { Parts }
import /src/exhaustive { Search }
import /src/plans { is_solvable }
import /src/planter { Planter }
import /src/pond { Pond }
import /src/route { Heading, Route }
import /src/split_check
import /src/sweep { Sweep }
import /src/sweeps { Sweeps }
import /src/water { Water }
import ./helpers { mix_count }

const no_limit = 1 << 60

fn random_drawing(seed: Int, height: Size, width: Size) -> Text {
  var rng = random.new(seed)
  helpers.draw(edit rng, helpers.mix_for(seed), height, width)
}

fn split(pond: Pond) -> Parts {
  claim every basin in result.basins { is_solvable(basin) }

  split_check.split(pond) else panic("the pond can be frozen")
}

fn fewest_by_search(pond: Pond) -> Int {
  parts = split(pond)
  parts.forced_seeds.size + parts.basins.sum(basin => {
    var search = Search.new(basin)
    search.advance(basin, no_limit, no_limit)
    search.floor
  })
}

// Returns none if the sweep gave up.
fn fewest_by_sweeping(pond: Pond) -> Int? {
  parts = split(pond)
  var count = parts.forced_seeds.size
  for basin in parts.basins {
    var sweeps = try Sweeps.new(basin, no_limit, no_limit)
    sweeps.advance(basin, no_limit, no_limit)
    count += (try sweeps.solution()).size
  }

  count
}

// Whether the sweeps from all four sides fit each other: no floor is above any solution.
fn headings_agree(pond: Pond) -> Bool {
  split(pond).basins.all(basin => {
    var most_floor = 0, least_solution = basin.size()
    for heading in Heading.all {
      var sweep = Sweep.new(basin, Route.new(basin, heading) else panic("the basin is narrow"))
      sweep.advance(basin, no_limit, 100_000)
      most_floor = max(most_floor, sweep.floor())
      if sweep.solution is some(seeds) { least_solution = min(least_solution, seeds.size) }
    }

    most_floor <= least_solution
  })
}

// Sweeps a large pond from each side that it's narrow enough for, and replants it. Returns none if
// a solution is wrong or beats a floor, and otherwise whether the sweeps settled every basin.
fn is_settled(pond: Pond) -> Bool? {
  var is_all_settled = true
  for basin in split(pond).basins {
    var planter = Planter.new(basin), most_floor = 0, is_solved = false
    planter.improve(basin, 1, 100_000)
    var least_solution = planter.best.size
    for heading in Heading.all {
      var sweep = Sweep.new(basin, Route.new(basin, heading) else continue)
      sweep.advance(basin, no_limit, 100_000)
      most_floor = max(most_floor, sweep.floor())
      seeds = sweep.solution else continue
      if seeds.size != sweep.floor() or not Water.after(basin, seeds).is_gone() { return none }
      (least_solution, is_solved) = (min(least_solution, seeds.size), true)
    }

    if most_floor > least_solution { return none }
    is_all_settled = is_all_settled and is_solved
  }

  is_all_settled
}

// Checks ponds of one shape. A floor is only put to the test by a best solution, so enough of them
// have to be settled.
fn check_shape(name: Str, drawings: [Text], least_settled: Int) -> Bool {
  verdicts =
    parallel.map(drawings, drawing => is_settled(Pond.parse(drawing) catch _ { return none }))
  if verdicts.find_where(verdict => verdict is none) is some(at) {
    Console.print("the searches disagree about this pond:\n{drawings[at]}")
    return false
  }

  settled_count = verdicts.count(verdict => verdict == true)
  Console.print("{settled_count} of {drawings.size} {name} ponds were settled")
  settled_count >= least_settled
}

fn fewest_by_planting(pond: Pond) -> Int {
  parts = split(pond)
  parts.forced_seeds.size + parts.basins.sum(basin => {
    var planter = Planter.new(basin)
    planter.improve(basin, 1, 300_000)
    planter.best.size
  })
}

// A water cell of a small pond, for the brute force, which shares no code with the search.
type Place { bit: u64, neighbors: u64, threshold: Int }

fn places(pond: Pond) -> List<Place> {
  var found = List<Place>()
  for row, thresholds in pond.rows {
    for column, threshold in thresholds {
      bit = u64(1) << (8 * row + column)
      neighbors = (bit >> 8) | (bit >> 1) | (bit << 1) | (bit << 8)
      if threshold > 0 { found.push(Place { bit, neighbors, threshold }) }
    }
  }

  found
}

fn freezes_all(water: [Place], seeds: u64) -> Bool {
  var ice = seeds
  loop {
    before = ice
    for place in water {
      if (ice & place.neighbors).count_ones() >= place.threshold { ice |= place.bit }
    }

    if ice == before { return ice.count_ones() == water.size }
  }
}

// Tries every way to add `count` seeds from water[first..].
fn can_freeze(water: [Place], seeds: u64, first: Size, count: Int) -> Bool {
  if count == 0 { return freezes_all(water, seeds) }
  for at in first..=water.size - count {
    if can_freeze(water, seeds | water[at].bit, at + 1, count - 1) { return true }
  }

  false
}

fn main() -> u8 {
  for seed in 0..140 {
    drawing = random_drawing(seed, 4, 5 + seed / mix_count % 2)
    pond = Pond.parse(drawing)
    (water, fewest) = (places(pond), fewest_by_search(pond))
    if not can_freeze(water, 0, 0, fewest) or can_freeze(water, 0, 0, fewest - 1) {
      Console.print("brute force disagrees that this takes {fewest} seeds:\n{drawing}")
      return 1
    }

    if fewest_by_sweeping(pond) != fewest {
      Console.print("the sweep disagrees that this takes {fewest} seeds:\n{drawing}")
      return 1
    }
  }

  for seed in 0..350 {
    drawing = random_drawing(seed, 7, 6 + seed / mix_count % 3)
    pond = Pond.parse(drawing)
    fewest = fewest_by_search(pond)
    if fewest_by_planting(pond) < fewest {
      Console.print("planting beat the minimal par of this pond:\n{drawing}")
      return 1
    }

    if fewest_by_sweeping(pond) != fewest {
      Console.print("the sweep disagrees that this takes {fewest} seeds:\n{drawing}")
      return 1
    }
  }

  drawings = List.filled_by(7000, seed => random_drawing(seed, 5 + seed % 8, 5 + seed % 5))
  if parallel.find_where(drawings, drawing => not headings_agree(Pond.parse(drawing))) is some(at) {
    Console.print("a sweep beat another's floor for this pond:\n{drawings[at]}")
    return 1
  }

  broad = List.filled_by(420, seed => random_drawing(seed, 5 + seed % 11, 13 + seed % 3))
  long = List.filled_by(210, seed => random_drawing(seed, 40 + 2 * seed, 3 + seed % 6))
  if check_shape("broad", broad, 350) and check_shape("long", long, 130) { 0 } else { 1 }
}
