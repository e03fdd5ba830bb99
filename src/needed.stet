// Finds the seeds that a solution can't do without.
//
// Growing all of the other seeds again for each one would be slow. So both jobs here take the seeds
// by halves: they plant one half while they look into the other, and then thaw it.
import ./basin { Basin, Spot }
import ./pond { Cell, Pond }
import ./thawing { Thawing }

// If the work ran out, the seeds are still a solution, but some may be spare.
pub data Kept { seeds: List<Cell>, is_finished: Bool }

// Goes through a solution's seeds in reading order, and drops each one that the pond still freezes
// without, unless it's planted.
pub fn drop_spares(pond: Pond, solution: [Cell], planted: [Cell], edit work_left: Int) -> Kept {
  (parts, seeded) = (basin.split(pond, Set.of(planted)), Set.of(solution))
  var kept = Set.of(parts.forced_seeds), is_finished = true
  for basin in parts.basins {
    var water = Thawing.new(basin, work_left)
    for spot in keep(basin, edit water, spots_of(basin, seeded)) { kept.add(basin.cells[spot]) }
    (work_left, is_finished) = (water.work_left, is_finished and not water.has_run_out)
  }

  Kept { seeds: solution.filter(cell => kept.has(cell)), is_finished }
}

// Returns those that are kept of some seeds that freeze this water. Any that there's no work left
// to try are kept.
fn keep(basin: Basin, edit water: Thawing, seeds: [Spot]) -> List<Spot> {
  require water.is_gone() or not seeds.is_empty()

  if water.is_gone() { return [] }
  if seeds.size == 1 { return seeds }
  (early, late) = halves(seeds)
  kept = keep_after(basin, edit water, late, early)
  kept + keep_after(basin, edit water, kept, late)
}

// Does that while some others are planted.
fn keep_after(basin: Basin, edit water: Thawing, planted: [Spot], seeds: [Spot]) -> List<Spot> {
  before = water.plant(basin, planted) else return seeds
  kept = keep(basin, edit water, seeds)
  water.thaw_to(before)
  kept
}

pub type SpareCheck = spare(Cell) | all_needed | out_of_work

// Looks for the first seed in reading order that the pond still freezes without. It takes the pond
// whole, so that no work goes on a later seed, whichever basin that's in.
pub fn first_spare(pond: Pond, solution: [Cell], edit work_left: Int) -> SpareCheck {
  whole = Basin.of_all_water(pond)
  var water = Thawing.new(whole, work_left)
  answer = first_spare_among(whole, edit water, spots_of(whole, Set.of(solution)))
  work_left = water.work_left
  answer
}

// Does that for some seeds that freeze this water.
fn first_spare_among(basin: Basin, edit water: Thawing, seeds: [Spot]) -> SpareCheck {
  require water.is_gone() or not seeds.is_empty()

  if water.is_gone() and seeds.first() is some(spot) { return :spare(basin.cells[spot]) }
  if seeds.size <= 1 { return :all_needed }
  (early, late) = halves(seeds)
  for (planted, tried) in [(late, early), (early, late)] {
    before = water.plant(basin, planted) else return :out_of_work
    answer = first_spare_among(basin, edit water, tried)
    water.thaw_to(before)
    if answer is not :all_needed { return answer }
  }

  :all_needed
}

// Returns the seeds that lie in a basin, in reading order.
fn spots_of(basin: Basin, seeds: Set<Cell>) -> List<Spot> {
  basin.plain_spots().filter(spot => seeds.has(basin.cells[spot]))
}

fn halves(seeds: [Spot]) -> ([Spot], [Spot]) { (seeds[..seeds.size / 2], seeds[seeds.size / 2..]) }
