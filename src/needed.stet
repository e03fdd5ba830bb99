// Finds the seeds that a solution can't do without.
import ./basin { Basin, Spot }
import ./pond { Cell, Pond, Threshold }

// Freezing and thawing this many spots takes about as long as a unit of work does in Trials.
const spots_per_work = 2

// If the work ran out, the seeds are still a solution, but some may be spare.
pub data Kept { seeds: List<Cell>, is_finished: Bool }

// Goes through a solution's seeds in reading order, and drops each one that the pond still freezes
// without, unless it's planted.
pub fn drop_spares(pond: Pond, solution: [Cell], planted: [Cell], edit work_left: Int) -> Kept {
  (parts, seeded) = (basin.split(pond, Set.of(planted)), Set.of(solution))
  var kept = Set.of(parts.forced_seeds), is_finished = true
  for basin in parts.basins {
    spots = basin.plain_spots().filter(spot => seeded.has(basin.cells[spot]))
    var water = Thawing { needs: basin.needs, size: basin.size(), work_left }
    for spot in water.keep(basin, spots) { kept.add(basin.cells[spot]) }
    (work_left, is_finished) = (water.work_left, is_finished and not water.has_run_out)
  }

  Kept { seeds: solution.filter(cell => kept.has(cell)), is_finished }
}

pub type SpareCheck = spare(Cell) | all_needed | out_of_work

// Looks for the first seed in reading order that the pond still freezes without. It takes the pond
// whole, so that no work goes on a later seed, whichever basin that's in.
pub fn first_spare(pond: Pond, solution: [Cell], edit work_left: Int) -> SpareCheck {
  (whole, seeded) = (Basin.of_all_water(pond), Set.of(solution))
  spots = whole.plain_spots().filter(spot => seeded.has(whole.cells[spot]))
  var water = Thawing { needs: whole.needs, size: whole.size(), work_left, stops_at_spare: true }
  _ = water.keep(whole, spots)
  work_left = water.work_left
  if water.first_spare is some(spot) { return :spare(whole.cells[spot]) }
  if water.has_run_out { :out_of_work } else { :all_needed }
}

// Like Water, but its ice can be taken back, since a copy for each seed is too slow in a large
// basin.
type Thawing {
  needs: List<Threshold>,
  size: Int,
  work_left: Int,
  has_run_out: Bool = false,
  stops_at_spare: Bool = false,
  // If it does, this is the seed that it stopped at.
  first_spare: Spot? = none,
  // Each spot whose need was lowered, and what it had been.
  changes: List<(Spot, Threshold)> = [],
}

// Returns those that are kept of some seeds that freeze this water. Taking them by halves saves
// growing all of the others again for each one. Any that there's no work left to try are kept.
fn Thawing.keep(edit self, basin: Basin, spots: [Spot]) -> List<Spot> {
  require @size == 0 or not spots.is_empty()

  if @size == 0 {
    if @stops_at_spare { @first_spare = spots.first() }
    return []
  }

  if spots.size == 1 { return spots }
  (early, late) = (spots[..spots.size / 2], spots[spots.size / 2..])
  kept = @keep_after(basin, late, early)
  kept + @keep_after(basin, kept, late)
}

// Does that once some others have been planted, and then thaws their ice.
fn Thawing.keep_after(edit self, basin: Basin, planted: [Spot], spots: [Spot]) -> List<Spot> {
  if @first_spare is not none { return spots }
  if @work_left <= 0 {
    @has_run_out = true
    return spots
  }

  (size, first) = (@size, @changes.size)
  for spot in planted { @seed(basin, spot) }
  @work_left -= (size - @size).ceil_div(spots_per_work)
  kept = @keep(basin, spots)
  for (spot, need) in reverse @changes[first..] { @needs[spot] = need }
  @changes.truncate(first)
  @size = size
  kept
}

fn Thawing.seed(edit self, basin: Basin, spot: Spot) {
  if @needs[spot] == 0 { return }
  @changes.push((spot, replace(edit @needs[spot], 0)))
  var fresh_ice: List<Spot> = [spot]
  while fresh_ice.pop() is some(ice) {
    @size -= 1
    for other in basin.neighbors[ice] {
      need = @needs[other]
      if need == 0 { continue }
      @changes.push((other, need))
      @needs[other] = need - 1
      if need == 1 { fresh_ice.push(other) }
    }
  }
}
