// Finds the seeds that a solution can't do without.
import ./basin { Basin, Spot }
import ./pond { Cell, Pond, Threshold }

// Goes through a solution's seeds in reading order, and drops each one that the pond still freezes
// without. Returns the rest. So the first that's dropped is the first that isn't needed.
// Returns none if the work runs out.
pub fn seeds(pond: Pond, solution: [Cell], edit work_left: Int) -> List<Cell>? {
  (parts, seeded) = (basin.split(pond), Set.of(solution))
  var kept = Set.of(parts.forced_seeds)
  for basin in parts.basins {
    spots = basin.plain_spots().filter(spot => seeded.has(basin.cells[spot]))
    var water = Thawing { needs: basin.needs, size: basin.size(), work_left }
    kept_spots = water.keep(basin, spots)
    work_left = water.work_left
    for spot in try kept_spots { kept.add(basin.cells[spot]) }
  }

  solution.filter(cell => kept.has(cell))
}

// Like Water, but its ice can be taken back, since a copy for each seed is too slow in a large
// basin.
type Thawing {
  needs: List<Threshold>,
  size: Int,
  work_left: Int,
  // Each spot whose need was lowered, and what it had been.
  changes: List<(Spot, Threshold)> = [],
}

// Returns those that are kept of some seeds that freeze this water. Taking them by halves saves
// growing all of the others again for each one.
fn Thawing.keep(edit self, basin: Basin, spots: [Spot]) -> List<Spot>? {
  require @size == 0 or not spots.is_empty()

  if @size == 0 { return [] }
  if spots.size == 1 { return spots }
  if @work_left <= 0 { return none }
  (early, late) = (spots[..spots.size / 2], spots[spots.size / 2..])
  kept = try @keep_after(basin, late, early)
  kept + try @keep_after(basin, kept, late)
}

// Does that once some others have been planted, and then thaws their ice.
fn Thawing.keep_after(edit self, basin: Basin, planted: [Spot], spots: [Spot]) -> List<Spot>? {
  (size, first) = (@size, @changes.size)
  for spot in planted { @seed(basin, spot) }
  kept = @keep(basin, spots)
  for (spot, need) in reverse @changes[first..] { @needs[spot] = need }
  @changes.truncate(first)
  @size = size
  kept
}

fn Thawing.seed(edit self, basin: Basin, spot: Spot) {
  if @needs[spot] == 0 { return }
  @changes.push((spot, replace(edit @needs[spot], 0)))
  var fresh_ice: List<Spot> = [spot]
  while fresh_ice.pop() is some(ice) {
    @size -= 1
    @work_left -= 1
    for other in basin.neighbors[ice] {
      need = @needs[other]
      if need == 0 { continue }
      @changes.push((other, need))
      @needs[other] = need - 1
      if need == 1 { fresh_ice.push(other) }
    }
  }
}
