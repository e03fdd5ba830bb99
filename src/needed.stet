// Finds the seeds that a solution can't do without.
import ./basin { Basin, Spot }
import ./pond { Cell, Pond }
import ./water { Water }

// Goes through a solution's seeds in reading order, and drops each one that the pond still freezes
// without. Returns the rest. So the first that's dropped is the first that isn't needed.
pub fn seeds(pond: Pond, solution: [Cell]) -> List<Cell> {
  (parts, seeded) = (basin.split(pond), Set.of(solution))
  var kept = Set.of(parts.forced_seeds)
  for basin in parts.basins {
    spots = basin.plain_spots().filter(spot => seeded.has(basin.cells[spot]))
    for spot in keep(basin, Water.new(basin), spots) { kept.add(basin.cells[spot]) }
  }

  solution.filter(cell => kept.has(cell))
}

// Does that for seeds that freeze this water. Taking them by halves saves growing all of the others
// again for each one.
fn keep(basin: Basin, take water: Water, spots: [Spot]) -> List<Spot> {
  require water.is_gone() or not spots.is_empty()

  if water.is_gone() { return [] }
  if spots.size == 1 { return spots }
  (early, late) = (spots[..spots.size / 2], spots[spots.size / 2..])
  var with_late = copy water
  for spot in late { with_late.seed(basin, spot) }
  kept = keep(basin, with_late, early)
  for spot in kept { water.seed(basin, spot) }
  kept + keep(basin, water, late)
}
