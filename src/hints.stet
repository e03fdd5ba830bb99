// Explains why some seeds fail, by finding pockets that they missed.
import ./basin
import ./game { is_pocket, is_water_outside }
import ./pockets
import ./pond { Cell, Pond }
import ./water { Water }

// About a second's work. After that, the rest of a basin's water is shown as one large pocket.
const work_limit = 50_000_000

// Returns pockets that hold no seed and share no cell, in reading order. There are none only if the
// seeds freeze the pond.
pub fn missed_pockets(pond: Pond, seeds: [Cell]) -> List<List<Cell>> {
  // This holds because each is checked.
  claim every pocket in result {
    is_pocket(pond, pocket) and every seed in seeds { not pocket.has(seed) }
  }

  planted = Set.of(seeds)
  found = find_pockets(pond, planted)
  for pocket in found {
    if not check_pocket(pond, pocket) or pocket.any(cell => planted.has(cell)) {
      panic("a pocket could freeze")
    }
  }

  found
}

fn find_pockets(pond: Pond, seeds: Set<Cell>) -> List<List<Cell>> {
  parts = basin.split(pond)
  var found: List<List<Cell>> =
    parts.forced_seeds.filter(cell => not seeds.has(cell)).map(cell => List.filled(1, cell))
  for basin in parts.basins {
    planted = Water.new(basin).spots().filter(spot => seeds.has(basin.cells[spot]))
    for spots in pockets.separate(
      basin,
      Water.after(basin, planted),
      parts.share_of(work_limit, basin),
    ) {
      found.push(spots.map(spot => basin.cells[spot]))
    }
  }

  found.sort_by(pocket => (pocket[0].row, pocket[0].column))
  found
}

fn check_pocket(pond: Pond, cells: [Cell]) -> Bool {
  claim if result { is_pocket(pond, cells) }

  members = Set.of(cells)
  for cell in cells {
    var water_outside = 0
    for other in cell.neighbors() {
      water_outside += Int(pond.is_water(other) and not members.has(other))
    }

    if water_outside >= pond.threshold(cell.row, cell.column) { return false }
  }

  true
}
