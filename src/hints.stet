// Explains why some seeds fail, by finding pockets that they missed.
import ./basin
import ./game { are_apart, is_among, is_frozen, is_pocket, resists }
import ./pockets
import ./pond { Cell, Pond }
import ./water { Water }

// About a second's work. After that, the rest of a basin's water is shown as one large pocket.
const work_limit = 50_000_000

// Returns pockets that hold no seed and share no cell, in reading order. There are none only if the
// seeds freeze the pond.
pub fn missed_pockets(pond: Pond, seeds: [Cell]) -> List<List<Cell>> {
  // These hold because the pockets are checked.
  claim are_apart(result) and every pocket in result {
    is_pocket(pond, pocket) and every seed in seeds { not pocket.has(seed) }
  }

  // Nobody finishes the pond with fewer seeds than there are pockets.
  claim every more: List<Cell> {
    every round: Size {
      if is_frozen(pond, seeds + more, round) { more.size >= result.size }
    }
  }

  found = find_pockets(pond, Set.of(seeds))
  if not found.all(pocket => check_pocket(pond, pocket)) { panic("a pocket could freeze") }
  if not check_apart(seeds, found) { panic("a pocket has a seed, or a cell of another") }
  prove every more: List<Cell> {
    every round: Size {
      if is_frozen(pond, seeds + more, round) { more.size >= found.size }
    }
  } by {
    game.each_pocket_takes_a_seed(pond, found, seeds, more, round)
  }

  found
}

fn find_pockets(pond: Pond, seeds: Set<Cell>) -> List<List<Cell>> {
  parts = basin.split(pond)
  var found: List<List<Cell>> =
    parts.forced_seeds.filter(cell => not seeds.has(cell)).map(cell => List.filled(1, cell))
  for basin in parts.basins {
    planted = Water.new(basin).spots().filter(spot => seeds.has(basin.cells[spot]))
    for spots in pockets.separate(
      basin,
      Water.after(basin, planted),
      parts.share_of(work_limit, basin),
    ) {
      found.push(spots.map(spot => basin.cells[spot]))
    }
  }

  found.sort_by(pocket => pocket[0])
  found
}

fn check_pocket(pond: Pond, cells: [Cell]) -> Bool {
  claim if result { cells.size > 0 and is_pocket(pond, cells) }

  members = Set.of(cells)
  for at, cell in cells {
    invariant every i in 0..at { resists(pond, cells, cells[i]) }

    water_outside = cell.neighbors().count(other => pond.is_water(other) and not members.has(other))
    if water_outside >= pond.threshold(cell.row, cell.column) { return false }
  }

  not cells.is_empty()
}

fn check_apart(seeds: [Cell], found: [List<Cell>]) -> Bool {
  claim if result {
    are_apart(found) and every pocket in found {
      every seed in seeds { not pocket.has(seed) }
    }
  }

  var taken = Set.of(seeds)
  for at, pocket in found {
    invariant are_apart(found[..at]) and every seed in seeds { taken.has(seed) }
    invariant every i in 0..at {
      every cell in found[i] { taken.has(cell) and not seeds.has(cell) }
    }

    if pocket.any(cell => taken.has(cell)) { return false }
    taken.extend(pocket)
  }

  true
}
