// Checks that splitting a pond hasn't made it any harder. Then the seeds that its parts take, added
// up, are a floor for the pond.
part proofs/split_check

import ./basin { Basin, Parts }
import ./game {
  can_freeze, has_all, is_frozen, is_ice, is_solution, takes_at_least_with, threshold_at,
}
import ./growth
import ./plans { beside, fewest_seeds, is_linked, is_plan, is_solvable, keeps_off_reeds }
import ./pond { Cell, Pond, land }

// Splits a pond for the searches, which will only look for solutions that have the planted seeds.
// Returns none if it can't be frozen.
pub fn split(pond: Pond, planted: [Cell] = []) -> Parts? {
  // This holds because the parts are checked.
  claim if result is some(parts) { are_fair(pond, planted, parts) } else { not can_freeze(pond) }

  if growth.first_stuck(pond) is not none { return none }
  parts = basin.split(pond, Set.of(planted))
  if not is_fair(pond, parts, planted) { panic("the pond was split wrongly") }
  parts
}

pub spec fn are_fair(pond: Pond, planted: [Cell], parts: Parts) -> Bool {
  (every basin in parts.basins { is_solvable(basin) })
    and takes_at_least_with(
      pond,
      planted,
      parts.forced_seeds.size + parts.basins.sum(basin => fewest_seeds(basin)),
    )
}

fn is_fair(pond: Pond, parts: Parts, planted: [Cell] = []) -> Bool {
  claim if result and (pond.reeds.is_empty() or can_freeze(pond)) { are_fair(pond, planted, parts) }

  given = Set.of(planted)
  if not parts.forced_seeds.all(cell => check_forced(pond, cell) or given.has(cell)) {
    return false
  }

  if not parts.basins.all(basin => check_links(basin) and check_needs(pond, basin)) { return false }
  if not check_distinct(pond, parts.forced_seeds + parts.basins.flat_map(basin => basin.cells)) {
    return false
  }

  proof parts_add_up(pond, planted, parts.forced_seeds, parts.basins)
  proof if pond.reeds.is_empty() or can_freeze(pond) {
    prove every basin in parts.basins { is_solvable(basin) } by { basin_is_solvable(pond, basin) }
  }

  true
}

pub fn check_forced(pond: Pond, cell: Cell) -> Bool {
  claim if result { is_forced(pond, cell) }

  cell.neighbors().count(other => pond.is_water(other)) < pond.threshold(cell.row, cell.column)
}

fn check_links(basin: Basin) -> Bool {
  claim if result { is_linked(basin) }

  size = basin.size()
  if not (0 < size < 1 << 32) or basin.neighbors.size != size or basin.is_reed.size != size {
    return false
  }

  if basin.needs.size != size + 1 or basin.needs[size] != 0 { return false }
  for spot, around in basin.neighbors {
    if basin.needs[spot] == 0 { return false }
    for side, other in around {
      if other != size and (other > size or basin.neighbors[other][3 - side] != spot) {
        return false
      }
    }
  }

  true
}

// A basin may treat the water around it as ice, but no spot can need more than that leaves, or have
// reeds that the pond doesn't.
fn check_needs(pond: Pond, basin: Basin) -> Bool {
  claim if result {
    every spot in 0..basin.cells.size { is_no_harder(pond, basin, spot) }
  }

  for spot, cell in basin.cells {
    [up, left, right, down] = basin.neighbors[spot]
    help = unlinked_water(pond, basin, up, cell.row - 1, cell.column)
      + unlinked_water(pond, basin, left, cell.row, cell.column - 1)
      + unlinked_water(pond, basin, right, cell.row, cell.column + 1)
      + unlinked_water(pond, basin, down, cell.row + 1, cell.column)
    threshold = pond.threshold(cell.row, cell.column)
    if threshold == land or help + basin.needs[spot] > threshold { return false }
    if basin.is_reed[spot] and not pond.is_reed(cell) { return false }
  }

  true
}

// Returns 1 if there's water at this row and column, and `link` doesn't lead to it.
inline fn unlinked_water(pond: Pond, basin: Basin, link: Size, row: Int, column: Int) -> Int {
  claim result == Int(is_unlinked_water(pond, basin, link, row, column))

  is_linked_to = link < basin.size() and basin.cells[link] == Cell { row, column }
  Int(not is_linked_to and pond.threshold(row, column) != land)
}

pub fn check_distinct(pond: Pond, cells: [Cell]) -> Bool {
  claim if result { cells.all_distinct(cell => cell) }

  var unclaimed = copy pond
  for at, cell in cells {
    invariant every i in 0..at { threshold_at(unclaimed, cells[i].row, cells[i].column) == 0 }

    if not unclaimed.is_water(cell) { return false }
    unclaimed.rows[cell.row][cell.column] = land
  }

  true
}
