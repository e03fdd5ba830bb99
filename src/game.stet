// The rules of the game, a cell and a round at a time, and what follows from them. Nothing here
// runs: these are the terms in which the other modules' claims are stated.
import ./pond { Cell, Pond }

// Seeds are ice in round 0. In each later round, a water cell freezes if enough of the four cells
// beside it were ice in the round before. Ice never melts, and land is never ice.
pub spec fn is_ice(pond: Pond, seeds: [Cell], round: Int, row: Int, column: Int) -> Bool {
  decreases max(round, 0)

  if threshold_at(pond, row, column) == 0 { return false }
  if round <= 0 { return is_among(seeds, row, column) }
  ice_beside = Int(is_ice(pond, seeds, round - 1, row - 1, column))
    + Int(is_ice(pond, seeds, round - 1, row + 1, column))
    + Int(is_ice(pond, seeds, round - 1, row, column - 1))
    + Int(is_ice(pond, seeds, round - 1, row, column + 1))
  is_ice(pond, seeds, round - 1, row, column) or ice_beside >= threshold_at(pond, row, column)
}

pub spec fn threshold_at(pond: Pond, row: Int, column: Int) -> Int {
  is_drawn = 0 <= row < pond.rows.size and 0 <= column < pond.rows[row].size
  if is_drawn { pond.rows[row][column] } else { 0 }
}

pub spec fn is_among(cells: [Cell], row: Int, column: Int) -> Bool {
  any cell in cells { cell.row == row and cell.column == column }
}

// Whether the whole pond is ice in this round.
pub spec fn is_frozen(pond: Pond, seeds: [Cell], round: Int) -> Bool {
  every row in 0..pond.rows.size {
    every column in 0..pond.rows[row].size {
      pond.rows[row][column] == 0 or is_ice(pond, seeds, round, row, column)
    }
  }
}

// Whether these seeds keep off the reeds, and have frozen the whole pond by this round.
pub spec fn is_solution(pond: Pond, seeds: [Cell], round: Int) -> Bool {
  is_frozen(pond, seeds, round) and every seed in seeds { not pond.reeds.has(seed) }
}

pub spec fn can_freeze(pond: Pond) -> Bool {
  any seeds: List<Cell> {
    any round: Size { is_solution(pond, seeds, round) }
  }
}

// No solution has fewer seeds than `count`.
pub spec fn takes_at_least(pond: Pond, count: Int) -> Bool {
  every seeds: List<Cell> {
    every round: Size {
      if is_solution(pond, seeds, round) { seeds.size >= count }
    }
  }
}

// The same, for just the solutions that have all of the planted seeds.
pub spec fn takes_at_least_with(pond: Pond, planted: [Cell], count: Int) -> Bool {
  every seeds: List<Cell> {
    every round: Size {
      if is_solution(pond, seeds, round) and has_all(seeds, planted) { seeds.size >= count }
    }
  }
}

pub spec fn has_all(seeds: [Cell], some_cells: [Cell]) -> Bool {
  every cell in some_cells { seeds.has(cell) }
}

// Every solution with as many seeds as these, or fewer, has all of them.
pub spec fn has_no_other(pond: Pond, seeds: [Cell]) -> Bool {
  every others: List<Cell> {
    every round: Size {
      if is_solution(pond, others, round) and others.size <= seeds.size { has_all(others, seeds) }
    }
  }
}

// These seeds are a solution, and any with as many seeds or fewer has just the same cells.
pub spec fn is_only_solution(pond: Pond, seeds: [Cell]) -> Bool {
  (any round: Size { is_solution(pond, seeds, round) }) and every others: List<Cell> {
    every round: Size {
      if is_solution(pond, others, round) and others.size <= seeds.size {
        has_all(others, seeds) and has_all(seeds, others)
      }
    }
  }
}

// Adding seeds never leaves less ice, in any round.
pub proof fn more_seeds_keep_ice(
  pond: Pond,
  seeds: [Cell],
  more: [Cell],
  round: Int,
  row: Int,
  column: Int,
) {
  require every seed in seeds {
    more.has(seed) or threshold_at(pond, seed.row, seed.column) == 0
  }

  claim if is_ice(pond, seeds, round, row, column) { is_ice(pond, more, round, row, column) }
  decreases max(round, 0)

  if round > 0 {
    more_seeds_keep_ice(pond, seeds, more, round - 1, row, column)
    more_seeds_keep_ice(pond, seeds, more, round - 1, row - 1, column)
    more_seeds_keep_ice(pond, seeds, more, round - 1, row + 1, column)
    more_seeds_keep_ice(pond, seeds, more, round - 1, row, column - 1)
    more_seeds_keep_ice(pond, seeds, more, round - 1, row, column + 1)
  }
}

// Any solution is still one with the planted seeds added, so each raises the floor by at most one.
// The count is a u32, as a spot is, so that a list of that many seeds can exist.
pub proof fn planting_costs_a_seed_each(pond: Pond, planted: [Cell], count: u32) {
  require takes_at_least_with(pond, planted, count)
  require every cell in planted { not pond.reeds.has(cell) }
  claim takes_at_least(pond, count - planted.size)

  prove every seeds: List<Cell> {
    every round: Size {
      if is_solution(pond, seeds, round) { seeds.size + planted.size >= count }
    }
  } by {
    if is_solution(pond, seeds, round) and seeds.size + planted.size < count {
      more: List<Cell> = seeds + planted
      prove every row in 0..pond.rows.size {
        every column in 0..pond.rows[row].size {
          pond.rows[row][column] == 0 or is_ice(pond, more, round, row, column)
        }
      } by {
        more_seeds_keep_ice(pond, seeds, more, round, row, column)
      }

      // So the floor for solutions with the planted seeds applies to these.
      prove is_solution(pond, more, round) and has_all(more, planted)
    }
  }
}

// Ice never melts.
pub proof fn ice_stays(pond: Pond, seeds: [Cell], early: Int, late: Int, row: Int, column: Int) {
  require 0 <= early <= late
  claim if is_ice(pond, seeds, early, row, column) { is_ice(pond, seeds, late, row, column) }
  decreases late

  if early < late { ice_stays(pond, seeds, early, late - 1, row, column) }
}

// A pocket is a set of water cells, each of which has too few neighbors outside it to freeze.
pub spec fn is_pocket(pond: Pond, cells: [Cell]) -> Bool {
  every cell in cells { resists(pond, cells, cell) }
}

pub spec fn resists(pond: Pond, cells: [Cell], cell: Cell) -> Bool {
  water_outside = Int(is_water_outside(pond, cells, cell.row - 1, cell.column))
    + Int(is_water_outside(pond, cells, cell.row + 1, cell.column))
    + Int(is_water_outside(pond, cells, cell.row, cell.column - 1))
    + Int(is_water_outside(pond, cells, cell.row, cell.column + 1))
  water_outside < threshold_at(pond, cell.row, cell.column)
}

pub spec fn is_water_outside(pond: Pond, cells: [Cell], row: Int, column: Int) -> Bool {
  threshold_at(pond, row, column) != 0 and not is_among(cells, row, column)
}

// No cell of a pocket ever freezes, unless a seed is in it.
pub proof fn pocket_stays_water(
  pond: Pond,
  pocket: [Cell],
  seeds: [Cell],
  round: Int,
  row: Int,
  column: Int,
) {
  require is_pocket(pond, pocket), every seed in seeds { not pocket.has(seed) }
  claim if is_among(pocket, row, column) { not is_ice(pond, seeds, round, row, column) }
  decreases max(round, 0)

  if round > 0 {
    pocket_stays_water(pond, pocket, seeds, round - 1, row, column)
    pocket_stays_water(pond, pocket, seeds, round - 1, row - 1, column)
    pocket_stays_water(pond, pocket, seeds, round - 1, row + 1, column)
    pocket_stays_water(pond, pocket, seeds, round - 1, row, column - 1)
    pocket_stays_water(pond, pocket, seeds, round - 1, row, column + 1)
  }
}

pub spec fn are_apart(pockets: [List<Cell>]) -> Bool {
  every j in 0..pockets.size {
    every i in 0..j {
      every cell in pockets[i] { not pockets[j].has(cell) }
    }
  }
}

// If some seeds miss pockets that share no cell, it takes another seed for each.
pub proof fn each_pocket_takes_a_seed(
  pond: Pond,
  pockets: [List<Cell>],
  seeds: [Cell],
  more: [Cell],
  round: Int,
) {
  require are_apart(pockets), is_frozen(pond, seeds + more, round)
  require every pocket in pockets {
    pocket.size > 0 and is_pocket(pond, pocket) and every seed in seeds { not pocket.has(seed) }
  }

  claim more.size >= pockets.size

  prove every pocket in pockets {
    any seed in more { pocket.has(seed) }
  } by {
    pocket_stays_water(pond, pocket, seeds + more, round, pocket[0].row, pocket[0].column)
  }

  pigeonhole_in_range(
    pockets,
    pocket => more.find_where(seed => pocket.has(seed)) else 0,
    0,
    more.size,
  )
}
