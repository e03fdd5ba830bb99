// Why a solution of the pond holds all of the forced seeds, and a plan for each basin.
part of split_check

pub spec fn is_forced(pond: Pond, cell: Cell) -> Bool {
  water_beside = Int(threshold_at(pond, cell.row - 1, cell.column) != 0)
    + Int(threshold_at(pond, cell.row, cell.column - 1) != 0)
    + Int(threshold_at(pond, cell.row, cell.column + 1) != 0)
    + Int(threshold_at(pond, cell.row + 1, cell.column) != 0)
  water_beside < threshold_at(pond, cell.row, cell.column)
}

spec fn is_unlinked_water(pond: Pond, basin: Basin, link: Int, row: Int, column: Int) -> Bool {
  threshold_at(pond, row, column) != 0
    and not (basin.cells.get(link) is some(cell) and cell.row == row and cell.column == column)
}

spec fn is_no_harder(pond: Pond, basin: Basin, spot: Int) -> Bool {
  cell = basin.cells.get(spot) else return false
  Cell { row, column } = cell
  help = Int(is_unlinked_water(pond, basin, beside(basin, spot, 0), row - 1, column))
    + Int(is_unlinked_water(pond, basin, beside(basin, spot, 1), row, column - 1))
    + Int(is_unlinked_water(pond, basin, beside(basin, spot, 2), row, column + 1))
    + Int(is_unlinked_water(pond, basin, beside(basin, spot, 3), row + 1, column))
  threshold = threshold_at(pond, row, column)
  threshold != 0
    and help + (basin.needs.get(spot) else 0) <= threshold
    and (basin.is_reed.get(spot) != true or pond.reeds.has(cell))
}

// Returns the first round in which a cell is ice, if it's ice in this one.
spec fn first_round(pond: Pond, seeds: [Cell], round: Int, row: Int, column: Int) -> Int {
  decreases max(round, 0)
  claim 0 <= result <= max(round, 0)
  claim if round >= 0 and is_ice(pond, seeds, round, row, column) {
    is_ice(pond, seeds, result, row, column)
      and (result == 0 or not is_ice(pond, seeds, result - 1, row, column))
  }

  if round <= 0 { return 0 }
  if not is_ice(pond, seeds, round - 1, row, column) { return round }
  first_round(pond, seeds, round - 1, row, column)
}

proof fn first_round_is_first(
  pond: Pond,
  seeds: [Cell],
  round: Int,
  early: Int,
  row: Int,
  column: Int,
) {
  require 0 <= early <= round
  claim if is_ice(pond, seeds, early, row, column) {
    first_round(pond, seeds, round, row, column) <= early
  }

  decreases round

  if early < round {
    first_round_is_first(pond, seeds, round - 1, early, row, column)
  }
}

spec fn times_in(pond: Pond, seeds: [Cell], round: Int, basin: Basin) -> [Int] {
  basin.cells.map(cell => first_round(pond, seeds, round, cell.row, cell.column))
}

proof fn spot_is_helped(pond: Pond, seeds: [Cell], round: Size, basin: Basin, spot: Int) {
  require is_frozen(pond, seeds, round), 0 <= spot < basin.cells.size
  require is_no_harder(pond, basin, spot)

  spec times = times_in(pond, seeds, round, basin)
  claim if times[spot] == 0 {
    seeds.has(basin.cells[spot])
  } else {
    plans.is_helped(basin, times, spot)
  }

  Cell { row, column } = basin.cells[spot]
  time = first_round(pond, seeds, round, row, column)
  if time > 0 {
    first_round_is_first(pond, seeds, round, time - 1, row - 1, column)
    first_round_is_first(pond, seeds, round, time - 1, row, column - 1)
    first_round_is_first(pond, seeds, round, time - 1, row, column + 1)
    first_round_is_first(pond, seeds, round, time - 1, row + 1, column)
  }
}

proof fn basin_holds_its_fewest(pond: Pond, seeds: [Cell], round: Size, basin: Basin) {
  require is_solution(pond, seeds, round)
  require every spot in 0..basin.cells.size { is_no_harder(pond, basin, spot) }
  claim fewest_seeds(basin) <= basin.cells.count(cell => seeds.has(cell))
  claim keeps_off_reeds(basin, plans.rival(basin))

  times = times_in(pond, seeds, round, basin)
  prove every spot in 0..times.size {
    if times[spot] == 0 {
      seeds.has(basin.cells[spot])
    } else {
      plans.is_helped(basin, times, spot)
    }
  } by {
    spot_is_helped(pond, seeds, round, basin, spot)
  }

  plans.no_plan_beats_the_rival(basin, times)
}

proof fn basin_is_solvable(pond: Pond, basin: Basin) {
  require pond.reeds.is_empty() or can_freeze(pond), is_linked(basin)
  require every spot in 0..basin.cells.size { is_no_harder(pond, basin, spot) }
  claim is_solvable(basin)

  prove every seeds: List<Cell> {
    every round: Size {
      if is_solution(pond, seeds, round) { is_solvable(basin) }
    }
  } by {
    basin_holds_its_fewest(pond, seeds, round, basin)
  }
}

pub proof fn forced_cell_is_a_seed(pond: Pond, seeds: [Cell], round: Int, cell: Cell) {
  require is_forced(pond, cell), is_frozen(pond, seeds, round)
  claim seeds.has(cell)

  if not seeds.has(cell) {
    game.pocket_stays_water(pond, [cell], seeds, round, cell.row, cell.column)
  }
}

proof fn basins_hold_their_fewest(pond: Pond, seeds: [Cell], round: Size, basins: [Basin]) {
  require is_solution(pond, seeds, round)
  require every basin in basins {
    every spot in 0..basin.cells.size { is_no_harder(pond, basin, spot) }
  }

  claim basins.sum(basin => fewest_seeds(basin))
    <= basins.flat_map(basin => basin.cells).count(cell => seeds.has(cell))
  decreases basins.size

  if basins.last() is some(last) {
    basins_hold_their_fewest(pond, seeds, round, basins[..basins.size - 1])
    basin_holds_its_fewest(pond, seeds, round, last)
  }
}

proof fn parts_add_up(pond: Pond, planted: [Cell], forced: [Cell], basins: [Basin]) {
  spec cells = forced + basins.flat_map(basin => basin.cells)

  require cells.all_distinct(cell => cell),
    every cell in forced { is_forced(pond, cell) or planted.has(cell) }
  require every basin in basins {
    every spot in 0..basin.cells.size { is_no_harder(pond, basin, spot) }
  }

  claim takes_at_least_with(pond, planted, forced.size + basins.sum(basin => fewest_seeds(basin)))

  prove every seeds: List<Cell> {
    every round: Size {
      if is_solution(pond, seeds, round) and has_all(seeds, planted) {
        seeds.size >= forced.size + basins.sum(basin => fewest_seeds(basin))
      }
    }
  } by {
    prove every cell in forced { seeds.has(cell) } by {
      if not planted.has(cell) { forced_cell_is_a_seed(pond, seeds, round, cell) }
    }

    basins_hold_their_fewest(pond, seeds, round, basins)
    pigeonhole(cells.filter(cell => seeds.has(cell)), cell => cell, seeds)
  }
}
