import random
import ./growth
import ./model { Mix, Side, Tenths }

fn names(cells: [Cell]) -> Text { cells.map(cell => cell.name()).join(" ") }

test "land and the ice of forced seeds divide a pond" {
  parts = split(Pond.parse("..#..#..\n..#..~..\n#####.\n."))
  expect names(parts.forced_seeds) == "F3 A4"
  expect parts.basins.map(basin => names(basin.cells))
    == ["A1 B1 A2 B2", "D1 E1 G1 H1 D2 E2 F2 G2 H2"]
  expect parts.basins[0].neighbors == [[4, 4, 1, 2], [4, 0, 4, 3], [0, 4, 3, 4], [1, 2, 4, 4]]
  expect parts.basins[1].needs == [2, 2, 2, 2, 2, 2, 2, 2, 2, 0]
  expect split(Pond.parse("..#..\n..4..")).basins.size == 2
}

test "no solution does without a forced seed" (mix: Mix, height: Side, width: Side, seed: Int) {
  pond = model.random_pond(mix, height, width, seed)
  for forced in split(pond).forced_seeds {
    expect not model.freezes_all(pond, model.water(pond).filter(cell => cell != forced))
  }
}

test "seeds leave the same water in the basins as in the pond" (
  mix: Mix,
  height: Side,
  width: Side,
  seed: Int,
) {
  pond = model.random_pond(mix, height, width, seed)
  seeds = model.random_seeds(pond, 5, seed)
  parts = split(pond)
  var left = List<Cell>()
  for basin in parts.basins {
    water = Water.after(basin, seeds.filter_map(cell => basin.cells.find(cell).map(at => Spot(at))))
    expect water.size == water.spots().size
    left.extend(water.spots().map(spot => basin.cells[spot]))
  }

  frozen = model.times(pond, seeds + parts.forced_seeds)
  expect left.sorted_by(cell => (cell.row, cell.column))
    == model.water(pond).filter(cell => not frozen.has(cell))
}

// The plain way to split a pond, with sets and maps of cells.
fn plain_split(pond: Pond) -> Parts {
  water = pond.water()
  forced_seeds = water.filter(
    cell => cell.neighbors().count(other => pond.is_water(other))
      < pond.threshold(cell.row, cell.column)
  )
  times = growth.grow(pond, forced_seeds)
  var unclaimed = Set.of(water.filter(cell => times.of(cell) is none)), basins = List<Basin>()
  for cell in water {
    if unclaimed.has(cell) {
      basins.push(plain_basin(pond, times, flood(cell, edit unclaimed)))
    }
  }

  Parts { forced_seeds, basins, spot_count: basins.sum(basin => basin.size()) }
}

// Removes the cells that are connected to `start`, and returns them in reading order.
fn flood(start: Cell, edit unclaimed: Set<Cell>) -> List<Cell> {
  var cells: List<Cell> = [start], at = 0
  _ = unclaimed.swap_remove(start)
  while at < cells.size {
    for other in cells[at].neighbors() {
      if unclaimed.swap_remove(other) { cells.push(other) }
    }

    at += 1
  }

  cells.sort_by(cell => (cell.row, cell.column))
  cells
}

fn plain_basin(pond: Pond, times: growth.Times, take cells: List<Cell>) -> Basin {
  var spots = Map<Cell, Spot>()
  for spot, cell in cells { spots[cell] = Spot(spot) }
  outside = Spot(cells.size)
  var neighbors = List<[Spot; 4]>(), needs = List<Threshold>()
  for cell in cells {
    beside = cell.neighbors()
    var around = [outside; 4]
    for side, other in beside {
      if spots.get(other) is some(spot) { around[side] = spot }
    }

    neighbors.push(around)
    ice_beside = beside.count(other => times.of(other) is not none)
    needs.push(Threshold(pond.threshold(cell.row, cell.column) - ice_beside))
  }

  needs.push(0)
  Basin { is_reed: cells.map(cell => pond.reeds.has(cell)), cells, neighbors, needs }
}

test "a ragged pond splits as it does the plain way" (
  mix: Mix,
  height: Side,
  width: Side,
  tenths: Tenths,
  seed: Int,
) {
  var pond = model.random_pond(mix, height, 2 * width, seed), rng = random.new(seed)
  for edit row in pond.rows {
    if rng.below(3) == 0 { row.truncate(rng.below(row.size)) }
  }

  pond = model.with_reeds(pond, tenths, seed)
  expect split(pond) == plain_split(pond)
}
