// Takes a pond apart for the search. A cell with fewer neighbors than its threshold has to be a
// seed. Once those have spread, the water that's left falls into basins that don't touch, and each
// is a puzzle of its own.
import ./growth
import ./pond { Cell, Pond, Threshold }

// A cell's position in its basin's lists.
pub type Spot = u32

// The spots are numbered in reading order. One extra spot, after the last, stands for all that's
// outside the basin. It's never water, so that no inner loop has to test for an edge.
pub type Basin {
  pub readonly cells: List<Cell>,
  // Above, left, right and below.
  pub readonly neighbors: List<[Spot; 4]>,
  // How many more frozen neighbors each spot needs. The outside has 0.
  pub readonly needs: List<Threshold>,
}

pub data Parts { forced_seeds: List<Cell>, basins: List<Basin>, spot_count: Int }

pub fn split(pond: Pond) -> Parts {
  water = pond.water()
  forced_seeds = water.filter(
    cell => cell.neighbors().count(other => pond.is_water(other))
      < pond.threshold(cell.row, cell.column)
  )
  times = growth.grow(pond, forced_seeds)
  var unclaimed = Set.of(water.filter(cell => times.of(cell) is none)), basins = List<Basin>()
  for cell in water {
    if unclaimed.has(cell) {
      basins.push(Basin.new(pond, times, flood(cell, edit unclaimed)))
    }
  }

  Parts { forced_seeds, basins, spot_count: basins.sum(basin => basin.size()) }
}

// Divides some work among the basins by their sizes.
pub fn Parts.share_of(self, work: Int, basin: Basin) -> Int { work / @spot_count * basin.size() }

// Removes the cells that are connected to `start`, and returns them in reading order.
fn flood(start: Cell, edit unclaimed: Set<Cell>) -> List<Cell> {
  var cells: List<Cell> = [start], at = 0
  _ = unclaimed.swap_remove(start)
  while at < cells.size {
    for other in cells[at].neighbors() {
      if unclaimed.swap_remove(other) { cells.push(other) }
    }

    at += 1
  }

  cells.sort_by(cell => (cell.row, cell.column))
  cells
}

fn Basin.new(pond: Pond, times: growth.Times, take cells: List<Cell>) -> Basin {
  var spots = Map<Cell, Spot>()
  for spot, cell in cells { spots[cell] = Spot(spot) }
  outside = Spot(cells.size)
  var neighbors = List<[Spot; 4]>(), needs = List<Threshold>()
  for cell in cells {
    beside = cell.neighbors()
    var around = [outside; 4]
    for side, other in beside {
      if spots.get(other) is some(spot) { around[side] = spot }
    }

    neighbors.push(around)
    ice_beside = beside.count(other => times.of(other) is not none)
    needs.push(Threshold(pond.threshold(cell.row, cell.column) - ice_beside))
  }

  needs.push(0)
  Basin { cells, neighbors, needs }
}

pub fn Basin.size(self) -> Size { @cells.size }

// Returns the square of the straight distance between two spots.
pub fn Basin.distance(self, a: Spot, b: Spot) -> Int {
  (down, right) = (@cells[a].row - @cells[b].row, @cells[a].column - @cells[b].column)
  down * down + right * right
}
