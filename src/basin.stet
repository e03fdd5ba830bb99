// Takes a pond apart for the search. A cell with fewer neighbors than its threshold has to be a
// seed. Once those have spread, the water that's left falls into basins that don't touch, and each
// is a puzzle of its own.
import ./pond { Cell, Pond, Threshold, land }
import ./water { Water }

// A cell's position in its basin's lists.
pub type Spot = u32

// The spots are numbered in reading order. One extra spot, after the last, stands for all that's
// outside the basin. It's never water, so that no inner loop has to test for an edge.
pub type Basin {
  pub readonly cells: List<Cell>,
  // Above, left, right and below.
  pub readonly neighbors: List<[Spot; 4]>,
  // How many more frozen neighbors each spot needs. The outside has 0.
  pub readonly needs: List<Threshold>,
  // Whether each spot is reeds, which take no seed. The others are plain.
  pub readonly is_reed: List<Bool>,
}

pub data Parts { forced_seeds: List<Cell>, basins: List<Basin>, spot_count: Int }

// The cells of `planted` are forced seeds too.
pub fn split(pond: Pond, planted: Set<Cell> = Set()) -> Parts {
  whole = Basin.of_all_water(pond)
  outside = Spot(whole.size())
  var water = Water.new(whole), forced_seeds = List<Cell>()
  for spot, [up, left, right, down] in whole.neighbors {
    beside =
      Int(up != outside) + Int(left != outside) + Int(right != outside) + Int(down != outside)
    if beside < whole.needs[spot] or (not planted.is_empty() and planted.has(whole.cells[spot])) {
      forced_seeds.push(whole.cells[spot])
      water.seed(whole, Spot(spot))
    }
  }

  Parts { forced_seeds, spot_count: water.size, basins: divide(whole, water) }
}

// Divides some work among the basins by their sizes.
pub fn Parts.share_of(self, work: Int, basin: Basin) -> Int { work / @spot_count * basin.size() }

// Numbers all of a pond's water, whether or not it's connected.
pub fn Basin.of_all_water(pond: Pond) -> Basin {
  size = pond.water_count()
  outside = Spot(size)
  var cells = List.filled(size, Cell { row: 0, column: 0 })
  var needs = List.filled(size + 1, Threshold(0))

  // The outside gets neighbors too for now, so that linking takes no test.
  var neighbors = List.filled(size + 1, [outside; 4]), spot: Spot = 0
  var above = List.filled(pond.width(), outside), above_size: Size = 0
  for row, thresholds in pond.rows {
    var left = outside
    for column, threshold in thresholds {
      up = if column < above_size { above[column] } else { outside }
      if threshold == land {
        left = outside
      } else {
        (cells[spot], needs[spot]) = (Cell { row, column }, threshold)
        (neighbors[spot][0], neighbors[spot][1]) = (up, left)
        neighbors[left][2] = spot
        neighbors[up][3] = spot
        left = spot
        spot += 1
      }

      above[column] = left
    }

    above_size = thresholds.size
  }

  neighbors.truncate(size)
  Basin { is_reed: cells.map(cell => pond.is_reed(cell)), cells, neighbors, needs }
}

// Returns the connected pieces of the water, in the order of their first spots.
fn divide(take whole: Basin, water: Water) -> List<Basin> {
  (piece_of, sizes) = find_pieces(whole, water)
  if sizes.size == 1 and sizes[0] == whole.size() { return [whole] }
  var basins = sizes.map(size => Basin.with_room(size))
  var renumbered = List.filled(piece_of.size, Spot(0))
  for spot, cell in whole.cells {
    if not water.has(Spot(spot)) { continue }
    edit basin = basins[piece_of[spot]]
    renumbered[spot] = Spot(basin.cells.size)
    basin.cells.push(cell)
    basin.needs.push(water.needs[spot])
    basin.is_reed.push(whole.is_reed[spot])
  }

  for spot, around in whole.neighbors {
    if not water.has(Spot(spot)) { continue }
    edit basin = basins[piece_of[spot]]
    var beside = [Spot(basin.size()); 4]
    for side, other in around {
      if water.has(other) { beside[side] = renumbered[other] }
    }

    basin.neighbors.push(beside)
  }

  for edit basin in basins { basin.needs.push(0) }
  basins
}

fn Basin.with_room(size: Size) -> Basin {
  var basin = Basin { cells: [], neighbors: [], needs: [], is_reed: [] }
  basin.cells.reserve(size)
  basin.neighbors.reserve(size)
  basin.needs.reserve(size + 1)
  basin.is_reed.reserve(size)
  basin
}

// Returns the number of the piece that each spot of water is in, and the size of each piece.
fn find_pieces(whole: Basin, water: Water) -> (List<u32>, List<Size>) {
  var piece_of = List.filled(whole.size() + 1, u32(0)), sizes = List<Size>()
  var is_unclaimed = water.needs.map(need => need != 0)
  var queue = List.filled(water.size + 1, Spot(0))
  for first in 0..whole.size() {
    if not is_unclaimed[first] { continue }
    (queue[0], is_unclaimed[first]) = (Spot(first), false)
    var at: Size = 0, size: Size = 1
    while at < size {
      spot = queue[at]
      piece_of[spot] = u32(sizes.size)
      for other in whole.neighbors[spot] {
        queue[size] = other
        size += Int(replace(edit is_unclaimed[other], false))
      }

      at += 1
    }

    sizes.push(size)
  }

  (piece_of, sizes)
}

pub fn Basin.size(self) -> Size { @cells.size }

// Returns the spots that can take a seed, in reading order.
pub fn Basin.plain_spots(self) -> List<Spot> {
  claim result.all_distinct(spot => spot) and every spot in result { spot < @is_reed.size }
  claim every spot in 0..@is_reed.size {
    @is_reed[spot] or any each in result { each == spot }
  }

  var spots = List<Spot>()
  spots.reserve(@size())
  for spot, is_reed in @is_reed {
    if not is_reed { spots.push(Spot(spot)) }
  }

  spots
}

// Returns the square of the straight distance between two spots.
pub fn Basin.distance(self, a: Spot, b: Spot) -> Int {
  (down, right) = (@cells[a].row - @cells[b].row, @cells[a].column - @cells[b].column)
  down * down + right * right
}
