// A pond with its par, and a solution that has been played out by the rules.
import ./basin
import ./game { is_ice, threshold_at }
import ./growth { Times }
import ./planter { Planter }
import ./pond { Cell, Pond }

pub type Puzzle {
  pub readonly pond: Pond,
  pub readonly seeds: List<Cell>,
  pub readonly times: Times,
}
  // The map is the one that these seeds make.
  claim every round: Size {
    every cell: Cell {
      @times.shows_ice(round, cell.row, cell.column)
        == is_ice(@pond, @seeds, round, cell.row, cell.column)
    }
  }
  // They freeze the whole pond. This holds because it's checked.
  claim every cell: Cell {
    if threshold_at(@pond, cell.row, cell.column) != 0 {
      @times.time_at(cell.row, cell.column) is some(time)
        and is_ice(@pond, @seeds, time, cell.row, cell.column)
    }
  }

pub fn Puzzle.par(self) -> Int { @seeds.size }

// Searches for the fewest seeds that freeze the pond. Work is counted in spots looked at, and not
// in time, so that the answer is the same on every machine.
pub fn set(pond: Pond, work: Int) -> Puzzle {
  claim result.pond == pond

  parts = basin.split(pond)
  var seeds = copy parts.forced_seeds
  for basin in parts.basins {
    var planter = Planter.new(basin)
    planter.improve(basin, 1, parts.share_of(work, basin))
    seeds.extend(planter.best.map(spot => basin.cells[spot]))
  }

  seeds.sort_by(cell => (cell.row, cell.column))
  Puzzle.check(pond, seeds) else panic("the search's seeds don't freeze the pond")
}

// The search isn't trusted, so its seeds are played out again here. Each has to be a different cell
// of water.
fn Puzzle.check(pond: Pond, seeds: [Cell]) -> Puzzle? {
  claim if result is some(puzzle) { puzzle.pond == pond }

  times = growth.grow(pond, seeds)
  if not times.covers(pond) { return none }
  if pond.water().count(cell => times.of(cell) == 0) != seeds.size { return none }
  Puzzle { pond, seeds, times }
}
