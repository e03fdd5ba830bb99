// A pond with its par, and a solution that has been played out by the rules.
import parallel
import ./basin { Basin, Spot }
import ./exhaustive { Search }
import ./game { is_ice, threshold_at }
import ./growth { Times }
import ./planter { Planter }
import ./pond { Cell, Pond }

const first_turn = 10_000
const longest_turn = 2_000_000

pub type Puzzle {
  pub readonly pond: Pond,
  pub readonly seeds: List<Cell>,
  pub readonly times: Times,
  // Every set with fewer seeds than this has been ruled out.
  pub readonly floor: Int,
}
  // The map is the one that these seeds make.
  claim every round: Size {
    every cell: Cell {
      @times.shows_ice(round, cell.row, cell.column)
        == is_ice(@pond, @seeds, round, cell.row, cell.column)
    }
  }
  // They freeze the whole pond. This holds because it's checked.
  claim every cell: Cell {
    if threshold_at(@pond, cell.row, cell.column) != 0 {
      @times.time_at(cell.row, cell.column) is some(time)
        and is_ice(@pond, @seeds, time, cell.row, cell.column)
    }
  }

pub fn Puzzle.par(self) -> Int { @seeds.size }

pub fn Puzzle.is_minimal(self) -> Bool { @floor == @par() }

// Searches for the fewest seeds that freeze the pond. Work is counted in spots looked at, and not
// in time, so that the answer is the same on every machine.
pub fn set(pond: Pond, work: Int) -> Puzzle {
  claim result.pond == pond

  parts = basin.split(pond)
  var attempts = parts.basins.map(basin => Attempt.new(basin)), work_left = work, turn = first_turn
  while work_left > 0 {
    open_size = attempts.sum(attempt => attempt.open_size())
    if open_size == 0 { break }

    // The basins that are still open share each turn by their sizes. The turns grow, so an easy
    // pond is done in the first few.
    spent = min(turn, work_left)
    attempts.parallel_each((at, edit attempt) => {
      attempt.advance(parts.basins[at], spent.ceil_div(open_size) * attempt.open_size())
    })

    work_left -= spent
    turn = min(2 * turn, longest_turn)
  }

  var seeds = copy parts.forced_seeds
  for at, attempt in attempts {
    seeds.extend(attempt.best().map(spot => parts.basins[at].cells[spot]))
  }

  floor = parts.forced_seeds.size + attempts.sum(attempt => attempt.search.floor)
  seeds.sort_by(cell => (cell.row, cell.column))
  Puzzle.check(pond, seeds, floor) else panic("the search's answer is wrong")
}

// The search isn't trusted, so its seeds are played out again here. Each has to be a different cell
// of water.
fn Puzzle.check(pond: Pond, seeds: [Cell], floor: Int) -> Puzzle? {
  claim if result is some(puzzle) { puzzle.pond == pond }

  times = growth.grow(pond, seeds)
  if not times.covers(pond) or floor > seeds.size { return none }
  if pond.water().count(cell => times.of(cell) == 0) != seeds.size { return none }
  Puzzle { pond, seeds, times, floor }
}

// Two searches close in on a basin's par, from above and from below.
type Attempt { planter: Planter, search: Search, size: Size }

fn Attempt.new(basin: Basin) -> Attempt {
  var attempt = Attempt {
    planter: Planter.new(basin),
    search: Search.new(basin),
    size: basin.size(),
  }

  // Even with no effort, take the one step that finds the first floor.
  attempt.search.advance(basin, attempt.planter.best.size, 1)
  attempt
}

fn Attempt.best(self) -> [Spot] {
  if @search.solution is some(solution) { solution } else { @planter.best }
}

// Returns the basin's size, or 0 once the two searches have met.
fn Attempt.open_size(self) -> Int {
  if @search.floor < @best().size { @size } else { 0 }
}

// Each search does this much work, on its own core.
fn Attempt.advance(edit self, basin: Basin, work: Int) {
  if work == 0 { return }
  (floor, ceiling) = (@search.floor, @planter.best.size)
  _ = parallel.both_complete(
    () => @planter.improve(basin, floor, work),
    () => @search.advance(basin, ceiling, work),
  )
}
