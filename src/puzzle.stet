// A pond with its par, and a solution that has been played out by the rules.
import ./attempt { Attempt, fewest_in }
import ./game {
  can_freeze, has_all, is_ice, is_solution, takes_at_least, takes_at_least_with, threshold_at,
}
import ./growth { Times, forever }
import ./needed
import ./plans { fewest_seeds }
import ./pond { Cell, Pond }
import ./schedule { Room, sweep_room }
import ./split_check
import ./sweeps { Sweeps }

// The sweeps work alone at first, which settles nearly every narrow lake. The other searches are
// quick when the par is small, so this is for each seed of the floor, squared.
const head_start = 200
const longest_head_start = 400_000

// Taking a pond apart and playing it out are about this much work for each cell of water.
const work_per_cell = 8

pub type Puzzle {
  pub readonly pond: Pond,
  pub readonly seeds: List<Cell>,
  pub readonly times: Times,
  // Every set with fewer seeds than this has been ruled out.
  pub readonly floor: Int,
  // The work that its search took.
  pub readonly work: Int,
}
  // The map is the one that these seeds make.
  claim every round: Size {
    every cell: Cell {
      @times.shows_ice(round, cell.row, cell.column)
        == is_ice(@pond, @seeds, round, cell.row, cell.column)
    }
  }
  // They freeze the whole pond. This holds because it's checked.
  claim every cell: Cell {
    if threshold_at(@pond, cell.row, cell.column) != 0 {
      @times.time_at(cell.row, cell.column) is some(time)
        and is_ice(@pond, @seeds, time, cell.row, cell.column)
    }
  }
  // None of them is on reeds, which is checked too.
  claim is_solution(@pond, @seeds, forever)
  // Nobody beats the floor.
  claim takes_at_least(@pond, @floor)

pub fn Puzzle.par(self) -> Int { @seeds.size }

pub fn Puzzle.is_minimal(self) -> Bool {
  claim if result { takes_at_least(@pond, @seeds.size) }

  @floor == @par()
}

// Searches for the fewest seeds that freeze the pond, which has to have a solution. Work is counted
// in spots looked at, and not in time, so that the answer is the same on every machine. Dropping
// the seeds that turn out to be spare may take as much work again.
pub fn set(pond: Pond, work: Int) -> Puzzle uses nothing {
  claim result.pond == pond

  bounds = search(pond, [], none, work) else panic("the pond can't be frozen")
  Puzzle.check(pond, Bounds { ..bounds, seeds: without_spares(pond, [], bounds, work) })
    else panic("the search's answer is wrong")
}

// Just the search of `set`. Unless its par is minimal, it may have spare seeds.
pub fn draft(pond: Pond, work: Int) -> Puzzle uses nothing {
  claim result.pond == pond

  bounds = search(pond, [], none, work) else panic("the pond can't be frozen")
  Puzzle.check(pond, bounds) else panic("the search's answer is wrong")
}

// Like `set`, for a solution that has the planted seeds, which have to be on plain water. A player
// needn't use them, so the floor comes from a search without them, with the work that's left.
pub fn set_with(pond: Pond, planted: [Cell], work: Int) -> Puzzle uses nothing {
  require planted.all(cell => pond.is_water(cell) and not pond.is_reed(cell))

  // The planted seeds are there because that's checked.
  claim result.pond == pond and has_all(result.seeds, planted)

  best = search(pond, planted, none, work) else panic("the pond can't be frozen")
  seeds = without_spares(pond, planted, best, work)
  chosen = Set.of(seeds)
  if not planted.all(cell => chosen.has(cell)) { panic("a planted seed was lost") }
  free = search(pond, [], none, max(work - best.work, 0)) else panic("the pond can't be frozen")

  // If little work was left, the first search may have shown more.
  (distinct, planted_floor) = (Set.of(planted).keys(), u32(best.floor))
  proof game.planting_costs_a_seed_each(pond, distinct, planted_floor)
  floor = max(free.floor, planted_floor - distinct.size)
  Puzzle.check(pond, Bounds { seeds, floor, work: best.work + free.work })
    else panic("the search's answer is wrong")
}

// A solution that's as small as its floor has none.
fn without_spares(pond: Pond, planted: [Cell], bounds: Bounds, work: Int) -> List<Cell> {
  if work == 0 or bounds.seeds.size == bounds.floor { return bounds.seeds }
  var work_left = work
  needed.drop_spares(pond, bounds.seeds, planted, edit work_left).seeds
}

pub type Finding = found(List<Cell>) | ruled_out | out_of_work

// Looks for a solution that has the planted seeds, and at most `most` in all. Unlike `set`, it's
// made to be called many times, so all that it does is taken from the work that's left.
pub fn find(pond: Pond, planted: [Cell], most: Int, edit work_left: Int) -> Finding uses nothing {
  claim if result is :ruled_out { takes_at_least_with(pond, planted, most + 1) }

  if work_left <= 0 { return :out_of_work }
  work_left -= work_per_cell * pond.water_count() + pond.rows.sum(row => row.size)
  bounds = search(pond, planted, most, max(work_left, 0)) else return :ruled_out
  work_left -= bounds.work
  if bounds.floor > most { return :ruled_out }
  if bounds.seeds.size > most { return :out_of_work }
  if play_out(pond, bounds.seeds) is none { panic("the search's answer is wrong") }
  :found(bounds.seeds)
}

// The best seeds that a search found, in reading order, its floor and the work that it did.
data Bounds { seeds: List<Cell>, floor: Int, work: Int = 0 }

// If there's a `most`, the search stops once it knows whether that many seeds are enough. Returns
// none if the pond can't be frozen.
fn search(pond: Pond, planted: [Cell], most: Int?, work: Int) -> Bounds? {
  claim if result is some(bounds) {
    takes_at_least_with(pond, planted, bounds.floor)
  } else {
    not can_freeze(pond)
  }

  parts = try split_check.split(pond, planted)
  var seeds = copy parts.forced_seeds, attempts = List<Attempt>(), room = Room {}
  var floor = parts.forced_seeds.size, work_done = 0
  for at, basin in parts.basins {
    invariant floor + fewest_in(parts.basins, attempts)
      <= parts.forced_seeds.size + parts.basins[..at].sum(done => fewest_seeds(done))

    var sweeps = Sweeps.new(basin, work, sweep_room)
    var share = parts.share_of(work, basin)
    if edit sweeps is some(new) { share = new.set_up(basin, share) }
    if share > 0 and edit sweeps is some(started) {
      alone = min(head_start * started.floor().pow(2), longest_head_start)
      goal = if most is some(count) { count + 1 - floor } else { Int.max_value() }
      started.advance(basin, goal, min(share, alone))
      work_done += started.work()
      if started.solution() is some(solution) {
        for spot in solution { seeds.push(basin.cells[spot]) }
        floor += started.floor()
        continue
      }

      if not room.reserve(started.room) { started.put_away() }
    }

    attempts.push(Attempt.new(basin, at, sweeps))
  }

  work_done += attempts.sum(attempt => attempt.work())
  work_done += schedule.search_groups(
    parts.basins,
    edit attempts,
    work,
    most.map(count => count - floor),
  )
  for at, attempt in attempts {
    invariant floor + fewest_in(parts.basins, attempts[at..])
      <= parts.forced_seeds.size + parts.basins.sum(each => fewest_seeds(each))

    floor += attempt.floor()
    for spot in attempt.best() { seeds.push(parts.basins[attempt.basin_at].cells[spot]) }
  }

  pond.sort_cells(edit seeds)
  Bounds { seeds, floor, work: work_done }
}

fn Puzzle.check(pond: Pond, bounds: Bounds) -> Puzzle? {
  proved require takes_at_least(pond, bounds.floor)
  claim if result is some(puzzle) { puzzle.pond == pond }

  if bounds.floor > bounds.seeds.size { return none }
  times = try play_out(pond, bounds.seeds)
  Puzzle { pond, seeds: bounds.seeds, times, floor: bounds.floor, work: bounds.work }
}

// Only the searches' floors are proved, so their seeds are played out again here. Each has to be a
// different cell of plain water.
pub fn play_out(pond: Pond, seeds: [Cell]) -> Times? {
  claim if result is some(times) {
    is_solution(pond, seeds, forever) and times.covers(pond) and every round: Size {
      every cell: Cell {
        times.shows_ice(round, cell.row, cell.column)
          == is_ice(pond, seeds, round, cell.row, cell.column)
      }
    }
  }

  if seeds.any(seed => pond.is_reed(seed)) { return none }
  times = growth.grow(pond, seeds)
  if not times.covers(pond) or times.tally(pond).seed_count != seeds.size { return none }
  times
}
