// A pond with its par, and a solution that has been played out by the rules.
import ./game { has_all, is_ice, is_solution, takes_at_least, takes_at_least_with, threshold_at }
import ./growth { Times, forever }
import ./needed
import ./pond { Cell, Pond }
import ./solver { Bounds }

pub type Puzzle {
  pub readonly pond: Pond,
  pub readonly seeds: List<Cell>,
  pub readonly times: Times,
  // Every set with fewer seeds than this has been ruled out.
  pub readonly floor: Int,
  // The work that its search took.
  pub readonly work: Int,
}
  // The map is the one that these seeds make.
  claim every round: Size {
    every cell: Cell {
      @times.shows_ice(round, cell.row, cell.column)
        == is_ice(@pond, @seeds, round, cell.row, cell.column)
    }
  }
  // They freeze the whole pond. This holds because it's checked.
  claim every cell: Cell {
    if threshold_at(@pond, cell.row, cell.column) != 0 {
      @times.time_at(cell.row, cell.column) is some(time)
        and is_ice(@pond, @seeds, time, cell.row, cell.column)
    }
  }
  // They're a solution: they freeze the pond, and none is on reeds. That's checked too.
  claim is_solution(@pond, @seeds, forever)
  // Nobody beats the floor.
  claim takes_at_least(@pond, @floor)

pub fn Puzzle.par(self) -> Int { @seeds.size }

pub fn Puzzle.is_minimal(self) -> Bool {
  claim if result { takes_at_least(@pond, @seeds.size) }

  @floor == @par()
}

// Searches for the fewest seeds that freeze the pond, which has to have a solution. Work is counted
// in spots looked at, and not in time, so that the answer is the same on every machine. Dropping
// the seeds that turn out to be spare may take as much work again.
pub fn set(pond: Pond, work: Int) -> Puzzle uses nothing {
  claim result.pond == pond

  Puzzle.of(pond, without_spares(pond, [], search(pond, [], work), work))
}

// Just the search of `set`. Unless its par is minimal, it may have spare seeds.
pub fn draft(pond: Pond, work: Int) -> Puzzle uses nothing {
  claim result.pond == pond

  Puzzle.of(pond, search(pond, [], work))
}

// Returns the seeds that `set` would choose with the work that's left, or none if that isn't enough
// to drop all of the spare ones. The search is free, but looking for spares is taken from the work.
// Unlike `set`, it looks even when par is minimal, so skipping that would change `clue`'s drawings.
pub fn seeds_of_set(pond: Pond, edit work_left: Int) -> List<Cell>? uses nothing {
  kept = needed.drop_spares(pond, draft(pond, work_left).seeds, [], edit work_left)
  if kept.is_finished { kept.seeds } else { none }
}

// Like `set`, for a solution that has the planted seeds, which have to be on plain water. A player
// needn't use them, so the floor comes from a search without them, with the work that's left.
pub fn set_with(pond: Pond, planted: [Cell], work: Int) -> Puzzle uses nothing {
  require planted.all(cell => pond.is_water(cell) and not pond.is_reed(cell))

  // The planted seeds are there because that's checked.
  claim result.pond == pond and has_all(result.seeds, planted)

  best = without_spares(pond, planted, search(pond, planted, work), work)
  chosen = Set.of(best.seeds)
  if not planted.all(cell => chosen.has(cell)) { panic("a planted seed was lost") }
  free = search(pond, [], max(work - best.work, 0))

  // If little work was left, the first search may have shown more.
  (distinct, planted_floor) = (Set.of(planted).keys(), u32(best.floor))
  proof game.planting_costs_a_seed_each(pond, distinct, planted_floor)
  floor = max(free.floor, planted_floor - distinct.size)
  Puzzle.of(pond, Bounds { seeds: best.seeds, floor, work: best.work + free.work })
}

fn search(pond: Pond, planted: [Cell], work: Int) -> Bounds {
  claim takes_at_least_with(pond, planted, result.floor)

  solver.search(pond, planted, none, work) else panic("the pond can't be frozen")
}

// Drops the seeds that the pond freezes without, apart from the planted ones, as far as the work
// goes. A solution that's as small as its floor has none to drop.
fn without_spares(pond: Pond, planted: [Cell], take bounds: Bounds, work: Int) -> Bounds {
  if work == 0 or bounds.seeds.size == bounds.floor { return bounds }
  var work_left = work
  Bounds { ..bounds, seeds: needed.drop_spares(pond, bounds.seeds, planted, edit work_left).seeds }
}

fn Puzzle.of(pond: Pond, bounds: Bounds) -> Puzzle {
  proved require takes_at_least(pond, bounds.floor)
  claim result.pond == pond

  Puzzle.check(pond, bounds) else panic("the search's answer is wrong")
}

fn Puzzle.check(pond: Pond, bounds: Bounds) -> Puzzle? {
  proved require takes_at_least(pond, bounds.floor)
  claim if result is some(puzzle) { puzzle.pond == pond }

  if bounds.floor > bounds.seeds.size { return none }
  times = try growth.play_out(pond, bounds.seeds)
  Puzzle { pond, seeds: bounds.seeds, times, floor: bounds.floor, work: bounds.work }
}
