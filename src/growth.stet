// Grows ice round by round, to find when each cell freezes. Every map that's printed comes from
// here.
part proofs/growth

import ./game { can_freeze, is_among, is_frozen, is_ice, is_solution, threshold_at }
import ./pond { Cell, Pond, land }

// The round in which each cell froze, laid out like the pond's rows. It's none for land, and for
// water that never freezes.
pub type Times { rows: List<List<Size?>> }

pub fn Times.of(self, cell: Cell) -> Size? {
  claim result == @time_at(cell.row, cell.column)

  try (try @rows.get(cell.row)).get(cell.column)
}

pub spec fn Times.time_at(self, row: Int, column: Int) -> Size? {
  if 0 <= row < @rows.size and 0 <= column < @rows[row].size { @rows[row][column] } else { none }
}

pub spec fn Times.shows_ice(self, round: Int, row: Int, column: Int) -> Bool {
  @time_at(row, column) is some(time) and time <= round
}

// Whether every water cell has a time.
pub fn Times.covers(self, pond: Pond) -> Bool {
  claim result == every row in 0..pond.rows.size {
    every column in 0..pond.rows[row].size {
      pond.rows[row][column] == 0 or @time_at(row, column) is not none
    }
  }

  for row, thresholds in pond.rows {
    for column, threshold in thresholds {
      if threshold != land and @of(Cell { row, column }) is none { return false }
    }
  }

  true
}

// Returns the first water cell in reading order that has no time.
pub fn Times.first_left(self, pond: Pond) -> Cell? {
  claim if result is some(cell) {
    pond.is_water(cell) and @time_at(cell.row, cell.column) is none
  }

  claim if result is none {
    every cell: Cell {
      if pond.is_water(cell) { @time_at(cell.row, cell.column) is not none }
    }
  }

  pond.water().first_where(cell => @of(cell) is none)
}

// `left_count` is the number of water cells that never freeze.
pub data Tally { seed_count: Int, left_count: Int, last_round: Size }

pub fn Times.tally(self, pond: Pond) -> Tally {
  var tally = Tally { seed_count: 0, left_count: pond.water_count(), last_round: 0 }
  for row in @rows {
    for cell_time in row {
      time = cell_time else continue
      tally.seed_count += Int(time == 0)
      tally.left_count -= 1
      tally.last_round = max(tally.last_round, time)
    }
  }

  tally
}

// Seeds that aren't on water are ignored.
pub fn grow(pond: Pond, seeds: [Cell]) -> Times {
  // In every round, the map shows as ice exactly the cells that the rules say are ice. So a cell's
  // time is the first round when its threshold was met.
  claim every round: Size {
    every cell: Cell {
      result.shows_ice(round, cell.row, cell.column)
        == is_ice(pond, seeds, round, cell.row, cell.column)
    }
  }

  var times = Times { rows: pond.rows.map(row => List.filled_by<Size?>(row.size, _ => none)) }
  var front = times.plant(pond, seeds), round: Size = 0
  while not front.is_empty() {
    // The map is right up to this round, and the front has the cells that froze in it.
    invariant times.fits(pond)
      and times.is_right(pond, seeds, round, round)
      and times.is_front(front, round)

    front = times.advance(pond, proof_only(seeds), front, round)
    round += 1
  }

  prove every later: Size {
    every cell: Cell {
      times.shows_ice(later, cell.row, cell.column)
        == is_ice(pond, seeds, later, cell.row, cell.column)
    }
  } by {
    right_forever(times, pond, seeds, round, later, cell.row, cell.column)
  }

  times
}

// Returns the first cell in reading order that no seeds off the reeds can freeze.
pub fn first_stuck(pond: Pond) -> Cell? {
  claim if result is none { pond.reeds.is_empty() or can_freeze(pond) }
  claim if result is some(cell) {
    pond.is_water(cell) and every seeds: List<Cell> {
      every round: Size {
        if every seed in seeds { not pond.reeds.has(seed) } {
          not is_ice(pond, seeds, round, cell.row, cell.column)
        }
      }
    }
  }

  if pond.reeds.is_empty() { return none }
  plain = pond.plain_water()
  times = grow(pond, plain)
  stuck = times.first_left(pond)
  proof if stuck is some(cell) {
    prove every seeds: List<Cell> {
      every round: Size {
        if every seed in seeds { not pond.reeds.has(seed) } {
          not is_ice(pond, seeds, round, cell.row, cell.column)
        }
      }
    } by {
      game.more_seeds_keep_ice(pond, seeds, plain, round, cell.row, cell.column)
    }
  } else {
    full_map_is_frozen(times, pond, plain)
  }

  stuck
}

// No time on a map is later than this.
pub const forever: Size = Size.largest()

// If the map of some seeds has a time for all of the water, they freeze the pond.
proof fn full_map_is_frozen(times: Times, pond: Pond, seeds: [Cell]) {
  require every cell: Cell {
    times.shows_ice(forever, cell.row, cell.column)
      == is_ice(pond, seeds, forever, cell.row, cell.column)
  }

  require every cell: Cell {
    if threshold_at(pond, cell.row, cell.column) != 0 {
      times.time_at(cell.row, cell.column) is not none
    }
  }

  claim is_frozen(pond, seeds, forever)
}

// Whatever a map shows as ice, the map with more seeds does too, and no later.
pub proof fn a_seed_never_hurts(pond: Pond, seeds: [Cell], more: [Cell], cell: Cell) {
  require every seed in seeds { more.has(seed) }
  claim if grow(pond, seeds) returns before and grow(pond, more) returns after {
    if before.of(cell) is some(time) { after.of(cell) is some(sooner) and sooner <= time }
  }

  if grow(pond, seeds) returns before and grow(pond, more) returns after {
    if before.of(cell) is some(time) {
      game.more_seeds_keep_ice(pond, seeds, more, time, cell.row, cell.column)
      prove after.shows_ice(time, cell.row, cell.column)
    }
  }
}

// Plays round 0, and returns the cells that froze in it.
fn Times.plant(edit self, pond: Pond, seeds: [Cell]) -> List<Cell> {
  proved require @fits(pond),
    every row in 0..@rows.size {
      every column in 0..@rows[row].size { @rows[row][column] is none }
    }

  claim @fits(pond) and @is_right(pond, seeds, 0, 0) and @is_front(result, 0)

  var front = List<Cell>()
  for seed in seeds {
    if pond.is_water(seed) {
      @rows[seed.row][seed.column] = 0
      front.push(seed)
    }
  }

  front
}

// Plays the round after this one, and returns the cells that froze in it. Only the neighbors of
// `front`, which froze in this one, have to be looked at.
fn Times.advance(
  edit self,
  pond: Pond,
  seeds: ProofOnly<List<Cell>>,
  front: [Cell],
  round: Size,
) -> List<Cell> {
  proved require @fits(pond), @is_right(pond, seeds, round, round), @is_front(front, round)
  claim @fits(pond)
    and @is_right(pond, seeds, round + 1, round + 1)
    and @is_front(result, round + 1)

  spec before = self
  var next = List<Cell>()
  for at, cell in front {
    invariant every i in 0..at {
      @is_settled_around(pond, seeds, round + 1, front[i].row, front[i].column)
    }

    @visit(pond, seeds, Cell { ..cell, row: cell.row - 1 }, round, edit next)
    @visit(pond, seeds, Cell { ..cell, row: cell.row + 1 }, round, edit next)
    @visit(pond, seeds, Cell { ..cell, column: cell.column - 1 }, round, edit next)
    @visit(pond, seeds, Cell { ..cell, column: cell.column + 1 }, round, edit next)
  }

  prove every row in 0..@rows.size {
    every column in 0..@rows[row].size { @is_settled(pond, seeds, round + 1, row, column) }
  } by {
    settled_everywhere(before, self, pond, seeds, front, round, row, column)
  }

  next
}

// Freezes a cell in the round after this one, if enough of its neighbors are ice in this one.
fn Times.visit(
  edit self,
  pond: Pond,
  seeds: ProofOnly<List<Cell>>,
  cell: Cell,
  round: Size,
  edit next: List<Cell>,
) {
  proved require @fits(pond), @is_right(pond, seeds, round, round + 1), @is_front(next, round + 1)
  claim @fits(pond) and @is_right(pond, seeds, round, round + 1) and @is_front(next, round + 1)
  claim @is_settled(pond, seeds, round + 1, cell.row, cell.column)
  claim every row in 0..@rows.size {
    every column in 0..@rows[row].size {
      if (old self).time_at(row, column) is not none { @time_at(row, column) is not none }
    }
  }

  threshold = pond.threshold(cell.row, cell.column)
  if threshold == land or @of(cell) is not none { return }
  proof right_in_round(self, pond, seeds, round, round + 1, round, cell.row - 1, cell.column)
  proof right_in_round(self, pond, seeds, round, round + 1, round, cell.row + 1, cell.column)
  proof right_in_round(self, pond, seeds, round, round + 1, round, cell.row, cell.column - 1)
  proof right_in_round(self, pond, seeds, round, round + 1, round, cell.row, cell.column + 1)
  ice_beside = Int(@was_ice(round, cell.row - 1, cell.column))
    + Int(@was_ice(round, cell.row + 1, cell.column))
    + Int(@was_ice(round, cell.row, cell.column - 1))
    + Int(@was_ice(round, cell.row, cell.column + 1))
  if ice_beside < threshold { return }
  @rows[cell.row][cell.column] = round + 1
  next.push(cell)
}

fn Times.was_ice(self, round: Size, row: Int, column: Int) -> Bool {
  claim result == @shows_ice(round, row, column)

  @of(Cell { row, column }) is some(time) and time <= round
}

// Only the searches' floors are proved, so their seeds are played out again here. Each has to be a
// different cell of plain water.
pub fn play_out(pond: Pond, seeds: [Cell]) -> Times? {
  claim if result is some(times) {
    is_solution(pond, seeds, forever) and times.covers(pond) and every round: Size {
      every cell: Cell {
        times.shows_ice(round, cell.row, cell.column)
          == is_ice(pond, seeds, round, cell.row, cell.column)
      }
    }
  }

  if seeds.any(seed => pond.is_reed(seed)) { return none }
  times = grow(pond, seeds)
  if not times.covers(pond) or times.tally(pond).seed_count != seeds.size { return none }
  times
}
