// Slow and obvious versions of the rules, and ponds to try them on. Nothing here calls the code
// that it's compared with.
import random
import ./pond { Cell, Pond, Threshold }

pub type Side = Int where 1 <= it <= 9

// The thresholds that a generated pond's cells are drawn from.
pub table Mix | thresholds: List<Threshold> {
  still       | [2]
  currents    | [3]
  mixed       | [2, 2, 2, 3]
  islands     | [0, 2, 2, 2, 2, 2, 3, 3]
  anything    | [0, 1, 2, 2, 3, 3, 4]
  ones        | [1]
  some_ones   | [1, 2, 2, 2]
}

pub fn random_pond(mix: Mix, height: Size, width: Size, seed: Int) -> Pond {
  var rng = random.new(seed)
  thresholds = mix.thresholds
  Pond {
    rows: List.filled_by(
      height,
      _ => List.filled_by(width, _ => thresholds[rng.below(thresholds.size)]),
    ),
  }
}

pub type Tenths = Int where 0 <= it <= 9

// Turns about this much of the water into reeds, and then clears reeds until the pond can freeze.
pub fn with_reeds(take pond: Pond, tenths: Tenths, seed: Int) -> Pond {
  var rng = random.stream(seed, 2)
  pond.reeds = Set.of(water(pond).filter(_ => rng.below(10) < tenths))
  loop {
    frozen = times(pond, plain_water(pond))
    stuck = rng.choice(water(pond).filter(cell => not frozen.has(cell))) else return pond
    pond.reeds.swap_remove(stuck)
  }
}

// Returns the pond as it is, and then with reeds, so that a test tries as many of each kind.
pub fn without_and_with_reeds(pond: Pond, tenths: Tenths, seed: Int) -> List<Pond> {
  [pond, with_reeds(pond, tenths, seed)]
}

pub fn threshold(pond: Pond, cell: Cell) -> Int {
  row = pond.rows.get(cell.row) else return 0
  row.get(cell.column) else 0
}

pub fn water(pond: Pond) -> List<Cell> {
  var cells = List<Cell>()
  for row in 0..pond.rows.size {
    for column in 0..pond.rows[row].size { cells.push(Cell { row, column }) }
  }

  cells.filter(cell => threshold(pond, cell) > 0)
}

pub fn plain_water(pond: Pond) -> List<Cell> {
  water(pond).filter(cell => not pond.reeds.has(cell))
}

pub fn neighbors(cell: Cell) -> List<Cell> {
  [(-1, 0), (1, 0), (0, -1), (0, 1)].map(((down, right)) => Cell {
    row: cell.row + down,
    column: cell.column + right,
  })
}

// Plays every cell in every round, and returns the round in which each frozen cell froze.
pub fn times(pond: Pond, seeds: [Cell]) -> Map<Cell, Int> {
  cells = water(pond)
  var frozen = Map.of(cells.filter(cell => seeds.has(cell)), cell => (cell, 0)), round = 0
  loop {
    round += 1
    fresh = cells.filter(
      cell => not frozen.has(cell)
        and neighbors(cell).count(other => frozen.has(other)) >= threshold(pond, cell)
    )
    if fresh.is_empty() { return frozen }
    for cell in fresh { frozen[cell] = round }
  }
}

pub fn freezes_all(pond: Pond, seeds: [Cell]) -> Bool {
  times(pond, seeds).size == water(pond).size
}

// Returns about one cell of plain water in `one_in`.
pub fn random_seeds(pond: Pond, one_in: Int, seed: Int) -> List<Cell> {
  var rng = random.stream(seed, 1)
  plain_water(pond).filter(_ => rng.below(one_in) == 0)
}

// Whether some `count` more cells out of `choices` freeze the pond. It tries every combination.
pub fn can_freeze(pond: Pond, seeds: [Cell], choices: [Cell], count: Int) -> Bool {
  if count == 0 { return freezes_all(pond, seeds) }
  for at, cell in choices {
    if can_freeze(pond, seeds + [cell], choices[at + 1..], count - 1) { return true }
  }

  false
}

// Returns every solution with just this many seeds. They're sorted by their seeds, in reading
// order.
pub fn solutions(pond: Pond, count: Int) -> List<List<Cell>> {
  subsets(plain_water(pond), count).filter(seeds => freezes_all(pond, seeds))
}

fn subsets(cells: [Cell], count: Int) -> List<List<Cell>> {
  if count == 0 { return [[]] }
  var found = List<List<Cell>>()
  for at, cell in cells {
    for rest in subsets(cells[at + 1..], count - 1) { found.push([cell] + rest) }
  }

  found
}

// The planted seeds are counted too.
pub fn fewest_seeds(pond: Pond, planted: [Cell] = []) -> Int {
  others = plain_water(pond).filter(cell => not planted.has(cell))
  var more = 0
  while not can_freeze(pond, planted, others, more) { more += 1 }
  planted.size + more
}

// Tries to drop each of a solution's seeds in turn, apart from the planted ones.
pub fn without_spare_seeds(pond: Pond, solution: [Cell], planted: [Cell] = []) -> List<Cell> {
  var kept = copy solution
  for seed in solution.filter(cell => not planted.has(cell)) {
    others = kept.filter(cell => cell != seed)
    if freezes_all(pond, others) { kept = others }
  }

  kept
}
