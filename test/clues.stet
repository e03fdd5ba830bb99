// Checks `check` and `clue` on larger ponds than the unit tests have time for: against trying every
// set on ponds of up to 25 cells, and against each other on lakes of 10 by 10, which have to be
// finished at the default effort.
import parallel
import random
import /src/clues
import /src/growth
import /src/needed
import /src/pond { Cell, Pond }
import /src/puzzle
import /src/uniqueness
import ./helpers { default_work }

// Up to half of the water is reeds, but only where the pond can still freeze.
fn random_pond(seed: Int, height: Size, width: Size) -> Pond {
  var rng = random.new(seed)
  var pond = helpers.parse(helpers.draw(edit rng, helpers.mix_for(seed), height, width))
  pond.reeds = Set.of(pond.water().filter(_ => rng.below(10) < seed % 6))
  while growth.first_stuck(pond) is some(cell) { pond.reeds.swap_remove(cell) }
  pond
}

// Returns set's solution, or one that has no seed to spare but is likely to be above par.
fn some_solution(pond: Pond, is_best: Bool) -> List<Cell> {
  if is_best { return puzzle.set(pond, default_work).seeds }
  var work_left = default_work
  needed.drop_spares(pond, pond.plain_water(), [], edit work_left).seeds
}

// The brute force shares no code with the search. It has a bit for each cell, and 8 for each row.
type Board { needing: [u64; 5], water: u64, plain: u64 }

fn bits_of(cells: [Cell]) -> u64 {
  var bits: u64 = 0
  for cell in cells { bits |= u64(1) << (8 * cell.row + cell.column) }
  bits
}

fn Board.of(pond: Pond) -> Board {
  var needing = [u64(0); 5]
  for row, thresholds in pond.rows {
    for column, threshold in thresholds { needing[threshold] |= bits_of([Cell { row, column }]) }
  }

  water = needing[1] | needing[2] | needing[3] | needing[4]
  Board { needing, water, plain: water & ~bits_of(pond.reeds.keys()) }
}

fn Board.is_frozen_by(self, seeds: u64) -> Bool {
  var ice = seeds
  loop {
    // beside[n] has the cells with at least n frozen neighbors.
    var beside = [u64.max_value(), 0, 0, 0, 0], after = ice
    for shifted in [ice >> 8, ice >> 1, ice << 1, ice << 8] {
      for count in reverse 1..5 { beside[count] |= beside[count - 1] & shifted }
    }

    for need in 1..5 { after |= beside[need] & @needing[need] }
    if after == ice { return ice == @water }
    ice = after
  }
}

// Counts the solutions with up to `more` other seeds from `choices`, but stops at two.
fn Board.count(self, seeds: u64, choices: u64, more: Int) -> Int {
  if more == 0 or choices == 0 { return Int(@is_frozen_by(seeds)) }
  if not @is_frozen_by(seeds | choices) { return 0 }
  rest = choices & (choices - 1)
  with_first = @count(seeds | (choices ^ rest), rest, more - 1)
  if with_first == 2 { 2 } else { min(with_first + @count(seeds, rest, more), 2) }
}

fn is_only_by_brute_force(pond: Pond, seeds: [Cell]) -> Bool {
  board = Board.of(pond)
  board.is_frozen_by(bits_of(seeds)) and board.count(0, board.plain, seeds.size) == 1
}

fn is_only_by_check(pond: Pond, seeds: [Cell]) -> Bool {
  match uniqueness.check(pond, default_work) {
    :one(found) => found == seeds
    :several(_, _) => false
    :not_settled => panic("check didn't settle this pond:\n{pond.drawing()}")
  }
}

// Whether `set`, `check` and `clue` all finish, and `is_only` agrees with them.
fn is_right(pond: Pond, is_at_par: Bool, is_only: pure fn(Pond, [Cell]) -> Bool) -> Bool {
  best = puzzle.set(pond, default_work)
  if not best.is_minimal() { return false }
  if is_only_by_check(pond, best.seeds) != is_only(pond, best.seeds) { return false }
  seeds = some_solution(pond, is_at_par)
  clued = clues.add(pond, seeds, default_work) else return false
  added = clued.pond.reeds.difference(pond.reeds)
  clued.is_finished
    and is_only(clued.pond, seeds)
    and added.all(cell => not is_only(clued.pond.without_reed(cell), seeds))
}

fn are_right(ponds: [Pond], is_only: pure fn(Pond, [Cell]) -> Bool) -> Bool {
  at = parallel.find_where(
    ponds,
    pond => not is_right(pond, true, is_only) or not is_right(pond, false, is_only),
  ) else return true
  Console.print("set, check or clue is wrong or unfinished on this pond:\n{ponds[at].drawing()}")
  false
}

fn main() -> u8 {
  small = List.filled_by(1260, seed => random_pond(seed, 4 + seed / 42 % 2, 3 + seed / 84 % 3))
  lakes = List.filled_by(42, seed => random_pond(seed, 10, 10))
  if are_right(small, is_only_by_brute_force) and are_right(lakes, is_only_by_check) {
    0
  } else {
    1
  }
}
