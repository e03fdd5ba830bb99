// Tells whether a solution is the only one.
//
// Any other that's no larger has to leave out one of its seeds. So for each seed, the searches are
// asked for a solution that has all of the seeds before it, on a pond where it's reeds.
import ./basin
import ./game {
  has_all, has_no_other, is_only_solution, is_solution, takes_at_least, takes_at_least_with,
}
import ./growth { forever }
import ./pieces { Piece }
import ./pond { Cell, Pond }
import ./puzzle { Finding }

// The seeds of each solution are in reading order.
pub type Verdict =
  | one(List<Cell>)
  | several(List<Cell>, List<Cell>)  // The first has the earlier seed, where they first differ.
  | not_settled

// Says whether a pond has only one solution at par.
pub fn check(pond: Pond, work: Int) -> Verdict uses nothing {
  claim if result is :one(seeds) {
    is_only_solution(pond, seeds) and takes_at_least(pond, seeds.size)
  }

  claim if result is :several(first, second) { are_two_at_par(pond, first, second) }

  best = puzzle.draft(pond, work)
  if not best.is_minimal() { return :not_settled }
  (parts, solution) = (basin.split(pond), Set.of(best.seeds))
  var work_left = work - best.work, settled = List<Piece>()
  for basin in parts.basins {
    invariant every piece in settled { piece.is_settled() }

    piece = Piece.of(basin, solution)
    match find_another(piece.pond, piece.seeds, edit work_left) {
      :ruled_out => settled.push(piece)
      :found(others) => return both(pond, best.seeds, piece.replant(best.seeds, others))
      :out_of_work => return :not_settled
    }
  }

  if not pieces.add_up(pond, best.seeds, parts.forced_seeds, settled) {
    panic("the pond was cut up wrongly")
  }

  :one(best.seeds)
}

spec fn are_two_at_par(pond: Pond, first: [Cell], second: [Cell]) -> Bool {
  is_solution(pond, first, forever)
    and is_solution(pond, second, forever)
    and first.size == second.size
    and takes_at_least(pond, first.size)
    and not (has_all(first, second) and has_all(second, first))
}

fn both(pond: Pond, seeds: [Cell], others: [Cell]) -> Verdict {
  proved require is_solution(pond, seeds, forever), takes_at_least(pond, seeds.size)

  // This holds because the others are checked.
  claim result is :several(first, second) and are_two_at_par(pond, first, second)

  known = Set.of(seeds)
  if puzzle.play_out(pond, others) is none
      or others.size != seeds.size
      or others.all(cell => known.has(cell)) {
    panic("the second solution is wrong")
  }

  if comes_before(seeds, others) { :several(seeds, others) } else { :several(others, seeds) }
}

fn comes_before(seeds: [Cell], others: [Cell]) -> Bool {
  seeds.map(cell => (cell.row, cell.column)) < others.map(cell => (cell.row, cell.column))
}

// Looks for another solution with as many seeds or fewer.
pub fn find_another(pond: Pond, seeds: [Cell], edit work_left: Int) -> Finding {
  claim if result is :ruled_out { has_no_other(pond, seeds) }

  // The last seeds are tried first, since the others leave little to search.
  for at, seed in reverse seeds {
    // No other solution has all of the seeds that are still to be tried.
    invariant has_no_other_after(pond, seeds, seeds[..at])

    reedy = pond.with_reed(seed)
    finding = puzzle.find(reedy, seeds[..at], seeds.size, edit work_left)
    if finding is not :ruled_out { return finding }
    proof seed_cant_be_left_out(pond, reedy, seeds, at)
  }

  :ruled_out
}

// Whether every solution with as many seeds or fewer has all of them, if it has the first few.
spec fn has_no_other_after(pond: Pond, seeds: [Cell], first_few: [Cell]) -> Bool {
  every others: List<Cell> {
    every round: Size {
      if is_solution(pond, others, round)
          and others.size <= seeds.size
          and has_all(others, first_few) {
        has_all(others, seeds)
      }
    }
  }
}

proof fn seed_cant_be_left_out(pond: Pond, reedy: Pond, seeds: [Cell], at: Int) {
  require 0 <= at < seeds.size, has_no_other_after(pond, seeds, seeds[..at + 1])
  require reedy.rows == pond.rows,
    every cell in reedy.reeds { cell == seeds[at] or pond.reeds.has(cell) }
  require takes_at_least_with(reedy, seeds[..at], seeds.size + 1)
  claim has_no_other_after(pond, seeds, seeds[..at])
}
