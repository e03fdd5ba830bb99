// Tells whether a solution is the only one.
//
// Any other that's no larger has to leave out one of its seeds. So for each seed, the searches are
// asked for a solution that has all of the seeds before it, on a pond where it's reeds.
import ./basin
import ./pieces { Piece }
import ./pond { Cell, Pond }
import ./puzzle { Finding }

// The seeds of each solution are in reading order.
pub type Verdict =
  | one(List<Cell>)
  | several(List<Cell>, List<Cell>)  // The first has the earlier seed, where they first differ.
  | not_settled

// Says whether a pond has only one solution at par.
pub fn check(pond: Pond, work: Int) -> Verdict uses nothing {
  best = puzzle.set(pond, work)
  if not best.is_minimal() { return :not_settled }
  (parts, solution) = (basin.split(pond), Set.of(best.seeds))
  var work_left = work - best.work, settled = List<Piece>()
  for basin in parts.basins {
    piece = Piece.of(basin, solution)
    match find_another(piece.pond, piece.seeds, edit work_left) {
      :ruled_out => settled.push(piece)
      :found(others) => return both(pond, best.seeds, piece.replant(best.seeds, others))
      :out_of_work => return :not_settled
    }
  }

  if not pieces.add_up(pond, best.seeds, parts.forced_seeds, settled) {
    panic("the pond was cut up wrongly")
  }

  :one(best.seeds)
}

fn both(pond: Pond, seeds: [Cell], others: [Cell]) -> Verdict {
  if puzzle.play_out(pond, others) is none or others.size != seeds.size or others == seeds {
    panic("the second solution is wrong")
  }

  if comes_before(seeds, others) { :several(seeds, others) } else { :several(others, seeds) }
}

fn comes_before(seeds: [Cell], others: [Cell]) -> Bool {
  seeds.map(cell => (cell.row, cell.column)) < others.map(cell => (cell.row, cell.column))
}

// Looks for another solution with as many seeds or fewer.
pub fn find_another(pond: Pond, seeds: [Cell], edit work_left: Int) -> Finding {
  // The last seeds are tried first, since the others leave little to search.
  for at, seed in reverse seeds {
    finding = puzzle.find(pond.with_reed(seed), seeds[..at], seeds.size, edit work_left)
    if finding is not :ruled_out { return finding }
  }

  :ruled_out
}
