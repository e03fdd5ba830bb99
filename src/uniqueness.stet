// Tells whether a solution is the only one.
//
// Any other that's no larger has to leave out one of its seeds. So for each seed, the searches are
// asked for a solution that has all of the seeds before it, on a pond where it's reeds.
import ./pond { Cell, Pond }
import ./puzzle { Finding }

// The seeds of each solution are in reading order.
pub type Verdict =
  | one(List<Cell>)
  | several(List<Cell>, List<Cell>)  // The first has the earlier seed, where they first differ.
  | not_settled

// Says whether a pond has only one solution at par.
pub fn check(pond: Pond, work: Int) -> Verdict uses nothing {
  best = puzzle.set(pond, work)
  if not best.is_minimal() { return :not_settled }
  var work_left = work - best.work
  match find_another(pond, best.seeds, edit work_left) {
    :ruled_out => :one(best.seeds)
    :found(other) if comes_before(other, best.seeds) => :several(other, best.seeds)
    :found(other) => :several(best.seeds, other)
    :out_of_work => :not_settled
  }
}

fn comes_before(seeds: [Cell], others: [Cell]) -> Bool {
  seeds.map(cell => (cell.row, cell.column)) < others.map(cell => (cell.row, cell.column))
}

// Looks for another solution with as many seeds or fewer.
pub fn find_another(pond: Pond, seeds: [Cell], edit work_left: Int) -> Finding {
  // The last seeds are tried first, since the others leave little to search.
  for at, seed in reverse seeds {
    finding = puzzle.find(pond.with_reed(seed), seeds[..at], seeds.size, edit work_left)
    if finding is not :ruled_out { return finding }
  }

  :ruled_out
}
