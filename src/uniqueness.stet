// Tells whether a solution is the only one.
//
// Any other that's no larger has to leave out one of its seeds. So for each seed, the searches are
// asked for a solution that has all of the seeds before it, on a pond where it's reeds.
import ./basin { Basin }
import ./game {
  has_all, has_no_other, is_only_solution, is_solution, takes_at_least, takes_at_least_with,
}
import ./growth { forever }
import ./pieces { Piece }
import ./pond { Cell, Pond }
import ./puzzle
import ./solver
import ./turns { Turns }

// However much work the par took, one part in this many is left to look for a second solution.
const reserve_parts = 10

// The seeds of each solution are in reading order.
pub type Verdict =
  | one(List<Cell>)
  | several(List<Cell>, List<Cell>)  // The first has the earlier seed, where they first differ.
  | not_settled

// Says whether a pond has only one solution at par, by looking for another in each piece.
pub fn check(pond: Pond, work: Int) -> Verdict uses nothing {
  claim if result is :one(seeds) {
    is_only_solution(pond, seeds) and takes_at_least(pond, seeds.size)
  }

  claim if result is :several(first, second) { are_two_at_par(pond, first, second) }

  best = puzzle.draft(pond, work)
  if not best.is_minimal() { return :not_settled }
  (parts, solution) = (basin.split(pond), Set.of(best.seeds))
  var open = List.filled_by(parts.basins.size, basin_at => OpenPiece { basin_at })
  var settled = List<Piece>(), turns = Turns.new(max(work - best.work, work / reserve_parts))
  while not open.is_empty() {
    invariant every piece in settled { piece.is_settled() }
    invariant every each in open { each.is_sound(parts.basins, solution) }

    // If not all of the pieces can have a turn, the smallest go first.
    if not turns.are_enough_for(open.size) {
      open.sort_by_int(each => parts.basins[each.basin_at].size())
    }

    turns.start_lap(open.size)
    var still_open = List<OpenPiece>()
    for each in open {
      var work_left = turns.next() else return :not_settled
      piece = Piece.of(parts.basins[each.basin_at], solution)
      match find_another(piece.pond, piece.seeds, edit work_left, each.tried_count) {
        :ruled_out => settled.push(piece)
        :found(others) => return both(pond, best.seeds, piece.replant(best.seeds, others))
        :stopped_after(tried_count) => still_open.push(OpenPiece { ..each, tried_count })
      }

      turns.end(work_left)
    }

    open = still_open
  }

  if not pieces.add_up(pond, best.seeds, parts.forced_seeds, settled) {
    panic("the pond was cut up wrongly")
  }

  :one(best.seeds)
}

// A piece that's waiting for its turn. It's made again each time, since a thin one that bends can
// take far more memory than its basin.
type OpenPiece { basin_at: Size, tried_count: Size = 0 }

spec fn OpenPiece.is_sound(self, basins: [Basin], solution: Set<Cell>) -> Bool {
  @basin_at < basins.size
    and if Piece.of(basins[@basin_at], solution) returns piece {
      has_tried(piece.pond, piece.seeds, @tried_count)
    }
}

spec fn are_two_at_par(pond: Pond, first: [Cell], second: [Cell]) -> Bool {
  is_solution(pond, first, forever)
    and is_solution(pond, second, forever)
    and first.size == second.size
    and takes_at_least(pond, first.size)
    and not (has_all(first, second) and has_all(second, first))
}

fn both(pond: Pond, seeds: [Cell], others: [Cell]) -> Verdict {
  proved require is_solution(pond, seeds, forever), takes_at_least(pond, seeds.size)

  // This holds because the others are checked.
  claim result is :several(first, second) and are_two_at_par(pond, first, second)

  known = Set.of(seeds)
  if growth.play_out(pond, others) is none
      or others.size != seeds.size
      or others.all(cell => known.has(cell)) {
    panic("the second solution is wrong")
  }

  if seeds < others { :several(seeds, others) } else { :several(others, seeds) }
}

pub type Another =
  | found(List<Cell>)
  | ruled_out
  | stopped_after(Size)  // The work ran out after this many seeds had been tried.

// Looks for another solution with as many seeds or fewer. To go on from where an earlier call
// stopped, pass the count that it returned.
pub fn find_another(
  pond: Pond,
  seeds: [Cell],
  edit work_left: Int,
  tried_count: Size = 0,
) -> Another {
  proved require has_tried(pond, seeds, tried_count)
  claim if result is :stopped_after(count) { has_tried(pond, seeds, count) }
  claim if result is :ruled_out { has_no_other(pond, seeds) }

  // The last seeds are tried first, since the others leave little to search.
  for count in tried_count..seeds.size {
    // No other solution has all of the seeds that are still to be tried, so at the end there's
    // none.
    invariant has_tried(pond, seeds, count)

    at = seeds.size - 1 - count
    reedy = pond.with_reed(seeds[at])
    match solver.find(reedy, seeds[..at], seeds.size, edit work_left) {
      :ruled_out => {
        proof seed_cant_be_left_out(pond, reedy, seeds, at)
      }
      :found(others) => return :found(others)
      :out_of_work => return :stopped_after(count)
    }
  }

  :ruled_out
}

// No other solution has all of the seeds that are still to be tried.
pub spec fn has_tried(pond: Pond, seeds: [Cell], count: Size) -> Bool {
  count <= seeds.size and has_no_other_after(pond, seeds, seeds[..seeds.size - count])
}

// Whether every solution with as many seeds or fewer has all of them, if it has the first few.
spec fn has_no_other_after(pond: Pond, seeds: [Cell], first_few: [Cell]) -> Bool {
  every others: List<Cell> {
    every round: Size {
      if is_solution(pond, others, round)
          and others.size <= seeds.size
          and has_all(others, first_few) {
        has_all(others, seeds)
      }
    }
  }
}

proof fn seed_cant_be_left_out(pond: Pond, reedy: Pond, seeds: [Cell], at: Int) {
  require 0 <= at < seeds.size, has_no_other_after(pond, seeds, seeds[..at + 1])
  require reedy.rows == pond.rows,
    every cell in reedy.reeds { cell == seeds[at] or pond.reeds.has(cell) }
  require takes_at_least_with(reedy, seeds[..at], seeds.size + 1)
  claim has_no_other_after(pond, seeds, seeds[..at])
}
