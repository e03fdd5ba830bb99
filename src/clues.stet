// Adds reeds to a pond until some seeds are its only solution.
//
// It starts with reeds on all of the other water, and tries to clear each in turn. Any solution
// that this would let in has a seed on that cell, so one search tells. Clearing others never shuts
// that solution out again, so a reed that has to stay is never spare.
import ./basin
import ./effort
import ./game { has_all, has_no_other, is_only_solution, is_solution, takes_at_least_with }
import ./growth
import ./needed
import ./pieces { Piece }
import ./pond { Cell, Pond }
import ./puzzle
import ./solver
import ./uniqueness

// At any effort, this much may be spent on whether the designer's seeds are needed, which is a few
// seconds.
const free_checking_work = effort.work_for(30)

// If the work ran out, some of the added reeds may be spare.
pub data Clued { pond: Pond, is_finished: Bool }

pub type NoDrawing =
  | leaves_water(Cell)  // The first cell that the designer's seeds don't freeze.
  | spare_seed(Cell)    // The first of them that isn't needed.
  | seeds_unchecked     // The work ran out before it was known whether they're all needed.
  | out_of_work

// Adds reeds for the seeds that the designer chose, which are on plain water and may repeat. If
// there are none, it takes those of `set`.
pub fn make(pond: Pond, chosen: [Cell], work: Int) -> Clued uses nothing {
  var work_left = work
  seeds = if chosen.is_empty() {
    puzzle.seeds_of_set(pond, edit work_left) else fail NoDrawing.out_of_work
  } else {
    checked_seeds(pond, chosen, edit work_left)
  }

  add(pond, seeds, work_left) else fail NoDrawing.out_of_work
}

// Returns each seed once, in reading order, if they freeze the pond and are all needed.
fn checked_seeds(pond: Pond, chosen: [Cell], edit work_left: Int) -> List<Cell> {
  seeds = Set.of(chosen).keys().sorted()
  if growth.grow(pond, seeds).first_left(pond) is some(cell) { fail NoDrawing.leaves_water(cell) }

  // The free work is spent first, and what's left of it doesn't go to the reeds.
  var checking_work = free_checking_work + work_left
  spare_check = needed.first_spare(pond, seeds, edit checking_work)
  work_left = min(work_left, checking_work)
  match spare_check {
    :all_needed => seeds
    :spare(cell) => fail NoDrawing.spare_seed(cell)
    :out_of_work => fail NoDrawing.seeds_unchecked
  }
}

// The seeds have to freeze the pond, and each has to be needed. Returns none if the work ran out
// before any drawing was known to have no other solution.
pub fn add(pond: Pond, seeds: [Cell], work: Int) -> Clued? uses nothing {
  claim if result is some(clued) { is_only_solution(clued.pond, seeds) }

  // The thresholds and the designer's reeds stay.
  claim if result is some(clued) {
    clued.pond.rows == pond.rows and every cell in pond.reeds { clued.pond.reeds.has(cell) }
  }

  (parts, solution) = (basin.split(pond), Set.of(seeds))
  var work_left = work, settled = List<Piece>()
  for basin in parts.basins {
    settled.push(try fill(Piece.of(basin, solution), edit work_left))
  }

  var clued = copy pond, is_finished = true
  for edit piece in settled {
    added = piece.pond.reeds.keys().filter(cell => not pond.is_reed(piece.outer(cell)))
    is_finished = is_finished and clear(edit piece, added, edit work_left)
    clued.reeds.extend(piece.pond.reeds.map(cell => piece.outer(cell)))
  }

  if not pieces.add_up(clued, seeds, parts.forced_seeds, settled) { panic("the reeds are wrong") }

  Clued { pond: clued, is_finished }
}

// Puts reeds on all of the water but the seeds. Returns none if the work runs out.
fn fill(take piece: Piece, edit work_left: Int) -> Piece? {
  claim if result is some(filled) { filled.is_settled() }

  seeds = Set.of(piece.seeds)
  piece.pond.reeds.extend(piece.pond.water().filter(cell => not seeds.has(cell)))
  match uniqueness.find_another(piece.pond, piece.seeds, edit work_left) {
    :ruled_out => piece
    :found(_) => panic("a seed isn't needed")
    :stopped_after(_) => none
  }
}

// Clears each of these reeds that lets in no other solution. Returns false if the work runs out.
fn clear(edit piece: Piece, reeds: [Cell], edit work_left: Int) -> Bool {
  proved require piece.is_settled()
  claim piece.is_settled()

  for cell in reeds {
    cleared = piece.pond.without_reed(cell)
    match solver.find(cleared, [cell], piece.seeds.size, edit work_left) {
      :ruled_out => {
        proof reed_was_spare(piece.pond, cleared, piece.seeds, cell)
        piece.pond = cleared
      }
      :found(_) => {}
      :out_of_work => return false
    }
  }

  true
}

proof fn reed_was_spare(pond: Pond, cleared: Pond, seeds: [Cell], reed: Cell) {
  require has_no_other(pond, seeds), takes_at_least_with(cleared, [reed], seeds.size + 1)
  require cleared.rows == pond.rows,
    every cell in pond.reeds { cell == reed or cleared.reeds.has(cell) }
  claim has_no_other(cleared, seeds)
}
