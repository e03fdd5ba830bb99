// Makes each basin a small pond of its own, so that the many searches of `check` and `clue` only
// take as long as that basin does. A pond has one solution if each of its pieces has.
part proofs/pieces

import ./basin { Basin }
import ./game { has_all, has_no_other, is_ice, is_only_solution, is_solution, threshold_at }
import ./growth
import ./pond { Cell, Pond, Threshold, land }
import ./split_check { check_distinct, check_forced }

// The ice around the basin is land here, and the thresholds beside it are lower to match.
pub data Piece {
  pond: Pond,
  // The seeds of the whole pond's solution that lie in this piece, in reading order.
  seeds: List<Cell>,
  // Where its first row and column are in the whole pond.
  top: Int,
  left: Int,
}

pub fn Piece.of(basin: Basin, solution: Set<Cell>) -> Piece {
  (top, left) = (
    basin.cells[0].row,
    basin.cells.map(cell => cell.column).min() else panic("a basin has a cell"),
  )
  var rows = List<List<Threshold>>(), reeds = Set<Cell>(), seeds = List<Cell>()
  for spot, outer in basin.cells {
    cell = Cell { row: outer.row - top, column: outer.column - left }
    rows.grow_to(cell.row + 1, [])
    rows[cell.row].grow_to(cell.column, land)
    rows[cell.row].push(basin.needs[spot])
    if basin.is_reed[spot] { reeds.add(cell) }
    if solution.has(outer) { seeds.push(cell) }
  }

  Piece { pond: Pond { rows, reeds }, seeds, top, left }
}

// Returns where a cell of the piece is in the whole pond.
pub fn Piece.outer(self, cell: Cell) -> Cell {
  Cell { row: cell.row + @top, column: cell.column + @left }
}

// Returns the whole pond's solution with other seeds in this piece, in reading order.
pub fn Piece.replant(self, solution: [Cell], others: [Cell]) -> List<Cell> {
  pulled = Set.of(@seeds.map(cell => @outer(cell)))
  seeds = solution.filter(cell => not pulled.has(cell)) + others.map(cell => @outer(cell))
  seeds.sorted()
}

pub spec fn Piece.is_settled(self) -> Bool { has_no_other(@pond, @seeds) }

// Checks that these seeds are the pond's only solution, given that each piece has only its own.
pub fn add_up(pond: Pond, seeds: [Cell], forced: [Cell], pieces: [Piece]) -> Bool {
  proved require every piece in pieces { piece.is_settled() }
  claim if result { is_only_solution(pond, seeds) }

  if not forced.all(cell => check_forced(pond, cell)) { return false }
  proof forced_seeds_are_settled(pond, forced)
  var cells = copy forced, found = copy forced
  for piece in pieces {
    // Any solution has the seeds that have been found, or else has more among these cells.
    invariant is_settled_in(pond, cells, found)

    inner = piece.pond.water()
    if not inner.all(cell => piece.check_need(pond, cell)) { return false }
    if not check_distinct(piece.pond, piece.seeds) { return false }
    (outer, outer_seeds) =
      (inner.map(cell => piece.outer(cell)), piece.seeds.map(cell => piece.outer(cell)))
    proof piece_is_settled(piece, pond, inner, outer, outer_seeds)
    cells.extend(outer)
    found.extend(outer_seeds)
  }

  found_set = Set.of(found)
  if found.size != seeds.size or not seeds.all(cell => found_set.has(cell)) { return false }
  if not check_distinct(pond, cells) or not check_distinct(pond, seeds) { return false }
  proof whole_is_settled(pond, cells, found, seeds)
  growth.play_out(pond, seeds) is not none
}

// No cell can need more than the ice around the piece leaves, or have reeds that the pond doesn't.
fn Piece.check_need(self, whole: Pond, cell: Cell) -> Bool {
  claim every outer: Cell {
    if result and outer.row == cell.row + @top and outer.column == cell.column + @left {
      @is_no_harder(whole, cell, outer)
    }
  }

  outer = @outer(cell)
  help =
    cell.neighbors().count(other => whole.is_water(@outer(other)) and not @pond.is_water(other))
  @pond.threshold(cell.row, cell.column) + help <= whole.threshold(outer.row, outer.column)
    and (whole.is_reed(outer) or not @pond.is_reed(cell))
}
