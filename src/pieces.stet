// Makes each basin a small pond of its own, so that the many searches of `check` and `clue` only
// take as long as that basin does. A pond has one solution if each of its pieces has.
import ./basin { Basin }
import ./pond { Cell, Pond, Threshold, land }
import ./split_check { check_distinct, check_forced }

// The ice around the basin is land here, and the thresholds beside it are lower to match.
pub data Piece {
  pond: Pond,
  // The seeds of the whole pond's solution that lie in this piece, in reading order.
  seeds: List<Cell>,
  // Where its first row and column are in the whole pond.
  top: Int,
  left: Int,
}

pub fn Piece.of(basin: Basin, solution: Set<Cell>) -> Piece {
  (top, left) = (
    basin.cells[0].row,
    basin.cells.map(cell => cell.column).min() else panic("a basin has a cell"),
  )
  var rows = List<List<Threshold>>(), reeds = Set<Cell>(), seeds = List<Cell>()
  for spot, outer in basin.cells {
    cell = Cell { row: outer.row - top, column: outer.column - left }
    rows.grow_to(cell.row + 1, [])
    rows[cell.row].grow_to(cell.column, land)
    rows[cell.row].push(basin.needs[spot])
    if basin.is_reed[spot] { reeds.add(cell) }
    if solution.has(outer) { seeds.push(cell) }
  }

  Piece { pond: Pond { rows, reeds }, seeds, top, left }
}

// Returns where a cell of the piece is in the whole pond.
pub fn Piece.outer(self, cell: Cell) -> Cell {
  Cell { row: cell.row + @top, column: cell.column + @left }
}

// Returns the whole pond's solution with other seeds in this piece, in reading order.
pub fn Piece.replant(self, solution: [Cell], others: [Cell]) -> List<Cell> {
  pulled = Set.of(@seeds.map(cell => @outer(cell)))
  seeds = solution.filter(cell => not pulled.has(cell)) + others.map(cell => @outer(cell))
  seeds.sorted_by(cell => (cell.row, cell.column))
}

// Checks that these seeds are the pond's only solution, given that each piece has only its own.
pub fn add_up(pond: Pond, seeds: [Cell], forced: [Cell], pieces: [Piece]) -> Bool {
  if not forced.all(cell => check_forced(pond, cell)) { return false }
  if not pieces.all(piece => piece.check_needs(pond)) { return false }
  cells = forced + pieces.flat_map(piece => piece.pond.water().map(cell => piece.outer(cell)))
  found = forced + pieces.flat_map(piece => piece.seeds.map(cell => piece.outer(cell)))
  check_distinct(pond, cells) and found.sorted_by(cell => (cell.row, cell.column)) == seeds
}

// No cell can need more than the ice around the piece leaves, or have reeds that the pond doesn't.
fn Piece.check_needs(self, whole: Pond) -> Bool {
  for cell in @pond.water() {
    outer = @outer(cell)
    help =
      cell.neighbors().count(other => whole.is_water(@outer(other)) and not @pond.is_water(other))
    need = @pond.threshold(cell.row, cell.column)
    if need + help > whole.threshold(outer.row, outer.column) { return false }
    if @pond.is_reed(cell) and not whole.is_reed(outer) { return false }
  }

  true
}
