// Why a solution of the pond holds a solution of each piece.
part of pieces

// Returns 1 if this is water in the whole pond, but not in the piece.
spec fn Piece.help_at(self, whole: Pond, row: Int, column: Int) -> Int {
  Int(
    threshold_at(whole, row + @top, column + @left) != 0 and threshold_at(@pond, row, column) == 0
  )
}

spec fn Piece.is_no_harder(self, whole: Pond, inner: Cell, outer: Cell) -> Bool {
  Cell { row, column } = inner
  help = @help_at(whole, row - 1, column)
    + @help_at(whole, row, column - 1)
    + @help_at(whole, row, column + 1)
    + @help_at(whole, row + 1, column)
  outer.row == row + @top
    and outer.column == column + @left
    and threshold_at(@pond, row, column) + help <= threshold_at(whole, outer.row, outer.column)
    and (whole.reeds.has(outer) or not @pond.reeds.has(inner))
}

// Whether `inner` is all of the piece's water, and `outer` is the same cells in the whole pond.
spec fn Piece.lies_in(self, whole: Pond, inner: [Cell], outer: [Cell]) -> Bool {
  inner.size == outer.size
    and (every cell: Cell {
      inner.has(cell) == (threshold_at(@pond, cell.row, cell.column) != 0)
    })
    and every at in 0..inner.size { @is_no_harder(whole, inner[at], outer[at]) }
}

// The seeds that lie in a piece, by their places there.
spec fn seeds_in(seeds: [Cell], inner: [Cell], outer: [Cell]) -> [Cell] {
  claim if inner.size == outer.size {
    result.size == outer.count(cell => seeds.has(cell))
      and (every at in 0..inner.size { result.has(inner[at]) or not seeds.has(outer[at]) })
      and every cell in result {
        any at in 0..inner.size { inner[at] == cell and seeds.has(outer[at]) }
      }
  }

  decreases inner.size

  if inner.size == 0 or inner.size != outer.size { return [] }
  last = inner.size - 1
  before = seeds_in(seeds, inner[..last], outer[..last])
  if seeds.has(outer[last]) { before + [inner[last]] } else { before }
}

// Whatever freezes in the whole pond freezes in the piece, and no later.
proof fn piece_keeps_up(
  piece: Piece,
  whole: Pond,
  inner: [Cell],
  outer: [Cell],
  seeds: [Cell],
  round: Int,
  row: Int,
  column: Int,
) {
  require piece.lies_in(whole, inner, outer)
  claim if threshold_at(piece.pond, row, column) != 0
      and is_ice(whole, seeds, round, row + piece.top, column + piece.left) {
    is_ice(piece.pond, seeds_in(seeds, inner, outer), round, row, column)
  }

  decreases max(round, 0)

  if threshold_at(piece.pond, row, column) != 0 {
    prove inner.has(Cell { row, column })
    if round > 0 {
      piece_keeps_up(piece, whole, inner, outer, seeds, round - 1, row, column)
      piece_keeps_up(piece, whole, inner, outer, seeds, round - 1, row - 1, column)
      piece_keeps_up(piece, whole, inner, outer, seeds, round - 1, row + 1, column)
      piece_keeps_up(piece, whole, inner, outer, seeds, round - 1, row, column - 1)
      piece_keeps_up(piece, whole, inner, outer, seeds, round - 1, row, column + 1)
    }
  }
}

proof fn piece_is_solved(
  piece: Piece,
  whole: Pond,
  inner: [Cell],
  outer: [Cell],
  seeds: [Cell],
  round: Size,
) {
  require piece.lies_in(whole, inner, outer), is_solution(whole, seeds, round)
  claim is_solution(piece.pond, seeds_in(seeds, inner, outer), round)

  prove every row in 0..piece.pond.rows.size {
    every column in 0..piece.pond.rows[row].size {
      piece.pond.rows[row][column] == 0
        or is_ice(piece.pond, seeds_in(seeds, inner, outer), round, row, column)
    }
  } by {
    piece_keeps_up(piece, whole, inner, outer, seeds, round, row, column)
  }
}

// Whether each solution has all of `found` among these cells, or else has more seeds there.
spec fn is_settled_in(whole: Pond, cells: [Cell], found: [Cell]) -> Bool {
  every seeds: List<Cell> {
    every round: Size {
      if is_solution(whole, seeds, round) {
        cells.count(cell => seeds.has(cell)) >= found.size + Int(not has_all(seeds, found))
      }
    }
  }
}

proof fn forced_seeds_are_settled(whole: Pond, forced: [Cell]) {
  require every cell in forced { split_check.is_forced(whole, cell) }
  claim is_settled_in(whole, forced, forced)

  prove every seeds: List<Cell> {
    every round: Size {
      if is_solution(whole, seeds, round) { has_all(seeds, forced) }
    }
  } by {
    prove every cell in forced { seeds.has(cell) } by {
      split_check.forced_cell_is_a_seed(whole, seeds, round, cell)
    }
  }
}

proof fn piece_is_settled(piece: Piece, whole: Pond, inner: [Cell], outer: [Cell], found: [Cell]) {
  require piece.lies_in(whole, inner, outer),
    piece.is_settled(),
    piece.seeds.all_distinct(cell => cell)
  require found.size == piece.seeds.size,
    every at in 0..found.size {
      found[at].row == piece.seeds[at].row + piece.top
        and found[at].column == piece.seeds[at].column + piece.left
    }

  claim is_settled_in(whole, outer, found)

  prove every seeds: List<Cell> {
    every round: Size {
      if is_solution(whole, seeds, round) {
        outer.count(cell => seeds.has(cell)) >= found.size + Int(not has_all(seeds, found))
      }
    }
  } by {
    piece_is_solved(piece, whole, inner, outer, seeds, round)
    within = seeds_in(seeds, inner, outer)
    if within.size <= found.size {
      prove has_all(within, piece.seeds)
      pigeonhole(piece.seeds, cell => cell, within)
    }
  }
}

proof fn whole_is_settled(whole: Pond, cells: [Cell], found: [Cell], solution: [Cell]) {
  require is_settled_in(whole, cells, found), cells.all_distinct(cell => cell)
  require solution.all_distinct(cell => cell), solution.size <= found.size, has_all(found, solution)
  claim every seeds: List<Cell> {
    every round: Size {
      if is_solution(whole, seeds, round) and seeds.size <= solution.size {
        has_all(seeds, solution) and has_all(solution, seeds)
      }
    }
  } by {
    pigeonhole(cells.filter(cell => seeds.has(cell)), cell => cell, seeds)
    pigeonhole(solution, cell => cell, seeds)
  }
}
