// A pond as its designer drew it, and the names of its cells.

// How many frozen neighbors a cell needs before it freezes. Land has 0, and never freezes.
pub type Threshold = u8 where it <= 4

pub const land: Threshold = 0

// Rows and columns count from 0, at the top left.
pub data Cell { row: Int, column: Int }

// This is reading order: by row, and then by column.
Cell is Ordered

// Rows can differ in length. Everything outside them is land. Reeds are water that takes no seed.
pub data Pond { rows: List<List<Threshold>>, reeds: Set<Cell> = Set() }

pub type DrawingError = unknown_symbol(Cell) | no_water

const symbols = ". ~ # 1 2 3 4 or a space, or ! , = $ for reeds"

DrawingError is Shown {
  fn text(self) -> Text {
    match self {
      :unknown_symbol(cell) => "line {cell.row + 1}, column {cell.column + 1}: expected {symbols}"
      :no_water => "the drawing has no water"
    }
  }
}

table threshold_of(symbol: u8) -> Threshold? {
  '#' or ' '        => land
  '1' or '!'        => 1
  '.' or '2' or ',' => 2
  '~' or '3' or '=' => 3
  '4' or '$'        => 4
  else              => none
}

pub fn symbol_of(threshold: Threshold, is_reed: Bool) -> u8 {
  if is_reed { "#!,=$"[threshold] } else { "#1.~4"[threshold] }
}

// Reads a drawing that has a character for each cell.
pub fn Pond.parse(drawing: Str) -> Pond {
  var rows = List<List<Threshold>>(), reeds = Set<Cell>()
  for row, line in drawing.trim_prefix("\u{feff}").trim_end().lines() {
    var thresholds = List.filled(line.size, land)
    for column, symbol in line.bytes {
      thresholds[column] =
        threshold_of(symbol) else fail DrawingError.unknown_symbol(Cell { row, column })
      if symbol is '!' | ',' | '=' | '$' { reeds.add(Cell { row, column }) }
    }

    rows.push(thresholds)
  }

  pond = Pond { rows, reeds }
  if pond.water_count() == 0 { fail DrawingError.no_water }
  pond
}

// Returns a drawing that reads back as this pond.
pub fn Pond.drawing(self) -> Text {
  var text = ""
  for row, thresholds in @rows {
    for column, threshold in thresholds {
      text.push(symbol_of(threshold, @is_reed(Cell { row, column })))
    }

    text.push('\n')
  }

  text
}

pub fn Pond.threshold(self, row: Int, column: Int) -> Threshold {
  if 0 <= row < @rows.size and 0 <= column < @rows[row].size { @rows[row][column] } else { land }
}

pub fn Pond.is_water(self, cell: Cell) -> Bool { @threshold(cell.row, cell.column) != land }

pub fn Pond.is_reed(self, cell: Cell) -> Bool { not @reeds.is_empty() and @reeds.has(cell) }

pub fn Pond.with_reed(self, cell: Cell) -> Pond {
  var pond = copy self
  pond.reeds.add(cell)
  pond
}

pub fn Pond.without_reed(self, cell: Cell) -> Pond {
  var pond = copy self
  pond.reeds.swap_remove(cell)
  pond
}

pub fn Pond.water_count(self) -> Int { @rows.sum(row => row.count(threshold => threshold != land)) }

pub fn Pond.width(self) -> Size {
  claim every row in @rows { row.size <= result }
  claim result == 0 or any row in @rows { row.size == result }

  @rows.max_by(row => row.size)?.size else 0
}

// Returns the cells that are water, in reading order.
pub fn Pond.water(self) -> List<Cell> {
  claim every cell: Cell { result.has(cell) == @is_water(cell) }

  var cells = List<Cell>()
  for row, thresholds in @rows {
    for column, threshold in thresholds {
      if threshold != land { cells.push(Cell { row, column }) }
    }
  }

  cells
}

// Returns the cells that can take a seed, in reading order.
pub fn Pond.plain_water(self) -> List<Cell> {
  claim every cell: Cell {
    result.has(cell) == (@is_water(cell) and not @reeds.has(cell))
  }

  @water().filter(cell => not @is_reed(cell))
}

// Puts some of the pond's cells in reading order. On a long list, this is quicker than `sort`.
pub fn Pond.sort_cells(self, edit cells: [Cell]) {
  width = @width()
  cells.sort_by_int(cell => cell.row * width + cell.column)
}

// Returns the cells above, to the left, to the right and below, whether or not they're water.
pub fn Cell.neighbors(self) -> [Cell; 4] {
  [
    Cell { ..self, row: @row - 1 },
    Cell { ..self, column: @column - 1 },
    Cell { ..self, column: @column + 1 },
    Cell { ..self, row: @row + 1 },
  ]
}

// Columns are named as in a spreadsheet: A to Z, and then AA. `first` is 'A' or 'a'.
pub spec fn letters(column: Int, first: u8) -> [u8] {
  decreases max(column + 1, 0)

  if column < 0 { [] } else { letters(column / 26 - 1, first) + [first +% u8(column % 26)] }
}

pub fn column_name(column: Int) -> Text {
  claim result.bytes == letters(column, 'A')

  var name = ""
  add_column_name(column, edit name)
  name
}

fn add_column_name(column: Int, edit text: Text) {
  require column >= 0
  claim text.bytes == (old text).bytes + letters(column, 'A')

  if column >= 26 { add_column_name(column / 26 - 1, edit text) }
  text.push(u8(Int('A') + column % 26))
}

pub fn Cell.name(self) -> Text {
  var name = ""
  @add_name(edit name)
  name
}

pub fn Cell.add_name(self, edit text: Text) {
  add_column_name(@column, edit text)
  text.add_int(@row + 1)
}

// Reads a name such as B3 or b3.
pub fn Cell.from_name(name: Str) -> Cell? {
  letter_count = try name.bytes.find_where(byte => not byte.is_letter())
  var column_number = 0
  for letter in name.bytes[..letter_count] {
    shifted = try column_number.checked_mul(26)
    column_number = try shifted.checked_add(Int(letter.lower_ascii() - 'a') + 1)
  }

  row_number = try name.bytes[letter_count..].parse_digits(10)
  if column_number == 0 or row_number == 0 { return none }
  Cell { row: row_number - 1, column: column_number - 1 }
}
