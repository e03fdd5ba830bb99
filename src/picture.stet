// Draws a pond as a grid, with letters over its columns and numbers beside its rows.
import ./pond { Cell, Pond, column_name, symbol_of }

// Returns the grid with `label`'s text in each cell, or the cell's own symbol where that's none.
pub fn draw(pond: Pond, label: fn(Cell) -> Text?) -> Text {
  column_count = pond.rows.map(row => row.size).max() else 0
  names = List.filled_by(column_count, column => column_name(column))
  var width = names.last()?.size else 0
  for cell in pond.water() {
    if label(cell) is some(text) { width = max(width, text.size) }
  }

  margin = "{pond.rows.size}".size + 2
  var out = " ".repeat(margin)
  for name in names { out.add(" {name.pad_start(width)}") }
  for row, thresholds in pond.rows {
    out.add("\n{"{row + 1}".pad_start(margin)}")
    for column, threshold in thresholds {
      cell = Cell { row, column }
      text = if pond.is_water(cell) { label(cell) } else { none }
      out.add(" {(text else symbol_of(threshold)).pad_start(width)}")
    }
  }

  out + "\n"
}

test "a pond is drawn with its symbols" {
  expect draw(Pond.parse(" .3\n14"), _ => none) == "    A B C\n  1 # . ~\n  2 1 4\n"
}

test "every column is as wide as the widest label" {
  picture = draw(Pond.parse("#.~"), cell => if cell.column < 2 { "10" } else { none })
  expect picture == "     A  B  C\n  1  # 10  ~\n"
}
