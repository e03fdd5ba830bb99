// Draws a pond as a grid, with letters over its columns and numbers beside its rows.
import ./pond { Cell, Pond, column_name, land, symbol_of }

// What's shown in a cell of water.
pub type Label =
  | own_symbol
  | mark(u8)  // An ASCII character.
  | number(Size)
  | letters(Size)  // A column's name, in lower case.

// Returns the grid with its label in each cell of water.
pub fn draw(pond: Pond, label: fn(Cell) -> Label) -> Text {
  column_count = pond.width()
  width = widest(pond, label, column_count)
  (margin, step) = (digit_count(pond.rows.size) + 2, width + 1)

  // Everything is aligned to the right, so it's written backward over spaces.
  size = margin + 1 + step * column_count + pond.rows.sum(row => margin + 1 + step * row.size)
  var out = List.filled(size, u8(' ')), end: Size = margin
  for column in 0..column_count {
    end += step
    write_letters(edit out, end, column, 'A')
  }

  for row, thresholds in pond.rows {
    out[end] = '\n'
    end += 1 + margin
    write_number(edit out, end, row + 1)
    for column, threshold in thresholds {
      end += step
      match if threshold == land { Label.own_symbol } else { label(Cell { row, column }) } {
        :own_symbol => out[end - 1] = symbol_of(threshold)
        :mark(character) => out[end - 1] = character
        :number(number) => write_number(edit out, end, number)
        :letters(number) => write_letters(edit out, end, number, 'a')
      }
    }
  }

  out[end] = '\n'
  out.into_text() else panic("a picture is ASCII")
}

// Returns the width of the widest label or column name.
fn widest(pond: Pond, label: fn(Cell) -> Label, column_count: Size) -> Size {
  var most_number: Size = 0, most_letters: Size = max(column_count - 1, 0)
  for row, thresholds in pond.rows {
    for column, threshold in thresholds {
      if threshold == land { continue }
      match label(Cell { row, column }) {
        :own_symbol | :mark(_) => {}
        :number(number) => most_number = max(most_number, number)
        :letters(number) => most_letters = max(most_letters, number)
      }
    }
  }

  max(digit_count(most_number), column_name(most_letters).size)
}

fn digit_count(number: Size) -> Size { "{number}".size }

// Writes a number just before `end`.
inline fn write_number(edit out: [u8], end: Size, number: Size) {
  var at = end, rest = number
  loop {
    at -= 1
    out[at] = '0' + u8(rest % 10)
    rest /= 10
    if rest == 0 { return }
  }
}

// Writes a column's name just before `end`, in the alphabet that starts with `first`.
fn write_letters(edit out: [u8], end: Size, column: Size, first: u8) {
  var at = end, rest: Int = column
  while rest >= 0 {
    at -= 1
    out[at] = first + u8(rest % 26)
    rest = rest / 26 - 1
  }
}
