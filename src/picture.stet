// Draws a pond as a grid, with letters over its columns and numbers beside its rows.
part proofs/picture

import ./pond { Cell, Pond, Threshold, column_name, land, letters, symbol_of }

// What's shown in a cell of water.
pub type Label =
  | own_symbol
  | mark(u8)  // An ASCII character.
  | number(Size)
  | letters(Size)  // A column's name, in lower case.

pub spec fn text_of(label: Label, threshold: Threshold, is_reed: Bool) -> [u8] {
  match if threshold == land { Label.own_symbol } else { label } {
    :own_symbol => [if is_reed { "#!,=$"[threshold] } else { "#1.~4"[threshold] }]
    :mark(character) => [character]
    :number(number) => signed_decimal(number)
    :letters(number) => letters(number, 'a')
  }
}

// Returns what's shown in each cell, laid out like the pond's rows.
pub spec fn texts_of(pond: Pond, label: fn(Cell) -> Label) -> [[[u8]]] {
  range_list(0, pond.rows.size).map(row => range_list(0, pond.rows[row].size).map(column => {
    cell = Cell { row, column }
    text_of(label(cell), pond.rows[row][column], pond.reeds.has(cell))
  }))
}

// Whether this is a grid of these texts, in columns that are wide enough to keep them apart.
pub spec fn is_grid(picture: [u8], column_count: Int, texts: [[[u8]]]) -> Bool {
  opaque

  any step: Int {
    picture == grid(column_count, texts, step, texts.size) + ['\n']
      and are_narrower(column_names(column_count), step)
      and every row in texts { are_narrower(row, step) }
  }
}

// The heading and the first rows of a grid. Everything is aligned to the right.
spec fn grid(column_count: Int, texts: [[[u8]]], step: Int, row_count: Int) -> [u8] {
  decreases max(row_count, 0)

  margin = signed_decimal(texts.size).size + 2
  if not (0 < row_count <= texts.size) {
    return padded([], margin) + fields(column_names(column_count), step)
  }

  grid(column_count, texts, step, row_count - 1)
    + ['\n']
    + padded(signed_decimal(row_count), margin)
    + fields(texts[row_count - 1], step)
}

spec fn column_names(count: Int) -> [[u8]] {
  range_list(0, count).map(column => letters(column, 'A'))
}

spec fn fields(texts: [[u8]], step: Int) -> [u8] { texts.flat_map(text => padded(text, step)) }

spec fn padded(text: [u8], width: Int) -> [u8] { repeated_byte(' ', width - text.size) + text }

spec fn are_narrower(texts: [[u8]], step: Int) -> Bool {
  every text in texts { text.size < step }
}

// Returns the grid with its label in each cell of water.
pub fn draw(pond: Pond, label: fn(Cell) -> Label) -> Text {
  claim is_grid(result.bytes, pond.width(), texts_of(pond, label))

  column_count = pond.width()
  width = widest(pond, label, column_count)
  (margin, step) = (digit_count(pond.rows.size) + 2, width + 1)

  // Everything is aligned to the right, so it's written backward over spaces.
  size = margin + 1 + step * column_count + pond.rows.sum(row => margin + 1 + step * row.size)
  var out = List.filled(size, u8(' ')), end: Size = margin
  spec names = column_names(column_count)
  for column in 0..column_count {
    invariant out.size == size and end == margin + step * column
    invariant is_written(out, end, padded([], margin) + fields(names[..column], step))

    spec before = out
    end += step
    write_letters(edit out, end, column, 'A')
    proof field_is_added(before, out, end, padded([], margin), names, column, step)
  }

  for row, thresholds in pond.rows {
    invariant out.size == size
      and is_written(out, end, grid(column_count, texts_of(pond, label), step, row))
    invariant end
      == margin + step * column_count + pond.rows[..row].sum(done => margin + 1 + step * done.size)

    spec (above, row_at) = (out, end)
    out[end] = '\n'
    spec unnumbered = out
    end += 1 + margin
    write_number(edit out, end, row + 1)
    proof row_is_started(
      above,
      unnumbered,
      out,
      end,
      column_count,
      texts_of(pond, label),
      step,
      row,
    )
    for column, threshold in thresholds {
      invariant out.size == size and end == row_at + 1 + margin + step * column
      invariant is_written(
        out,
        end,
        row_start(column_count, texts_of(pond, label), step, row)
          + fields(texts_of(pond, label)[row][..column], step),
      )

      spec before = out
      end += step
      shown = if threshold == land { Label.own_symbol } else { label(Cell { row, column }) }
      write_label(edit out, end, shown, threshold, pond.is_reed(Cell { row, column }))
      proof {
        texts = texts_of(pond, label)
        field_is_added(
          before,
          out,
          end,
          row_start(column_count, texts, step, row),
          texts[row],
          column,
          step,
        )
      }
    }
  }

  out[end] = '\n'
  proof grid_is_whole(out, column_count, texts_of(pond, label), step)
  out.into_text() else panic("a picture is ASCII")
}

// Returns the width of the widest label or column name.
fn widest(pond: Pond, label: fn(Cell) -> Label, column_count: Size) -> Size {
  claim are_narrower(column_names(column_count), result + 1)
  claim every row in texts_of(pond, label) { are_narrower(row, result + 1) }

  var most_number: Size = 0, most_letters: Size = max(column_count - 1, 0)
  for row, thresholds in pond.rows {
    invariant most_letters >= column_count - 1 and every r in 0..row {
      every c in 0..pond.rows[r].size {
        pond.rows[r][c] == land
          or is_at_most(label(Cell { row: r, column: c }), most_number, most_letters)
      }
    }

    for column, threshold in thresholds {
      if threshold == land { continue }
      match label(Cell { row, column }) {
        :own_symbol | :mark(_) => {}
        :number(number) => most_number = max(most_number, number)
        :letters(number) => most_letters = max(most_letters, number)
      }
    }
  }

  width = max(digit_count(most_number), column_name(most_letters).size)
  prove every column in 0..column_count { letters(column, 'A').size <= width } by {
    letters_grow(column, 'A', most_letters)
  }

  prove every row in 0..pond.rows.size {
    every column in 0..pond.rows[row].size {
      cell = Cell { row, column }
      text_of(label(cell), pond.rows[row][column], pond.reeds.has(cell)).size <= width
    }
  } by {
    label_fits(label(Cell { row, column }), pond.rows[row][column], most_number, most_letters)
  }

  width
}

fn digit_count(number: Size) -> Size { "{number}".size }

// Writes a label just before `end`.
inline fn write_label(
  edit out: [u8],
  end: Size,
  label: Label,
  threshold: Threshold,
  is_reed: Bool,
) {
  claim if threshold != land or label is :own_symbol {
    is_put(old out, out, end, text_of(label, threshold, is_reed))
  }

  match label {
    :own_symbol => out[end - 1] = symbol_of(threshold, is_reed)
    :mark(character) => out[end - 1] = character
    :number(number) => write_number(edit out, end, number)
    :letters(number) => write_letters(edit out, end, number, 'a')
  }
}

// Writes a number just before `end`.
inline fn write_number(edit out: [u8], end: Size, number: Size) {
  claim is_put(old out, out, end, signed_decimal(number))

  var at = end, rest = number
  loop {
    invariant (at == end or end <= out.size)
      and signed_decimal(number) == signed_decimal(rest) + tail_of(out, at, end)

    at -= 1
    out[at] = '0' + u8(rest % 10)
    rest /= 10
    if rest == 0 { return }
  }
}

// Writes a column's name just before `end`, in the alphabet that starts with `first`.
fn write_letters(edit out: [u8], end: Size, column: Size, first: u8) {
  claim is_put(old out, out, end, letters(column, first))

  var at = end, rest: Int = column
  while rest >= 0 {
    invariant ((at == end and rest == column) or end <= out.size)
      and letters(column, first) == letters(rest, first) + tail_of(out, at, end)

    at -= 1
    out[at] = first + u8(rest % 26)
    rest = rest / 26 - 1
  }
}
