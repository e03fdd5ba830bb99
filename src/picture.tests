import random
import ./model { Mix, Side }

test "a pond is drawn with its symbols" {
  expect draw(Pond.parse(" .3\n14"), _ => :own_symbol) == "    A B C\n  1 # . ~\n  2 1 4\n"
  expect draw(Pond.parse("!,=$"), _ => :own_symbol) == "    A B C D\n  1 ! , = $\n"
}

test "every column is as wide as the widest label" {
  picture = draw(Pond.parse("#.~"), cell => if cell.column < 2 { :number(10) } else { :own_symbol })
  expect picture == "     A  B  C\n  1  # 10  ~\n"
}

// The plain way to draw a pond, with a Text for each cell.
fn plain_draw(pond: Pond, label: fn(Cell) -> Text?) -> Text {
  column_count = pond.rows.map(row => row.size).max() else 0
  names = List.filled_by(column_count, column => column_name(column))
  var width = names.last()?.size else 0
  for cell in pond.water() {
    if label(cell) is some(text) { width = max(width, text.size) }
  }

  margin = "{pond.rows.size}".size + 2
  var out = " ".repeat(margin)
  for name in names { out.add(" {name.pad_start(width)}") }
  for row, thresholds in pond.rows {
    out.add("\n{"{row + 1}".pad_start(margin)}")
    for column, threshold in thresholds {
      cell = Cell { row, column }
      text = if pond.is_water(cell) { label(cell) } else { none }
      out.add(
        " {(text else "{Char(symbol_of(threshold, pond.reeds.has(cell)))}").pad_start(width)}"
      )
    }
  }

  out + "\n"
}

fn plain_text(label: Label) -> Text? {
  match label {
    :own_symbol => none
    :mark(character) => "{Char(character)}"
    :number(number) => "{number}"
    :letters(number) => column_name(number).lower_ascii()
  }
}

test "a ragged pond is drawn as it is the plain way" (
  mix: Mix,
  height: Side,
  width: Side,
  seed: Int,
) {
  var pond = model.random_pond(mix, 2 * height, 4 * width, seed), rng = random.new(seed)
  for edit row in pond.rows[1..] { row.truncate(rng.below(2 * row.size)) }
  limit = 1 << rng.below(12)
  labels = pond.rows.map(row => row.map(_ => {
    [Label.own_symbol, :mark('*'), :number(rng.below(limit)), :letters(rng.below(limit))][rng.below(
      4
    )]
  }))

  expect draw(pond, cell => labels[cell.row][cell.column])
    == plain_draw(pond, cell => plain_text(labels[cell.row][cell.column]))
}
