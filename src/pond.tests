test "each symbol has its threshold" {
  expect Pond.parse(".~# 1234\n").rows == [[2, 3, 0, 0, 1, 2, 3, 4]]
}

test "reeds have thresholds too" {
  pond = Pond.parse(".!,\n=$1")
  expect pond.rows == [[2, 1, 2], [3, 4, 1]]
  expect pond.reeds.map(cell => cell.name()) == ["B1", "C1", "A2", "B2"]
  expect pond.plain_water().map(cell => cell.name()) == ["A1", "C2"]
}

test "whatever isn't drawn is land" {
  pond = Pond.parse("\u{feff}..\r\n\r\n ~\r\n\r\n")
  expect pond.rows == [[2, 2], [], [0, 3]]
  expect pond.water().map(cell => cell.name()) == ["A1", "B1", "B3"]
  for (row, column) in [(-1, 0), (0, -1), (0, 2), (1, 0), (3, 1)] {
    expect pond.threshold(row, column) == land
  }
}

test "a bad drawing is refused" {
  expect Pond.parse("..\n.5") fails :unknown_symbol(Cell { row: 1, column: 1 })
  expect Pond.parse("\t.") fails :unknown_symbol(Cell { row: 0, column: 0 })
  expect Pond.parse(each("", "\n", "## #")) fails :no_water
}

test "a printed threshold reads back" (threshold: Threshold, is_reed: Bool) {
  pond = Pond.parse(".{Char(symbol_of(threshold, is_reed))}")
  expect pond.rows == [[2, threshold]] and pond.reeds.size == Int(is_reed and threshold != land)
}

test "a pond's drawing keeps each cell where it was" {
  pond = Pond.parse("\u{feff}\r\n 23 \r\n\r\n14!,=$\n#\n \n")
  expect pond.drawing() == "\n#.~#\n\n14!,=$\n#\n"
  expect Pond.parse(pond.drawing()) == pond
}

test "cells sort in reading order" {
  pond = Pond.parse("#..\n.\n..#.")
  var cells = pond.water().reversed()
  expect cells.sorted().map(cell => cell.name()) == ["B1", "C1", "A2", "A3", "B3", "D3"]
  pond.sort_cells(edit cells)
  expect cells == pond.water()
}

test "columns are named as in a spreadsheet" {
  expect [0, 25, 26, 51, 701, 702].map(column_name) == ["A", "Z", "AA", "AZ", "ZZ", "AAA"]
}

test "a cell's name reads back, in either case" (row: u32, column: u32) {
  cell = Cell { row, column }
  expect Cell.from_name(cell.name()) == cell
  expect Cell.from_name(cell.name().lower_ascii()) == cell
}

test "anything else isn't a cell's name" {
  huge = each("A99999999999999999999", "ZZZZZZZZZZZZZZZZZZZZ1")
  expect Cell.from_name(each("", "A", "7", "A0", "A-1", "A+1", "A1B", "É1", huge)) is none
}
