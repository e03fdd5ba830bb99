// Why writing each label backward over spaces gives the grid.
part of picture

// Whether the bytes are `text` as far as `end`, and spaces from there on.
spec fn is_written(out: [u8], end: Int, text: [u8]) -> Bool {
  text.size == end and every i in 0..out.size {
    out[i] == if i < end { text[i] } else { ' ' }
  }
}

spec fn is_kept(before: [u8], after: [u8], start: Int, end: Int) -> Bool {
  after.size == before.size
    and every i in 0..after.size { start <= i < end or after[i] == before[i] }
}

spec fn tail_of(out: [u8], start: Int, end: Int) -> [u8] {
  if 0 <= start <= end <= out.size { out[start..end] } else { [] }
}

// Whether `text` has been put just before `end`, and nothing else has changed.
spec fn is_put(before: [u8], after: [u8], end: Int, text: [u8]) -> Bool {
  text.size <= end <= after.size
    and is_kept(before, after, end - text.size, end)
    and after[end - text.size..end] == text
}

spec fn is_at_most(label: Label, most_number: Int, most_letters: Int) -> Bool {
  match label {
    :own_symbol | :mark(_) => true
    :number(number) => number <= most_number
    :letters(number) => number <= most_letters
  }
}

proof fn digits_grow(small: Int, large: Int) {
  require 0 <= small <= large
  claim 0 < signed_decimal(small).size <= signed_decimal(large).size
  decreases large

  if small >= 10 { digits_grow(small / 10, large / 10) }
}

proof fn letters_grow(small: Int, first: u8, large: Int) {
  require small <= large
  claim letters(small, first).size <= letters(large, 'A').size
  decreases max(large + 1, 0)

  if small >= 0 { letters_grow(small / 26 - 1, first, large / 26 - 1) }
}

proof fn label_fits(label: Label, threshold: Threshold, most_number: Size, most_letters: Size) {
  require threshold == land or is_at_most(label, most_number, most_letters)
  claim every is_reed: Bool {
    text_of(label, threshold, is_reed).size
      <= max(signed_decimal(most_number).size, letters(most_letters, 'A').size)
  }

  if threshold != land and label is :number(number) { digits_grow(number, most_number) }
}

proof fn field_is_added(
  before: [u8],
  after: [u8],
  end: Int,
  start: [u8],
  texts: [[u8]],
  at: Int,
  step: Int,
) {
  require 0 <= at < texts.size, are_narrower(texts, step)
  require is_written(before, end - step, start + fields(texts[..at], step)),
    is_put(before, after, end, texts[at])
  claim is_written(after, end, start + fields(texts[..at + 1], step))
}

proof fn grid_is_whole(out: [u8], column_count: Int, texts: [[[u8]]], step: Int) {
  require 0 <= step <= Int.max_value()
  require out == grid(column_count, texts, step, texts.size) + ['\n']
  require are_narrower(column_names(column_count), step),
    every row in texts { are_narrower(row, step) }
  claim is_grid(out, column_count, texts)
}

// The grid as far as the end of this row's number.
spec fn row_start(column_count: Int, texts: [[[u8]]], step: Int, row: Int) -> [u8] {
  grid(column_count, texts, step, row)
    + ['\n']
    + padded(signed_decimal(row + 1), signed_decimal(texts.size).size + 2)
}

proof fn row_is_started(
  above: [u8],
  before: [u8],
  after: [u8],
  end: Int,
  column_count: Int,
  texts: [[[u8]]],
  step: Int,
  row: Int,
) {
  spec margin = signed_decimal(texts.size).size + 2
  spec row_at = end - margin - 1

  require 0 <= row < texts.size, is_written(above, row_at, grid(column_count, texts, step, row))
  require row_at < above.size, before == above.with_item_at(row_at, '\n')
  require is_put(before, after, end, signed_decimal(row + 1))

  claim is_written(after, end, row_start(column_count, texts, step, row))

  digits_grow(row + 1, texts.size)
}
