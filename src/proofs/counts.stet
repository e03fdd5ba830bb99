// Why a front takes at most one more seed than another for each promise that the other lacks.
part of counts

// Returns how many of the low `size` bits are in b and not in a.
spec fn extra(a: Int, b: Int, size: Int) -> Int {
  claim result >= 0
  decreases max(size, 0)

  if size <= 0 { 0 } else { Int(b % 2 > a % 2) + extra(a / 2, b / 2, size - 1) }
}

proof fn none_are_extra(a: Int, size: Int) {
  claim extra(a, a, size) == 0
  decreases max(size, 0)

  if size > 0 { none_are_extra(a / 2, size - 1) }
}

proof fn extra_on_top(a: Int, b: Int, size: Int, on_a: Bool, on_b: Bool) {
  require 0 <= size < 16, 0 <= a < 1 << size, 0 <= b < 1 << size
  claim extra(
    if on_a { a + (1 << size) } else { a },
    if on_b { b + (1 << size) } else { b },
    size + 1,
  ) == extra(a, b, size) + Int(on_b and not on_a)
  decreases size

  if size > 0 { extra_on_top(a / 2, b / 2, size - 1, on_a, on_b) }
}

proof fn compare_fronts(stops: [Stop], at: Int, a: Int, side_a: Bool, b: Int, side_b: Bool) {
  require is_chained(stops), 0 <= at < stops.size

  spec size = Int(stops[at].passing) + Int(stops[at].has_up)

  require 0 <= a < 1 << size, 0 <= b < 1 << size

  claim count(stops, at, b, side_b)
    <= count(stops, at, a, side_a) + extra(a, b, size) + Int(side_b and not side_a)

  decreases (stops.size - at, 1)

  (from_a, from_b) = (passing_of(stops[at], a), passing_of(stops[at], b))
  unfold count(stops, at, a, side_a)

  // With as much help, b can make the move that a does. With less, it can take a seed.
  prove every down in 0..2 {
    every right in 0..2 {
      after_a = count_after(stops, at, from_a, down == 1, right == 1)
        + extra(from_a, from_b, stops[at].passing)
      count_after(stops, at, from_b, down == 1, right == 1) <= after_a
        and count_after(stops, at, from_b, false, false) <= after_a
    }
  } by {
    compare_moves(stops, at, from_a, from_b, down == 1, right == 1, down == 1, right == 1)
    compare_moves(stops, at, from_a, from_b, down == 1, right == 1, false, false)
  }
}

proof fn compare_moves(
  stops: [Stop],
  at: Int,
  a: Int,
  b: Int,
  down_a: Bool,
  right_a: Bool,
  down_b: Bool,
  right_b: Bool,
) {
  require is_chained(stops), 0 <= at < stops.size

  spec stop = stops[at]

  require 0 <= a < 1 << stop.passing, 0 <= b < 1 << stop.passing

  claim count_after(stops, at, b, down_b, right_b)
    <= count_after(stops, at, a, down_a, right_a)
      + extra(a, b, stop.passing)
      + Int(down_b and not down_a)
      + Int(right_b and not right_a)

  decreases (stops.size - at, 0)

  (queue_a, queue_b) = (queue_after(stop, a, down_a), queue_after(stop, b, down_b))
  (side_a, side_b) = (right_a and stop.has_right, right_b and stop.has_right)
  if at + 1 < stops.size {
    extra_on_top(a, b, stop.passing, down_a, down_b)
    compare_fronts(stops, at + 1, queue_a, side_a, queue_b, side_b)
  }
}
