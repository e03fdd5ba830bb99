// Why counts that are kept modulo 256, in blocks, give the Tolls of the plain count.
part of outlook

spec fn byte_at(bytes: [u8], at: Int) -> u8 { bytes.get(at) else 0 }

// Returns the count in `later` that a move leads to.
spec fn byte_after(stop: Stop, later: [u8], passing: Int, down: Bool, right: Bool) -> u8 {
  breadth = 1 << stop.passing
  right_at = if not (right and stop.has_right) {
    0
  } else if stop.has_down {
    2 * breadth
  } else {
    breadth
  }

  byte_at(later, plain.queue_after(stop, passing, down) + right_at)
}

spec fn tolls_in(wait: u8, down: u8, right: u8, both: u8) -> Tolls {
  (if down == wait { down_is_free } else { 0 })
    + (if right == wait { right_is_free } else { 0 })
    + (if both == wait { both_are_free } else { 0 })
    + (if both == wait +% 2 { both_cost_two } else { 0 })
}

spec fn count_in(stop: Stop, help: Int, wait: u8, tolls: Tolls) -> u8 {
  short = stop.need - help
  is_free = short <= 0
    or (short == 1 and stop.has_down and tolls & down_is_free != 0)
    or (short == 1 and stop.has_right and tolls & right_is_free != 0)
    or (short == 2 and stop.has_down and stop.has_right and tolls & both_are_free != 0)
  if is_free { wait } else { wait +% 1 }
}

spec fn byte_tolls(stop: Stop, later: [u8], passing: Int) -> Tolls {
  opaque

  tolls_in(
    byte_at(later, passing),
    byte_after(stop, later, passing, true, false),
    byte_after(stop, later, passing, false, true),
    byte_after(stop, later, passing, true, true),
  )
}

spec fn byte_count(stop: Stop, later: [u8], passing: Int, help: Int) -> u8 {
  opaque

  count_in(stop, help, byte_at(later, passing), byte_tolls(stop, later, passing))
}

spec fn is_found(
  stop: Stop,
  later: [u8],
  first: Int,
  wait: [u8; block],
  found: [u8; block],
) -> Bool {
  every k in 0..block {
    wait[k] == byte_at(later, first + k)
      and found[k] == u8(17 * byte_tolls(stop, later, first + k)) | none_is_free
  }
}

proof fn ways_out_are_free(stop: Stop, help: Int, wait: u8, tolls: Tolls) {
  require -1 <= help <= 2
  claim count_in(stop, help, wait, tolls)
    == if (u8(17 * tolls) | none_is_free) & ways_out(stop, stop.need - help) == 0 {
      wait +% 1
    } else {
      wait
    }
}

proof fn block_is_counted(
  stop: Stop,
  later: [u8],
  first: Int,
  wait: [u8; block],
  found: [u8; block],
  help: Int,
  ways: u8,
  row: [u8; block],
) {
  require -1 <= help <= 2,
    ways == ways_out(stop, stop.need - help),
    is_found(stop, later, first, wait, found)
  require every k in 0..block {
    row[k] == if found[k] & ways == 0 { wait[k] +% 1 } else { wait[k] }
  }

  claim every k in 0..block { row[k] == byte_count(stop, later, first + k, help) } by {
    ways_out_are_free(stop, help, wait[k], byte_tolls(stop, later, first + k))
  }
}

proof fn low_bytes_are_enough(stop: Stop, help: Int, wait: Int, down: Int, right: Int, both: Int) {
  require wait >= 0, are_close(wait, down, right, both)

  spec tolls = tolls_between(wait, down, right, both)
  claim tolls_in(u8(wait % 256), u8(down % 256), u8(right % 256), u8(both % 256)) == tolls
  claim count_in(stop, help, u8(wait % 256), tolls)
    == cheapest(stop, help, wait, down, right, both) % 256
}

// Whether `sooner` has the counts of the fronts whose passing promises are below `done`.
spec fn has_stepped_counts(stop: Stop, later: [u8], sooner: [u8], done: Int) -> Bool {
  every passing in 0..done { has_stepped_count(stop, later, sooner, passing) }
}

spec fn has_stepped_count(stop: Stop, later: [u8], sooner: [u8], passing: Int) -> Bool {
  (breadth, left) = (1 << stop.passing, Int(stop.has_left))
  if stop.has_up {
    byte_at(sooner, 2 * passing) == byte_count(stop, later, passing, left + 1)
      and byte_at(sooner, 2 * passing + 1) == byte_count(stop, later, passing, left)
      and (left == 0
        or byte_at(sooner, 2 * breadth + 2 * passing) == byte_count(stop, later, passing, 1))
      and (left == 0
        or byte_at(sooner, 2 * breadth + 2 * passing + 1) == byte_count(stop, later, passing, 0))
  } else {
    byte_at(sooner, passing) == byte_count(stop, later, passing, left)
      and (left == 0 or byte_at(sooner, breadth + passing) == byte_count(stop, later, passing, 0))
  }
}

spec fn with_tolls(byte: u8, tolls: Tolls, is_odd: Bool) -> u8 {
  byte | (if is_odd { 16 * tolls } else { tolls })
}

spec fn has_stepped_tolls(
  stop: Stop,
  later: [u8],
  before: [u8],
  after: [u8],
  is_odd: Bool,
  done: Int,
) -> Bool {
  done <= after.size and after.size == before.size and every i in 0..after.size {
    after[i]
      == if i < done {
        with_tolls(before[i], byte_tolls(stop, later, i), is_odd)
      } else {
        before[i]
      }
  }
}

// Whether `bytes` has the count of each front that a stop can arrive at. After the last, all are 0.
spec fn has_counts_before(bytes: [u8], stops: [Stop], at: Int) -> Bool {
  stop = stops.get(at) else return every byte in bytes { byte == 0 }
  half = 1 << (stop.passing + Int(stop.has_up))
  every queue in 0..half {
    byte_at(bytes, queue) == count(stops, at, queue, false) % 256
      and (not stop.has_left or byte_at(bytes, half + queue) == count(stops, at, queue, true) % 256)
  }
}

spec fn is_laid_out(starts: [Size], stops: [Stop]) -> Bool {
  starts.size == (stops.size + 1) / 2 and every at in 0..stops.size {
    every later in at / 2 + 1..starts.size {
      starts[at / 2] + (1 << stops[at].passing) <= starts[later]
    }
  }
}

spec fn stored_tolls(tolls: [u8], starts: [Size], at: Int, passing: Int) -> Int {
  byte = byte_at(tolls, (starts.get(at / 2) else 0) + passing)
  if at % 2 == 1 { byte / 16 } else { byte % 16 }
}

spec fn has_tolls_of(tolls: [u8], starts: [Size], stops: [Stop], at: Int) -> Bool {
  stop = stops.get(at) else return false
  every passing in 0..1 << stop.passing {
    stored_tolls(tolls, starts, at, passing) == plain_tolls(stops, at, passing)
  }
}

spec fn is_blank(tolls: [u8], starts: [Size], stops: [Stop], at: Int) -> Bool {
  stop = stops.get(at) else return false
  every passing in 0..1 << stop.passing { stored_tolls(tolls, starts, at, passing) == 0 }
}

// Whether the stops from this one on have their Tolls, and the others' room is still blank.
spec fn is_filled_from(tolls: [u8], starts: [Size], stops: [Stop], first: Int) -> Bool {
  every at in 0..stops.size {
    if at < first {
      is_blank(tolls, starts, stops, at)
    } else {
      has_tolls_of(tolls, starts, stops, at)
    }
  }
}

proof fn byte_after_is_count(
  stops: [Stop],
  at: Int,
  later: [u8],
  passing: Int,
  down: Bool,
  right: Bool,
) {
  require is_chained(stops), 0 <= at < stops.size, has_counts_before(later, stops, at + 1)
  require 0 <= passing < 1 << stops[at].passing
  claim byte_after(stops[at], later, passing, down, right)
    == count_after(stops, at, passing, down, right) % 256
}

proof fn bytes_are_enough(stops: [Stop], at: Int, later: [u8], passing: Int, help: Int) {
  require is_chained(stops), 0 <= at < stops.size, has_counts_before(later, stops, at + 1)
  require 0 <= passing < 1 << stops[at].passing

  spec wait = count_after(stops, at, passing, false, false)
  spec least = cheapest(
    stops[at],
    help,
    wait,
    count_after(stops, at, passing, true, false),
    count_after(stops, at, passing, false, true),
    count_after(stops, at, passing, true, true),
  )
  claim byte_tolls(stops[at], later, passing) == plain_tolls(stops, at, passing)
  claim byte_count(stops[at], later, passing, help) == least % 256
  claim wait <= least <= wait + 1 and byte_at(later, passing) == wait % 256

  plain.a_promise_adds_little(stops, at, passing)
  byte_after_is_count(stops, at, later, passing, false, false)
  low_bytes_are_enough(
    stops[at],
    help,
    wait,
    count_after(stops, at, passing, true, false),
    count_after(stops, at, passing, false, true),
    count_after(stops, at, passing, true, true),
  )
}

proof fn front_steps_back(
  stops: [Stop],
  at: Int,
  later: [u8],
  sooner: [u8],
  queue: Int,
  side: Bool,
) {
  require is_chained(stops), 0 <= at < stops.size, has_counts_before(later, stops, at + 1)

  spec stop = stops[at]
  spec half = 1 << (stop.passing + Int(stop.has_up))

  require has_stepped_counts(stop, later, sooner, 1 << stop.passing), 0 <= queue < half

  claim if stop.has_left or not side {
    byte_at(sooner, if side { half + queue } else { queue }) == count(stops, at, queue, side) % 256
  }

  bytes_are_enough(stops, at, later, passing_of(stop, queue), help_of(stop, queue, side))
}

proof fn counts_step_back(stops: [Stop], at: Int, later: [u8], sooner: [u8]) {
  require is_chained(stops), 0 <= at < stops.size, has_counts_before(later, stops, at + 1)

  spec stop = stops[at]

  require has_stepped_counts(stop, later, sooner, 1 << stop.passing)

  claim has_counts_before(sooner, stops, at)
  claim count(stops, at, 0, false)
    == count(stops, at + 1, 0, false) + Int(byte_at(sooner, 0) != byte_at(later, 0))

  half = 1 << (stop.passing + Int(stop.has_up))
  prove every queue in 0..half {
    byte_at(sooner, queue) == count(stops, at, queue, false) % 256
      and (not stop.has_left
        or byte_at(sooner, half + queue) == count(stops, at, queue, true) % 256)
  } by {
    front_steps_back(stops, at, later, sooner, queue, false)
    front_steps_back(stops, at, later, sooner, queue, true)
  }

  bytes_are_enough(stops, at, later, 0, help_of(stop, 0, false))
}

proof fn halves_are_apart(byte: u8, tolls: Tolls) {
  claim with_tolls(byte, tolls, true) % 16 == byte % 16
  claim with_tolls(byte, tolls, false) / 16 == byte / 16
  claim if byte / 16 == 0 { with_tolls(byte, tolls, true) / 16 == tolls }
  claim if byte % 16 == 0 { with_tolls(byte, tolls, false) % 16 == tolls }
}

proof fn one_toll_steps_back(
  stops: [Stop],
  at: Int,
  later: [u8],
  starts: [Size],
  before: [u8],
  after: [u8],
  other: Int,
  passing: Int,
) {
  require 0 <= at < stops.size, 0 <= other < stops.size, 0 <= passing < 1 << stops[other].passing
  require is_laid_out(starts, stops),
    is_written(stops[at], later, before, after, starts[at / 2], at % 2 == 1)
  claim if other != at {
    stored_tolls(after, starts, other, passing) == stored_tolls(before, starts, other, passing)
  }

  claim if other == at and stored_tolls(before, starts, at, passing) == 0 {
    stored_tolls(after, starts, at, passing) == byte_tolls(stops[at], later, passing)
  }

  i = starts[other / 2] + passing
  if other / 2 == at / 2 {
    halves_are_apart(byte_at(before, i), byte_tolls(stops[at], later, passing))
  } else if other < at {}
}

spec fn is_written(
  stop: Stop,
  later: [u8],
  before: [u8],
  after: [u8],
  start: Size,
  is_odd: Bool,
) -> Bool {
  start <= before.size
    and after.size == before.size
    and after[..start] == before[..start]
    and has_stepped_tolls(stop, later, before[start..], after[start..], is_odd, 1 << stop.passing)
}

proof fn tolls_step_back(
  stops: [Stop],
  at: Int,
  later: [u8],
  starts: [Size],
  before: [u8],
  after: [u8],
) {
  require is_chained(stops), 0 <= at < stops.size, has_counts_before(later, stops, at + 1)
  require is_laid_out(starts, stops), is_filled_from(before, starts, stops, at + 1)
  require is_written(stops[at], later, before, after, starts[at / 2], at % 2 == 1)
  claim is_filled_from(after, starts, stops, at)

  prove every other in 0..stops.size {
    every passing in 0..1 << stops[other].passing {
      stored_tolls(after, starts, other, passing)
        == if other < at { 0 } else { plain_tolls(stops, other, passing) }
    }
  } by {
    one_toll_steps_back(stops, at, later, starts, before, after, other, passing)
    if other == at { bytes_are_enough(stops, at, later, passing, 0) }
  }
}
