// The outlook's easier game, stated plainly. Nothing here runs.
part proofs/counts

import ./route { Stop, is_chained }

// Returns the fewest seeds that the stops from this one on can take. `queue` has a bit for each
// promise in the queue, and `side` says whether the side link has one.
pub spec fn count(stops: [Stop], at: Int, queue: Int, side: Bool) -> Int {
  opaque

  claim result >= 0

  decreases max(stops.size - at, 0)

  if not (0 <= at < stops.size) { return 0 }
  stop = stops[at]
  passing = passing_of(stop, queue)
  cheapest(
    stop,
    help_of(stop, queue, side),
    count(stops, at + 1, passing, false),
    count(stops, at + 1, queue_after(stop, passing, true), false),
    count(stops, at + 1, passing, stop.has_right),
    count(stops, at + 1, queue_after(stop, passing, true), stop.has_right),
  )
}

pub spec fn passing_of(stop: Stop, queue: Int) -> Int {
  if stop.has_up { queue / 2 } else { queue }
}

// A link behind the front helps a spot unless it holds a promise.
pub spec fn help_of(stop: Stop, queue: Int, side: Bool) -> Int {
  Int(stop.has_up and queue % 2 == 0) + Int(stop.has_left and not side)
}

pub spec fn queue_after(stop: Stop, passing: Int, down: Bool) -> Int {
  if down and stop.has_down { passing + (1 << stop.passing) } else { passing }
}

// Returns the least count that a seed or enough promises lead to, given the count after each move.
pub spec fn cheapest(stop: Stop, help: Int, wait: Int, down: Int, right: Int, both: Int) -> Int {
  short = stop.need - help
  seed = wait + 1
  by_one = min(
    if stop.has_down and short <= 1 { down } else { seed },
    if stop.has_right and short <= 1 { right } else { seed },
  )
  by_both = if stop.has_down and stop.has_right and short <= 2 { both } else { seed }
  min(min(if short <= 0 { wait } else { seed }, seed), min(by_one, by_both))
}

// Returns the count for the stops after this one, once it has made these promises.
pub spec fn count_after(stops: [Stop], at: Int, passing: Int, down: Bool, right: Bool) -> Int {
  stop = stops.get(at) else return 0
  count(stops, at + 1, queue_after(stop, passing, down), right and stop.has_right)
}

pub spec fn are_close(wait: Int, down: Int, right: Int, both: Int) -> Bool {
  wait <= down <= wait + 1 and wait <= right <= wait + 1 and max(down, right) <= both <= wait + 2
}

// A promise never saves a seed, and adds at most one.
pub proof fn a_promise_adds_little(stops: [Stop], at: Int, passing: Int) {
  require is_chained(stops), 0 <= at < stops.size, 0 <= passing < 1 << stops[at].passing
  claim are_close(
    count_after(stops, at, passing, false, false),
    count_after(stops, at, passing, true, false),
    count_after(stops, at, passing, false, true),
    count_after(stops, at, passing, true, true),
  )

  // Each pair of moves differs only by its own promises.
  none_are_extra(passing, stops[at].passing)
  compare_moves(stops, at, passing, passing, false, false, true, false)
  compare_moves(stops, at, passing, passing, true, false, false, false)
  compare_moves(stops, at, passing, passing, false, false, false, true)
  compare_moves(stops, at, passing, passing, false, true, false, false)
  compare_moves(stops, at, passing, passing, true, true, true, false)
  compare_moves(stops, at, passing, passing, true, true, false, true)
  compare_moves(stops, at, passing, passing, false, false, true, true)
}
