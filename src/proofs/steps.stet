// Why the rival's steps along a route are legal, and lead to each other.
part of steps

// Returns when the spot beside this one freezes, if that's sooner.
spec fn promised_time(basin: Basin, spot: Int, side: Int) -> Int {
  other = beside(basin, spot, side)
  if is_earlier(rival(basin), other, spot) { time_of(basin, other) } else { end_of_time }
}

spec fn ahead_of(basin: Basin, heading: Heading, front: Front, slot: Int) -> Int {
  promised_time(
    basin,
    front.get(slot) else -1,
    if slot == side_slot { heading.right } else { heading.down },
  )
}

// Returns the promises in this many slots of the queue, as bits.
spec fn queue_in(basin: Basin, heading: Heading, front: Front, slot: Int, size: Int) -> Int {
  opaque

  decreases max(size, 0)

  if size <= 0 { return 0 }
  Int(ahead_of(basin, heading, front, slot) != end_of_time)
    + 2 * queue_in(basin, heading, front, (slot + 1) % side_slot, size - 1)
}

spec fn move_at(basin: Basin, heading: Heading, spot: Int) -> Move {
  if time_of(basin, spot) == 0 { return :seed }
  down = promised_time(basin, spot, heading.down) != end_of_time
  right = promised_time(basin, spot, heading.right) != end_of_time
  if down and right { :both } else if down { :down } else if right { :right } else { :wait }
}

spec fn seeds_from(basin: Basin, stops: [Stop], at: Int) -> Int {
  stops[at.clamp(0, stops.size)..].count(stop => time_of(basin, stop.spot) == 0)
}

spec fn plain_step(basin: Basin, route: Route, at: Int) -> Step {
  require 0 <= at < route.stops.size

  (stops, heading) = (route.stops, route.heading)
  (stop, front) = (stops[at], front_at(stops, at))
  queue = queue_in(basin, heading, front, stop.up_slot, stop.passing + Int(stop.has_up))
  side = ahead_of(basin, heading, front, side_slot) != end_of_time
  Step {
    stop,
    time: time_of(basin, stop.spot),
    queue,
    side,
    tolls: plain_tolls(stops, at, passing_of(stop, queue)),
    move: move_at(basin, heading, stop.spot),
    slack: seeds_from(basin, stops, at) - count(stops, at, queue, side),
    behind: range_list(0, slot_count).map(slot => time_of(basin, front[slot])),
    ahead: range_list(0, slot_count).map(slot => ahead_of(basin, heading, front, slot)),
    untouched: PocketSet.max_value(),
  }
}

spec fn step_at(basin: Basin, route: Route, at: Int) -> Step {
  opaque

  require 0 <= at < route.stops.size

  plain_step(basin, route, at)
}

proof fn queue_is_short(basin: Basin, heading: Heading, front: Front, slot: Int, size: Int) {
  require 0 <= size <= 16
  claim 0 <= queue_in(basin, heading, front, slot, size) < 1 << size
  decreases size

  if size > 0 {
    queue_is_short(basin, heading, front, (slot + 1) % side_slot, size - 1)
  }
}

// If two fronts agree on some slots, so do their queues, with or without one more slot on top.
proof fn queue_grows(
  basin: Basin,
  heading: Heading,
  front: Front,
  next: Front,
  slot: Int,
  size: Int,
) {
  require 0 <= slot < side_slot, 0 <= size <= side_slot
  require every each in 0..side_slot {
    if (each + side_slot - slot) % side_slot < size { next[each] == front[each] }
  }

  spec queue = queue_in(basin, heading, front, slot, size)
  spec is_promise = ahead_of(basin, heading, next, (slot + size) % side_slot) != end_of_time
  claim queue_in(basin, heading, next, slot, size) == queue
  claim queue_in(basin, heading, next, slot, size + 1)
    == if is_promise { queue + (1 << size) } else { queue }

  decreases size

  if size > 0 {
    queue_grows(basin, heading, front, next, (slot + 1) % side_slot, size - 1)
  }
}

proof fn sides_are_opposite(basin: Basin, heading: Heading, spot: Int) {
  require is_solvable(basin), 0 <= spot < basin.cells.size

  spec up = beside(basin, spot, heading.up)
  spec left = beside(basin, spot, heading.left)
  claim up == basin.cells.size
    or (0 <= up < basin.cells.size and beside(basin, up, heading.down) == spot)
  claim left == basin.cells.size
    or (0 <= left < basin.cells.size and beside(basin, left, heading.right) == spot)
  claim time_of(basin, spot) == 0
    or Int(is_earlier(rival(basin), up, spot))
        + Int(is_earlier(rival(basin), left, spot))
        + Int(is_earlier(rival(basin), beside(basin, spot, heading.right), spot))
        + Int(is_earlier(rival(basin), beside(basin, spot, heading.down), spot))
      >= basin.needs[spot]
}

// All that makes a step legal, but for its slack.
proof fn step_fits(basin: Basin, route: Route, at: Int) {
  require is_solvable(basin), is_route_of(basin, route), 0 <= at < route.stops.size

  spec step = plain_step(basin, route, at)
  spec stop = route.stops[at]
  claim 0 <= step.queue < 1 << side_slot and 0 <= passing_of(stop, step.queue) < 1 << stop.passing
  claim step.is_enough(step.move)
  claim every slot in 0..slot_count { step.is_legal_in(slot) }

  (heading, front) = (route.heading, front_at(route.stops, at))
  size = stop.passing + Int(stop.has_up)
  prove route_check.fits(basin, heading, front, stop)
  sides_are_opposite(basin, heading, stop.spot)
  queue_is_short(basin, heading, front, stop.up_slot, size)
  prove if stop.has_up {
    (step.queue % 2 == 1) == (ahead_of(basin, heading, front, stop.up_slot) != end_of_time)
  }
}

proof fn promises_lead_on(basin: Basin, route: Route, at: Int) {
  require is_solvable(basin), is_route_of(basin, route), 0 <= at, at + 1 < route.stops.size

  spec step = plain_step(basin, route, at)
  spec next = plain_step(basin, route, at + 1)
  spec stop = route.stops[at]
  claim next.queue == queue_after(stop, passing_of(stop, step.queue), step.move.promises_down)
  claim next.side == step.move.promises_right
  claim every slot in 0..slot_count { step.leads_in(next, slot) }

  (heading, front, later) =
    (route.heading, front_at(route.stops, at), front_at(route.stops, at + 1))
  head = route_check.next_up_slot(stop)
  prove route_check.fits(basin, heading, front, stop) and route.stops[at + 1].up_slot == head
  queue_is_short(basin, heading, front, head, stop.passing)
  prove passing_of(stop, step.queue) == queue_in(basin, heading, front, head, stop.passing)
  prove stop.down_slot == (head + stop.passing) % side_slot
  queue_grows(basin, heading, front, later, head, stop.passing)
}

// A move's toll is all that it adds to the count.
proof fn tolls_are_exact(step: Step, wait: Int, down: Int, right: Int, both: Int) {
  require counts.are_close(wait, down, right, both),
    step.tolls == outlook.tolls_between(wait, down, right, both)
  claim counts.cheapest(step.stop, step.help(), wait, down, right, both) == wait + step.least_toll()
  claim wait + step.move.toll(step.tolls) == match step.move {
    :wait => wait
    :down => down
    :right => right
    :both => both
    :seed => wait + 1
  }

  claim if step.is_enough(step.move) { step.spent() >= 0 }
}

proof fn slack_is_spent(basin: Basin, route: Route, at: Int) {
  require is_solvable(basin), is_route_of(basin, route), 0 <= at < route.stops.size

  spec step = plain_step(basin, route, at)
  spec stops = route.stops
  claim step.spent() >= 0
  claim step.slack - step.spent()
    == if at + 1 < stops.size { plain_step(basin, route, at + 1).slack } else { 0 }

  passing = passing_of(step.stop, step.queue)
  step_fits(basin, route, at)
  counts.a_promise_adds_little(stops, at, passing)
  tolls_are_exact(
    step,
    count_after(stops, at, passing, false, false),
    count_after(stops, at, passing, true, false),
    count_after(stops, at, passing, false, true),
    count_after(stops, at, passing, true, true),
  )
  prove seeds_from(basin, stops, at) == Int(step.move is :seed) + seeds_from(basin, stops, at + 1)
  if at + 1 < stops.size { promises_lead_on(basin, route, at) }
}

proof fn slack_is_left(basin: Basin, route: Route, at: Int) {
  require is_solvable(basin), is_route_of(basin, route), 0 <= at < route.stops.size

  spec step = plain_step(basin, route, at)
  claim 0 <= step.spent() <= step.slack

  decreases route.stops.size - at

  slack_is_spent(basin, route, at)
  if at + 1 < route.stops.size { slack_is_left(basin, route, at + 1) }
}

proof fn step_is_legal(basin: Basin, route: Route, at: Int) {
  require is_solvable(basin), is_route_of(basin, route), 0 <= at < route.stops.size
  claim step_at(basin, route, at).is_legal() and step_at(basin, route, at).slack >= 0

  step_fits(basin, route, at)
  slack_is_left(basin, route, at)
}

proof fn step_leads_on(basin: Basin, route: Route, at: Int) {
  require is_solvable(basin), is_route_of(basin, route), 0 <= at, at + 1 < route.stops.size
  claim step_at(basin, route, at).leads_to(step_at(basin, route, at + 1))

  promises_lead_on(basin, route, at)
  slack_is_spent(basin, route, at)
}

proof fn route_has_no_more_seeds(basin: Basin, route: Route) {
  require is_solvable(basin), is_route_of(basin, route)

  spec first = plain_step(basin, route, 0)
  claim first.queue == 0 and not first.side
  claim seeds_from(basin, route.stops, 0) <= fewest_seeds(basin)

  stops_have_no_more_seeds(basin, route.stops)
}

proof fn stops_have_no_more_seeds(basin: Basin, stops: [Stop]) {
  require stops.all_distinct(stop => stop.spot),
    every stop in stops { stop.spot < basin.cells.size }
  claim stops.count(stop => time_of(basin, stop.spot) == 0) <= fewest_seeds(basin)

  seeds = range_list(0, basin.cells.size).filter(spot => rival(basin)[spot] == 0)
  seeded = stops.filter(stop => time_of(basin, stop.spot) == 0)
  prove seeded.all_distinct(stop => Int(stop.spot))
  prove every stop in seeded { seeds.has(Int(stop.spot)) } by {
    prove range_list(0, basin.cells.size)[stop.spot] == stop.spot
  }

  pigeonhole(seeded, stop => Int(stop.spot), seeds)
}
