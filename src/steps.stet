// The rival's way along a route, as a sweep would see it. Nothing here runs.
//
// It makes a promise wherever the spot ahead freezes sooner. So each of its spots has enough help,
// and a spot only ever waits for one that really does freeze before it.
part proofs/steps

import ./basin { Basin }
import ./counts { count, count_after, help_of, passing_of, queue_after }
import ./dead_ends { Burden, PocketSet }
import ./outlook { Move, Tolls, plain_tolls }
import ./plans { beside, end_of_time, fewest_seeds, is_earlier, is_solvable, rival }
import ./route { Heading, Route, Stop, side_slot, slot_count }
import ./route_check { Front, front_at, is_route_of }

// The rival's position on arrival at a stop, and its move there.
pub spec data Step {
  stop: Stop,
  time: Int,
  queue: Int,
  side: Bool,
  tolls: Tolls,
  move: Move,
  // How many more seeds it goes on to take than the outlook says.
  slack: Int,
  // When the spot behind each slot freezes, and the spot that it's promised. A free slot has -1
  // behind it, and one without a promise has the end of time ahead.
  behind: List<Int>,
  ahead: List<Int>,
  // The pockets that it hasn't touched yet.
  untouched: PocketSet,
}

pub spec fn Step.promises(self) -> Int {
  if @side { @queue + (1 << side_slot) } else { @queue }
}

pub spec fn Step.time_behind(self, slot: Int) -> Int { @behind.get(slot) else -1 }

pub spec fn Step.time_ahead(self, slot: Int) -> Int { @ahead.get(slot) else end_of_time }

// Whether the rival is in this position, with all of this burden and no more seeds to spare.
pub spec fn Step.is_like(self, promises: Int, spare: Int, burden: Burden) -> Bool {
  promises == @promises() and @slack <= spare and @bears(burden)
}

pub spec fn Step.bears(self, burden: Burden) -> Bool {
  burden.untouched & ~@untouched == 0 and every slot in 0..slot_count {
    every trial in 0..slot_count {
      if has_bit(burden.stuck[slot], trial) { @time_behind(slot) > @time_ahead(trial) }
    }
  }
}

pub spec fn Step.has_touched_more_than(self, other: Step) -> Bool {
  self == Step { ..other, untouched: @untouched } and @untouched & ~other.untouched == 0
}

pub spec fn Step.help(self) -> Int { help_of(@stop, @queue, @side) }

pub spec fn is_enough(stop: Stop, help: Int, move: Move) -> Bool {
  if move is :seed { return not stop.is_reed }
  (stop.has_down or not move.promises_down)
    and (stop.has_right or not move.promises_right)
    and help + Int(move.promises_down) + Int(move.promises_right) >= stop.need
}

pub spec fn Step.is_enough(self, move: Move) -> Bool { is_enough(@stop, @help(), move) }

pub spec fn Step.is_free(self, move: Move) -> Bool { @is_enough(move) and move.toll(@tolls) == 0 }

pub spec fn Step.least_toll(self) -> Int {
  Int(not (@is_free(:wait) or @is_free(:down) or @is_free(:right) or @is_free(:both)))
}

// The seeds that its move takes, beyond what the outlook has counted.
pub spec fn Step.spent(self) -> Int { @move.toll(@tolls) - @least_toll() }

pub spec fn Step.is_ending(self, slot: Int) -> Bool {
  (@stop.has_up and slot == @stop.up_slot) or (@stop.has_left and slot == side_slot)
}

pub spec fn Step.is_owed(self, slot: Int) -> Bool {
  @is_ending(slot) and if slot == side_slot { @side } else { @queue % 2 == 1 }
}

pub spec fn Step.is_starting(self, slot: Int) -> Bool {
  (@stop.has_down and slot == @stop.down_slot) or (@stop.has_right and slot == side_slot)
}

pub spec fn Step.is_promised(self, slot: Int) -> Bool {
  @is_starting(slot) and if slot == side_slot { @move.promises_right } else { @move.promises_down }
}

pub spec fn Step.is_legal(self) -> Bool {
  0 <= @queue < 1 << side_slot
    and passing_of(@stop, @queue) < 1 << @stop.passing
    and @stop.passing + Int(@stop.has_down) <= side_slot
    and @stop.up_slot < side_slot
    and @stop.down_slot < side_slot
    and @is_enough(@move)
    and @spent() <= @slack
    and every slot in 0..slot_count { @is_legal_in(slot) }
}

pub spec fn Step.is_legal_in(self, slot: Int) -> Bool {
  (behind, ahead) = (@time_behind(slot), @time_ahead(slot))
  behind < end_of_time
    and ahead >= 0
    and if @is_owed(slot) {
      ahead == @time
    } else if @is_ending(slot) {
      behind <= @time and ahead == end_of_time
    } else {
      not @is_starting(slot) or (behind == -1 and ahead == end_of_time)
    }
}

pub spec fn Step.leads_to(self, next: Step) -> Bool {
  next.queue == queue_after(@stop, passing_of(@stop, @queue), @move.promises_down)
    and next.side == @move.promises_right
    and next.slack == @slack - @spent()
    and every slot in 0..slot_count { @leads_in(next, slot) }
}

pub spec fn Step.leads_in(self, next: Step, slot: Int) -> Bool {
  if @is_starting(slot) {
    next.time_behind(slot) == @time and (next.time_ahead(slot) < @time or not @is_promised(slot))
  } else {
    @is_ending(slot)
      or (next.time_behind(slot) == @time_behind(slot)
        and next.time_ahead(slot) == @time_ahead(slot))
  }
}

pub spec fn is_path(path: [Step]) -> Bool {
  (every step in path { step.is_legal() })
    and every at in 1..path.size { path[at - 1].leads_to(path[at]) }
}

// Returns the rival's step at each stop, before any pocket is known.
pub spec fn path_along(basin: Basin, route: Route) -> List<Step> {
  range_list(0, route.stops.size).map(at => step_at(basin, route, at))
}

pub proof fn rival_has_a_path(basin: Basin, route: Route) {
  require is_solvable(basin), is_route_of(basin, route)

  spec path = path_along(basin, route)
  claim is_path(path) and path.size == route.stops.size
  claim path[0].promises() == 0 and path[0].slack >= 0
  claim count(route.stops, 0, 0, false) + path[0].slack <= fewest_seeds(basin)
  claim every at, step in path {
    step.stop == route.stops[at]
      and step.tolls == plain_tolls(route.stops, at, passing_of(step.stop, step.queue))
      and (step.move is :seed) == (time_of(basin, step.stop.spot) == 0)
      and step.untouched == PocketSet.max_value()
  }

  prove every at in 0..path.size { path[at].is_legal() and path[at].slack >= 0 } by {
    step_is_legal(basin, route, at)
  }

  prove every at in 1..path.size { path[at - 1].leads_to(path[at]) } by {
    step_leads_on(basin, route, at - 1)
  }

  prove every at in 0..path.size { path[at] == plain_step(basin, route, at) } by {
    unfold step_at(basin, route, at)
  }

  route_has_no_more_seeds(basin, route)
}

pub spec fn time_of(basin: Basin, spot: Int) -> Int { rival(basin).get(spot) else -1 }
