// Checks a route against its basin, by following the spot that's behind each slot of the front.
import ./basin { Basin, Spot }
import ./plans { beside }
import ./route { Heading, Route, Stop, is_chained, side_slot, slot_count }

// The spot behind each slot's link. A free slot has the outside.
pub type Front = [Spot; slot_count]

// Whether the route stops once at each spot, and finds its links in the slots that it names.
pub spec fn is_route_of(basin: Basin, route: Route) -> Bool {
  stops = route.stops
  0 < stops.size < 1 << 32
    and stops.size == basin.cells.size
    and stops.all_distinct(stop => stop.spot)
    and stops[0].passing == 0
    and is_chained(stops)
    and (every at in 1..stops.size { stops[at].up_slot == next_up_slot(stops[at - 1]) })
    and every at in 0..stops.size { fits(basin, route.heading, front_at(stops, at), stops[at]) }
}

pub spec fn next_up_slot(stop: Stop) -> Int { (stop.up_slot + Int(stop.has_up)) % side_slot }

// Returns the front on arrival at a stop.
pub spec fn front_at(stops: [Stop], at: Int) -> Front {
  decreases max(at, 0)

  outside = Spot(min(stops.size, Spot.max_value()))
  if not (0 < at <= stops.size) { return [outside; slot_count] }
  stop = stops[at - 1]
  var front = front_at(stops, at - 1)
  if stop.has_up { front[stop.up_slot] = outside }
  if stop.has_down { front[stop.down_slot] = stop.spot }
  front[side_slot] = if stop.has_right { stop.spot } else { outside }
  front
}

pub spec fn fits(basin: Basin, heading: Heading, front: Front, stop: Stop) -> Bool {
  (spot, outside) = (stop.spot, basin.cells.size)
  queued = stop.passing + Int(stop.has_up)
  spot < outside
    and basin.needs.get(spot) == stop.need
    and basin.is_reed.get(spot) == stop.is_reed
    and stop.has_up == (beside(basin, spot, heading.up) != outside)
    and stop.has_left == (beside(basin, spot, heading.left) != outside)
    and stop.has_right == (beside(basin, spot, heading.right) != outside)
    and stop.has_down == (beside(basin, spot, heading.down) != outside)
    and (not stop.has_up or front[stop.up_slot] == beside(basin, spot, heading.up))
    and front[side_slot] == beside(basin, spot, heading.left)
    and (not stop.has_down
      or front[stop.down_slot] == outside
      or (stop.has_up and stop.down_slot == stop.up_slot))
    and stop.up_slot < side_slot
    and stop.down_slot == (stop.up_slot + queued) % side_slot
    and stop.passing + Int(stop.has_up or stop.has_down) <= side_slot
}

pub fn is_right(basin: Basin, route: Route) -> Bool {
  claim if result { is_route_of(basin, route) }

  stops = route.stops
  if stops.size != basin.size() or stops.first()?.passing != 0 { return false }
  outside = Spot(stops.size)
  var front = [outside; slot_count], is_passed = List.filled(stops.size, false)
  for at, stop in stops {
    invariant front == front_at(stops, at) and is_chained(stops[..at])
    invariant stops[..at].all_distinct(done => done.spot)
    invariant every i in 0..at {
      fits(basin, route.heading, front_at(stops, i), stops[i])
        and is_passed[stops[i].spot]
        and (i == 0 or stops[i].up_slot == next_up_slot(stops[i - 1]))
    }

    if not check_stop(basin, route.heading, front, stop) or is_passed[stop.spot] { return false }
    if at > 0 and not comes_after(stops[at - 1], stop) { return false }
    is_passed[stop.spot] = true
    if stop.has_up { front[stop.up_slot] = outside }
    if stop.has_down { front[stop.down_slot] = stop.spot }
    front[side_slot] = if stop.has_right { stop.spot } else { outside }
  }

  true
}

inline fn check_stop(basin: Basin, heading: Heading, front: Front, stop: Stop) -> Bool {
  claim if result { fits(basin, heading, front, stop) }

  outside = basin.size()
  if stop.spot >= outside { return false }
  around = basin.neighbors[stop.spot]
  (up, left) = (around[heading.up], around[heading.left])
  is_down_slot_free =
    (front[stop.down_slot] == outside) | (stop.has_up & (stop.down_slot == stop.up_slot))
  (stop.need == basin.needs[stop.spot])
    & (stop.is_reed == basin.is_reed[stop.spot])
    & (stop.has_up == (up != outside))
    & (stop.has_left == (left != outside))
    & (stop.has_right == (around[heading.right] != outside))
    & (stop.has_down == (around[heading.down] != outside))
    & ((not stop.has_up) | (front[stop.up_slot] == up))
    & (front[side_slot] == left)
    & ((not stop.has_down) | is_down_slot_free)
    & (stop.up_slot < side_slot)
    & (stop.down_slot == (stop.up_slot + stop.passing + u8(stop.has_up)) % side_slot)
    & (stop.passing + u8(stop.has_up | stop.has_down) <= side_slot)
}

inline fn comes_after(before: Stop, stop: Stop) -> Bool {
  (stop.passing + u8(stop.has_up) == before.passing + u8(before.has_down))
    & (stop.has_left == before.has_right)
    & (stop.up_slot == (before.up_slot + u8(before.has_up)) % side_slot)
}
