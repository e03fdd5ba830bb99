// The order in which a sweep passes over a basin: a line at a time, starting from one of its four
// sides. Below, "up" and "left" are the ways back to where it started.
//
// The front is where the spots that have been passed touch the rest. At each such link, one spot
// freezes before the other. If it's the one ahead, the link holds a promise: the spot behind counts
// on ice that the sweep hasn't come to yet. The links between lines leave the front in the order
// that they joined it, so they form a queue. The one link within a line is kept apart.
import ./basin { Basin, Spot }
import ./pond { Threshold }

// Each link of the front has a slot, and there are as many as a vector has 16-bit words.
pub const slot_count = 16
pub const side_slot = slot_count - 1

pub type Slot = u8 where it < slot_count

pub data Stop {
  spot: Spot,
  need: Threshold,
  is_reed: Bool,
  has_up: Bool,
  has_left: Bool,
  has_right: Bool,
  has_down: Bool,
  // These only mean something if the link is there.
  up_slot: Slot,
  down_slot: Slot,
  // How many links of the queue don't touch this spot.
  passing: Slot,
}

pub data Route {
  heading: Heading,
  stops: List<Stop>,
  // The number of ways to put promises on the passing links, added up over the stops.
  breadth: Int,
}

// Whether each stop has as many links behind it as the one before has left.
pub spec fn is_chained(stops: [Stop]) -> Bool {
  every at in 1..stops.size {
    (before, stop) = (stops[at - 1], stops[at])
    stop.passing + Int(stop.has_up) == before.passing + Int(before.has_down)
      and stop.has_left == before.has_right
  }
}

// Each of these is a position in a spot's neighbors.
pub table Heading | up: Size | left: Size | right: Size | down: Size {
  south           | 0        | 1          | 2           | 3
  north           | 3        | 2          | 1           | 0
  east            | 1        | 0          | 3           | 2
  west            | 2        | 3          | 0           | 1
}

// Returns a route along the rows and one along the columns, apart from any whose front is too long.
// The one that should be quicker to search comes first.
//
// A search wastes most time when the cause of a dead end lies far ahead, and the usual causes are
// currents. So a route may be twice as broad if it meets them 2 lines sooner. That was chosen by
// timing.
pub fn best_first(basin: Basin) -> List<Route> {
  var routes = List<Route>(), least = F64.infinity()
  (south, east) = currents_offset(basin)
  for (heading, offset) in [
    if south <= 0.0 { (Heading.south, south) } else { (Heading.north, -south) },
    if east <= 0.0 { (Heading.east, east) } else { (Heading.west, -east) },
  ] {
    route = Route.new(basin, heading) else continue
    cost = F64(route.breadth).log2() + offset / 2.0
    routes.insert(if cost < least { 0 } else { routes.size }, route)
    least = min(least, cost)
  }

  routes
}

// Returns how far south and east of the basin's middle its currents are, on average.
fn currents_offset(basin: Basin) -> (F64, F64) {
  var rows = 0, columns = 0, current_rows = 0, current_columns = 0, current_count = 0
  for spot, cell in basin.cells {
    is_current = Int(basin.needs[spot] > 2)
    rows += cell.row
    columns += cell.column
    current_rows += is_current * cell.row
    current_columns += is_current * cell.column
    current_count += is_current
  }

  if current_count == 0 { return (0.0, 0.0) }
  (
    F64(current_rows) / F64(current_count) - F64(rows) / F64(basin.size()),
    F64(current_columns) / F64(current_count) - F64(columns) / F64(basin.size()),
  )
}

// Returns none if the front would have more links than there are slots.
pub fn Route.new(basin: Basin, heading: Heading) -> Route? {
  outside = Spot(basin.size())
  var stops = List<Stop>(), breadth = 0, queued = 0, up_slot: Slot = 0, down_slot: Slot = 0
  stops.reserve(basin.size())
  for spot in spots_in_order(basin, heading) {
    around = basin.neighbors[spot]
    (has_up, has_down) = (around[heading.up] != outside, around[heading.down] != outside)
    passing = queued - Int(has_up)
    queued = passing + Int(has_down)
    if queued > side_slot { return none }
    stops.push(Stop {
      spot,
      need: basin.needs[spot],
      is_reed: basin.is_reed[spot],
      has_up,
      has_left: around[heading.left] != outside,
      has_right: around[heading.right] != outside,
      has_down,
      up_slot,
      down_slot,
      passing: Slot(passing),
    })

    up_slot = (up_slot + u8(has_up)) % side_slot
    down_slot = (down_slot + u8(has_down)) % side_slot
    breadth += 1 << passing
  }

  Route { heading, stops, breadth }
}

fn spots_in_order(basin: Basin, heading: Heading) -> List<Spot> {
  var spots = List.filled_by(basin.size(), spot => Spot(spot))
  if heading is :east | :west { spots.sort_by_int(spot => basin.cells[spot].column) }
  if heading is :north | :west { spots.reverse() }
  spots
}
