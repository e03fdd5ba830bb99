import random
import ./basin
import ./helpers { route_of, still }
import ./model { Mix, Side }

test "every route is right" (mix: Mix, height: Side, width: Side, seed: Int, heading: Heading) {
  for basin in basin.split(model.random_pond(mix, height + 6, width + 6, seed)).basins {
    expect is_right(basin, route_of(basin, heading))
  }
}

test "a route is refused if any part of a stop is wrong" (seed: Int, heading: Heading) {
  basin = still(4, 5)
  var route = route_of(basin, heading), rng = random.new(seed)
  edit stop = route.stops[rng.below(route.stops.size)]
  match each(0..10) {
    0 => stop.spot += 1
    1 => stop.need += 1
    2 => stop.has_up = not stop.has_up
    3 => stop.has_left = not stop.has_left
    4 => stop.has_right = not stop.has_right
    5 => stop.has_down = not stop.has_down
    6 => stop.up_slot += 1
    7 => stop.down_slot += 1
    8 => stop.is_reed = true
    else => stop.passing += 1
  }

  expect not is_right(basin, route)
}
