import ./basin
import ./helpers { first_basin, route_of, still }
import ./model { Mix, Side }
import ./pond { Pond }

test "a route crosses a basin the short way, unless that's too long" {
  expect best_first(still(40, 15)).map(route => route.stops[1].spot) == [1]
  expect best_first(still(15, 40)).map(route => route.stops[1].spot) == [40]
  expect best_first(still(5, 9)).map(route => route.stops[1].spot) == [9, 1]
  expect best_first(still(16, 16)).is_empty()
}

test "a route starts near the currents" {
  basin = first_basin(Pond.parse("....\n....\n....\n.~~."))
  expect best_first(basin)[0].stops[0].spot == 15
}

test "each link leaves the front from the slot that it joined in" (
  mix: Mix,
  height: Side,
  width: Side,
  seed: Int,
  heading: Heading,
) {
  for basin in basin.split(model.random_pond(mix, height, width, seed)).basins {
    route = route_of(basin, heading)
    expect route.stops.map(stop => stop.spot).sorted()
      == List.filled_by(basin.size(), at => Spot(at))
    var queue = List<(Slot, Spot)>(), beside: Spot? = none
    for stop in route.stops {
      expect beside == if stop.has_left { stop.spot } else { none }
      if stop.has_up { expect queue.remove(0) == (stop.up_slot, stop.spot) }
      expect queue.size == stop.passing
      around = basin.neighbors[stop.spot]
      if stop.has_down {
        expect stop.down_slot != side_slot and queue.all(link => link.0 != stop.down_slot)
        queue.push((stop.down_slot, around[heading.down]))
      }

      beside = if stop.has_right { around[heading.right] } else { none }
    }

    expect queue.is_empty() and beside is none
  }
}
