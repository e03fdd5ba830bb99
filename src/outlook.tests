import ./basin
import ./helpers { route_of, sample_basin }
import ./model { Mix, Side }
import ./route { Heading }

// Works out every count a front and a move at a time, and checks the tolls against them.
fn expect_plain_counts(route: Route) {
  outlook = Outlook.new(route)
  var later: List<Int> = [0]
  for at, stop in reverse route.stops {
    var sooner = List<Int>()
    for left in 0..=Int(stop.has_left) {
      for passing in 0..1 << stop.passing {
        for up in 0..=Int(stop.has_up) {
          help = Int(stop.has_left) - left + Int(stop.has_up) - up
          var least = later[passing] + 1
          for move in [Move.wait, :down, :right, :both] {
            (down, right) = (Int(move.promises_down), Int(move.promises_right))
            if down > Int(stop.has_down) or right > Int(stop.has_right) { continue }
            count = later[passing + ((down + (right << Int(stop.has_down))) << stop.passing)]
            expect move.toll(outlook.tolls(outlook.shelf(at), u16(passing)))
              == count - later[passing]
            if help + down + right >= stop.need { least = min(least, count) }
          }

          sooner.push(least)
        }
      }
    }

    later = sooner
  }

  expect later == [outlook.floor]
}

test "the tolls and the floor are those of the plain count" (
  mix: Mix,
  height: Side,
  width: Side,
  seed: Int,
  heading: Heading,
) {
  for basin in basin.split(model.random_pond(mix, height, width, seed)).basins {
    expect_plain_counts(route_of(basin, heading))
  }
}

test "a count may pass 256" {
  basin = sample_basin(:currents, 300, 3)
  route = route_of(basin, :south)
  expect Outlook.new(route).floor > 256
  expect_plain_counts(route)
}

test "no solution beats the floor" (mix: Mix, seed: Int, heading: Heading) {
  pond = model.random_pond(mix, 3, 3, seed)
  parts = basin.split(pond)
  floor = parts.basins.sum(basin => Outlook.new(route_of(basin, heading)).floor)

  expect parts.forced_seeds.size + floor <= model.fewest_seeds(pond)
}
