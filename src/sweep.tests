import ./basin
import ./exhaustive { Search }
import ./helpers { first_basin, no_limit, route_of, still }
import ./model { Mix, Side, Tenths }
import ./pond { Pond }
import ./route { Heading }

fn sweep_of(basin: Basin, heading: Heading) -> Sweep { Sweep.new(basin, route_of(basin, heading)) }

// The work comes in pieces, so that the sweep is often stopped and started again.
fn seeds_by_sweeping(basin: Basin, heading: Heading, piece: Int = 50) -> Int {
  var sweep = sweep_of(basin, heading)
  while sweep.solution is none {
    expect not sweep.has_given_up
    sweep.advance(basin, no_limit, piece)
  }

  seeds = sweep.solution else []
  expect seeds.size == sweep.floor() and Water.after(basin, seeds).is_gone()
  expect seeds.all(spot => not basin.is_reed[spot])
  seeds.size
}

fn seeds_by_search(basin: Basin) -> Int {
  var search = Search.new(basin)
  search.advance(basin, no_limit, no_limit)
  search.floor
}

test "it needs as few seeds as trying every set does" (mix: Mix, seed: Int, heading: Heading) {
  pond = model.random_pond(mix, 3, 3, seed)
  parts = basin.split(pond)
  found = parts.basins.sum(basin => seeds_by_sweeping(basin, heading))
  expect parts.forced_seeds.size + found == model.fewest_seeds(pond)
}

test "it agrees with the search for wide basins" (
  mix: Mix,
  side: Side,
  tenths: Tenths,
  seed: Int,
  heading: Heading,
) {
  for pond in model.without_and_with_reeds(model.random_pond(mix, side, 4, seed), tenths, seed) {
    for basin in basin.split(pond).basins {
      expect seeds_by_sweeping(basin, heading) == seeds_by_search(basin)
    }
  }
}

test "its floor is true however soon the work runs out" (
  mix: Mix,
  side: Side,
  seed: Int,
  work: u8,
) {
  for basin in basin.split(model.random_pond(mix, side, 6, seed)).basins {
    var sweep = sweep_of(basin, :south)
    sweep.advance(basin, no_limit, work)
    expect sweep.floor() <= seeds_by_sweeping(basin, :east)
  }
}

test "a front may fill every slot" {
  basin = still(3, 15)
  expect seeds_by_sweeping(basin, each(Heading.all)) == 9
}

type Broad = Int where 13 <= it <= 15

// Going east, the front has only 3 or 4 links.
test "a broad front with currents and islands agrees with a narrow one" (
  width: Broad,
  is_deeper: Bool,
  seed: Int,
) {
  set_time_limit(120s)
  pond = model.random_pond(each(Mix.mixed, :islands), 3 + Int(is_deeper), width, seed)
  for basin in basin.split(pond).basins {
    expect seeds_by_sweeping(basin, :south) == seeds_by_sweeping(basin, :east)
  }
}

test "a placement that fails its trial leaves a pocket, which the next one touches" {
  pond = Pond.parse(".11\n...\n...\n111\n111")
  basin = first_basin(pond)
  var sweep = sweep_of(basin, :south)
  sweep.advance(basin, no_limit, no_limit)
  expect sweep.pocket_count == 1 and sweep.floor() == model.fewest_seeds(pond)
  expect Water.after(basin, sweep.solution else []).is_gone()

  var full = sweep_of(basin, :south)
  full.pocket_count = most_pockets
  full.advance(basin, no_limit, no_limit)
  expect full.has_given_up and full.solution is none and full.floor() <= sweep.floor()
}

// Returns a drawing's only basin, and a finished sweep down it.
fn swept(drawing: Str) -> (Basin, Sweep) {
  [basin] =
    basin.split(Pond.parse(drawing.replace("/", "\n"))).basins else panic("it has one basin")
  var sweep = sweep_of(basin, :south)
  sweep.advance(basin, no_limit, no_limit)
  (basin, sweep)
}

test "a sweep that learns many pockets still finds the fewest seeds" {
  (drawing, pocket_count) = each(
    ("11~~.~/1~1~.~/....../~11~.1/11~.1./1.~111/.~.~~~/1.1~~.", 4),
    (".11..1/....../..1.../111.../..1.1./1.1.../....11/......", 6),
    ("......./.1...../....1../11...../111..1./..1..../......1/1....../.......", 12),
    ("...../..1.1/.11../.11../.1.../1.11./...1./...../.1.../.11../...../.....", 26),
  )
  (basin, sweep) = swept(drawing)
  seeds = sweep.solution else []
  expect sweep.pocket_count == pocket_count and Water.after(basin, seeds).is_gone()
  expect seeds.size == sweep.floor() == seeds_by_search(basin)
}

test "a sweep that overfills its table of dead ends still finds the fewest seeds" {
  set_time_limit(120s)
  (basin, sweep) = swept("1.11.1./....1../.1....1/1.....1/......1/1....1./.1.1.../..1.1../.....11")
  seeds = sweep.solution else []
  expect sweep.dead_ends.added_count > 2 * 16_384 and Water.after(basin, seeds).is_gone()
  expect seeds.size == sweep.floor() == seeds_by_search(basin)
}
