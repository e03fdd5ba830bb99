// Why a sweep starts out on the rival's path, and why learning a pocket keeps it there.
part of sweep

spec fn Sweep.follows_rival(self, basin: Basin) -> Bool {
  is_solvable(basin)
    and route_check.is_route_of(basin, @route)
    and is_rivals_path(basin, @route, @path)
    and @outlook.floor + @path[0].slack <= fewest_seeds(basin)
    and lie_along(@frames, @outlook, @path)
    and are_touched(@frames, @path)
    and @dead_ends.are_off(@path)
}

spec fn is_rivals_path(basin: Basin, route: Route, path: [Step]) -> Bool {
  path.size == route.stops.size
    and path.size > 0
    and is_path(path)
    and path[0].promises() == 0
    and path[0].untouched == PocketSet.max_value()
    and every at, stop in route.stops {
      (path[at].move is :seed) == (time_of(basin, stop.spot) == 0)
    }
}

spec fn Sweep.is_under_way(self) -> Bool {
  keep_rival(@frames, @depth, @path) and @frames[0].is_first(@spare)
}

proof fn new_sweep_follows_rival(sweep: Sweep, basin: Basin) {
  spec stops = sweep.route.stops

  require is_solvable(basin),
    route_check.is_route_of(basin, sweep.route),
    sweep.outlook.is_for(stops)
  require sweep.path == steps.path_along(basin, sweep.route), sweep.dead_ends.are_off(sweep.path)
  require sweep.frames.size == stops.size + 1
  require every at, stop in stops { sweep.frames[at].is_new(sweep.outlook, stop, at) }

  claim sweep.follows_rival(basin)
  claim max(sweep.outlook.floor, 1) <= fewest_seeds(basin)

  steps.rival_has_a_path(basin, sweep.route)
  frames.new_frames_lie_along(sweep.frames, sweep.outlook, stops, sweep.path)
  water.every_basin_takes_a_seed(basin)
}

// Returns the first stop at which the rival puts a seed in a pocket.
spec fn first_touch(basin: Basin, route: Route, pocket: Water) -> Int {
  opaque

  claim result >= 0
  claim if route_check.is_route_of(basin, route) and pocket.is_fair(basin) and pocket.size != 0 {
    route.stops.get(result) is some(stop)
      and pocket.holds(stop.spot)
      and time_of(basin, stop.spot) == 0
  } by {
    route_meets_pocket(basin, route, pocket)
  }

  route.stops.find_where(stop => pocket.holds(stop.spot) and time_of(basin, stop.spot) == 0) else 0
}

proof fn route_meets_pocket(basin: Basin, route: Route, pocket: Water) {
  require route_check.is_route_of(basin, route), pocket.is_fair(basin), pocket.size != 0
  claim any stop in route.stops { pocket.holds(stop.spot) and time_of(basin, stop.spot) == 0 }

  pocket.takes_a_seed(basin)
  seed = pocket.rival_seeds(basin)[0]
  pigeonhole_in_range(route.stops, stop => Int(stop.spot), 0, basin.cells.size)
  prove any stop in route.stops { Int(stop.spot) == seed }
}

// Whether the frames have only gained a pocket, whose last spot is at `last`.
spec fn has_pocket(frames: [Frame], before: [Frame], bit: PocketSet, last: Int) -> Bool {
  frames.size == before.size and every at, frame in frames {
    frame.has_same_links(before[at])
      and (frame.pockets == before[at].pockets or frame.pockets == before[at].pockets | bit)
      and frame.last_of == if at == last { before[at].last_of | bit } else { before[at].last_of }
  }
}

// Returns the path with one more pocket touched, at this stop.
spec fn touching(path: [Step], touched_at: Int, bit: PocketSet) -> List<Step> {
  opaque

  claim result.size == path.size and every at, step in path {
    result[at] == Step {
      ..step,
      untouched: if at > touched_at { step.untouched & ~bit } else { step.untouched },
    }
  }

  range_list(0, path.size).map(at => Step {
    ..path[at],
    untouched: if at > touched_at { path[at].untouched & ~bit } else { path[at].untouched },
  })
}

proof fn pocket_is_touched(
  before: Sweep,
  after: Sweep,
  basin: Basin,
  bit: PocketSet,
  touched_at: Int,
  last: Int,
) {
  require before.follows_rival(basin), 0 <= touched_at <= last, touched_at < before.path.size
  require after.route == before.route,
    after.outlook == before.outlook,
    after.dead_ends == before.dead_ends
  require after.path == touching(before.path, touched_at, bit),
    before.path[touched_at].move is :seed
  require has_pocket(after.frames, before.frames, bit, last),
    after.frames[touched_at].pockets & bit == bit
  claim after.follows_rival(basin)

  (path, later) = (before.path, after.path)
  prove every at in 0..path.size { later[at].is_legal() } by {
    stays_legal(path[at], later[at].untouched)
  }

  prove every at in 1..path.size { later[at - 1].leads_to(later[at]) } by {
    still_leads(path[at - 1], later[at - 1].untouched, path[at], later[at].untouched)
  }

  touches_stay(before.frames, after.frames, path, bit, touched_at, last)
  prove every at in 0..path.size { later[at].has_touched_more_than(path[at]) }
  before.dead_ends.stay_off(path, later)
}

proof fn stays_legal(step: Step, untouched: PocketSet) {
  require step.is_legal()
  claim Step { ..step, untouched }.is_legal()
}

proof fn still_leads(step: Step, untouched: PocketSet, next: Step, next_untouched: PocketSet) {
  require step.leads_to(next)
  claim Step { ..step, untouched }.leads_to(Step { ..next, untouched: next_untouched })
}

proof fn touches_stay(
  before: [Frame],
  after: [Frame],
  path: [Step],
  bit: PocketSet,
  touched_at: Int,
  last: Int,
) {
  require are_touched(before, path), has_pocket(after, before, bit, last)
  require 0 <= touched_at <= last, touched_at < path.size, path[touched_at].move is :seed
  require after[touched_at].pockets & bit == bit

  spec later = touching(path, touched_at, bit)
  claim are_touched(after, later)

  prove every at in 0..path.size {
    later[at].move is :seed or later[at].untouched & after[at].last_of == 0
  } by {
    words_stay(path[at].untouched, 0, before[at].last_of, after[at].last_of, bit)
  }

  prove every at in 0..path.size - 1 {
    frames.left_untouched(later[at].untouched, after[at].pockets, later[at].move)
        & ~later[at + 1].untouched
      == 0
  } by {
    words_stay(
      path[at].untouched,
      path[at + 1].untouched,
      before[at].pockets,
      after[at].pockets,
      bit,
    )
  }
}

proof fn words_stay(
  here: PocketSet,
  next: PocketSet,
  known: PocketSet,
  more: PocketSet,
  bit: PocketSet,
) {
  claim if here & known == 0 {
    here & ~bit & known == 0 and here & ~bit & (known | bit) == 0
  }

  claim if here & ~next == 0 { here & ~bit & ~(next & ~bit) == 0 }
  claim if here & ~known & ~next == 0 and (more == known or more == known | bit) {
    here & ~more & ~next == 0
      and here & ~bit & ~more & ~(next & ~bit) == 0
      and (more & bit != bit or here & ~more & ~(next & ~bit) == 0)
  }
}
