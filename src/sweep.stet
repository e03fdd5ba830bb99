// Settles a narrow basin, by placing seeds along a route so that they touch every pocket.
//
// Each spot gets a seed, or else enough neighbors that freeze before it: some behind the front, and
// some that are promised. A whole placement is then run as a trial. If that leaves water, the water
// is shrunk to a pocket, which every later placement has to touch. When there's no placement with
// as few seeds as the floor, the floor goes up.
//
// Two tests reject most bad placements while they're half made, so few trials fail.
// - The outlook says how many more seeds the promises will take.
// - The ice is grown as the sweep goes, in 16 trials at once, each with one promise broken. A spot
//   that stays water in such a trial is waiting for the promised spot, and so can't help that one.
//
// Neither rejects a real solution. Put its spots in the order that they freeze, with the seeds
// first, and make a promise wherever the spot ahead comes sooner. steps.stet does that with the
// rival, which is a best solution, and the proofs show that it's never rejected.
part proofs/sweep

import ./basin { Basin, Spot }
import ./dead_ends { DeadEnds, PocketSet }
import ./frames { Frame, are_touched, keep_rival, lie_along }
import ./outlook { Outlook }
import ./plans { fewest_seeds, is_solvable }
import ./pockets
import ./route { Route }
import ./route_check
import ./steps { Step, is_path, time_of }
import ./trials { Trials }
import ./water { Water }

const most_pockets = 64

pub type Sweep {
  // A solution with as many seeds as the floor, once one has been found.
  pub readonly solution: List<Spot>? = none,
  route: Route,
  outlook: Outlook,
  // How far the floor is above the outlook's.
  spare: u16,
  // frames[i] is the position at stop i, as far as `depth`.
  frames: List<Frame>,
  depth: Size = 0,
  dead_ends: DeadEnds,
  pocket_count: Size = 0,
  // A sweep gives up if it has more pockets or spare seeds than it has bits for.
  has_given_up: Bool = false,
  // The rival's steps along the route, for the proof.
  path: ProofOnly<List<Step>>,
}

// Whether the floor is true, and the sweep is fit to go on.
pub spec fn Sweep.is_sound(self, basin: Basin) -> Bool {
  opaque

  @outlook.floor + @spare <= fewest_seeds(basin)
    and @follows_rival(basin)
    and (@has_given_up or @is_under_way())
}

pub fn Sweep.new(basin: Basin, take route: Route) -> Sweep {
  claim if is_solvable(basin) { result.is_sound(basin) }

  if not route_check.is_right(basin, route) { panic("a route doesn't fit its basin") }
  outlook = Outlook.new(route)
  var sweep = Sweep {
    spare: u16(outlook.floor == 0),
    frames: frames.along(route, outlook),
    dead_ends: DeadEnds.new(),
    path: proof_only(steps.path_along(basin, route)),
    route,
    outlook,
  }

  proof if is_solvable(basin) { new_sweep_follows_rival(sweep, basin) }
  sweep.start_over()
  sweep
}

// No solution has fewer seeds than this.
pub fn Sweep.floor(self) -> Int { @outlook.floor + @spare }

// Skips the sizes that another sweep has ruled out.
pub fn Sweep.raise_floor(edit self, floor: Int) {
  claim every basin: Basin {
    was_sound =
      (old self).is_sound(basin) or ((old self).follows_rival(basin) and (old self).floor() < floor)
    if was_sound and floor <= fewest_seeds(basin) { @is_sound(basin) }
  }

  if floor <= @floor() { return }
  @spare = u16.of(floor - @outlook.floor) else {
    @has_given_up = true
    return
  }

  @start_over()
}

// Returns about the most bytes that a sweep along this route will hold.
pub fn room_for(route: Route) -> Int {
  route.breadth / 2 + 136 * route.stops.size + dead_ends.most_bytes
}

// The dead ends still hold, so this soon gets back to where it was.
fn Sweep.start_over(edit self) {
  claim every basin: Basin {
    if (old self).follows_rival(basin) { @follows_rival(basin) and @is_under_way() }
  }

  @frames[0].begin(@spare)
  @depth = 0
}

// Searches until it has done this much more work, found a solution, or raised the floor to `goal`.
pub fn Sweep.advance(edit self, basin: Basin, goal: Int, work: Int) {
  proved require @is_sound(basin)
  claim @is_sound(basin)

  var work_left = work
  while @solution is none and @floor() < goal and not @has_given_up {
    invariant @is_sound(basin)

    match frames.place(
      edit @frames,
      edit @depth,
      @outlook,
      edit @dead_ends,
      edit work_left,
      @path,
    ) {
      :out_of_work => return
      :impossible => @raise_floor(@floor() + 1)
      :placed => work_left -= @try_placement(basin, work_left)
    }
  }
}

// Keeps the placement if it freezes the basin, and otherwise a pocket that it missed. Returns the
// work that this took.
fn Sweep.try_placement(edit self, basin: Basin, work_limit: Int) -> Int {
  proved require @is_sound(basin)
  claim @is_sound(basin)

  var trials = Trials.new(basin)
  seeds = @placement()
  if trials.run(basin, Water.new(basin), seeds, _ => 1) != 0 {
    @solution = seeds
  } else if @pocket_count == most_pockets {
    @has_given_up = true
  } else {
    water = Water.after(basin, seeds)
    @learn(basin, pockets.shrink(basin, water, basin.plain_spots(), edit trials, work_limit))
  }

  trials.work
}

fn Sweep.placement(self) -> List<Spot> {
  var seeds = List<Spot>()
  for at, stop in @route.stops {
    if @frames[at].move is :seed { seeds.push(stop.spot) }
  }

  seeds
}

fn Sweep.learn(edit self, basin: Basin, pocket: Water) {
  proved require @follows_rival(basin), pocket.is_fair(basin), pocket.size != 0
  claim @follows_rival(basin) and @is_under_way()

  spec before = self
  spec touched_at = first_touch(basin, @route, pocket)
  bit = PocketSet(1) << @pocket_count
  var last = 0
  for at, stop in @route.stops {
    invariant if touched_at < at {
      touched_at <= last and @frames[touched_at].pockets & bit == bit
    }

    if pocket.has(stop.spot) and not stop.is_reed {
      @frames[at].pockets |= bit
      last = at
    }
  }

  @frames[last].last_of |= bit
  @path = proof_only(touching(@path, touched_at, bit))
  proof pocket_is_touched(before, self, basin, bit, touched_at, last)
  @pocket_count += 1
  @start_over()
}
