// Settles a narrow basin, by placing seeds along a route so that they touch every pocket.
//
// Each spot gets a seed, or else enough neighbors that freeze before it: some behind the front, and
// some that are promised. A whole placement is then run as a trial. If that leaves water, the water
// is shrunk to a pocket, which every later placement has to touch. When there's no placement with
// as few seeds as the floor, the floor goes up.
//
// Two tests reject most bad placements while they're half made, so few trials fail.
// - The outlook says how many more seeds the promises will take.
// - The ice is grown as the sweep goes, in 16 trials at once, each with one promise broken. A spot
//   that stays water in such a trial is waiting for the promised spot, and so can't help that one.
//
// Neither rejects a real solution. Put its spots in the order that they freeze, with the seeds
// first, and make a promise wherever the spot ahead comes sooner.
import ./basin { Basin, Spot }
import ./dead_ends { DeadEnds, PocketSet }
import ./frames { Frame }
import ./outlook { Outlook }
import ./pockets
import ./route { Route }
import ./route_check
import ./trials { Trials }
import ./water { Water }

const most_pockets = 64

pub type Sweep {
  // A solution with as many seeds as the floor, once one has been found.
  pub readonly solution: List<Spot>? = none,
  route: Route,
  outlook: Outlook,
  // How far the floor is above the outlook's.
  spare: u16,
  // frames[i] is the position at stop i, as far as `depth`.
  frames: List<Frame>,
  depth: Size = 0,
  dead_ends: DeadEnds,
  pocket_count: Size = 0,
  // A sweep gives up if it has more pockets or spare seeds than it has bits for.
  has_given_up: Bool = false,
}

pub fn Sweep.new(basin: Basin, take route: Route) -> Sweep {
  if not route_check.is_right(basin, route) { panic("a route doesn't fit its basin") }
  outlook = Outlook.new(route)
  var sweep = Sweep {
    spare: u16(outlook.floor == 0),
    frames: frames.along(route, outlook),
    dead_ends: DeadEnds.new(),
    route,
    outlook,
  }

  sweep.start_over()
  sweep
}

// No solution has fewer seeds than this.
pub fn Sweep.floor(self) -> Int { @outlook.floor + @spare }

// Skips the sizes that another sweep has ruled out.
pub fn Sweep.raise_floor(edit self, floor: Int) {
  if floor <= @floor() { return }
  @spare = u16.of(floor - @outlook.floor) else {
    @has_given_up = true
    return
  }

  @start_over()
}

// Returns about the most bytes that a sweep along this route will hold.
pub fn room_for(route: Route) -> Int {
  route.breadth / 2 + 136 * route.stops.size + dead_ends.most_bytes
}

// The dead ends still hold, so this soon gets back to where it was.
fn Sweep.start_over(edit self) {
  @frames[0].begin(@spare)
  @depth = 0
}

// Searches until it has done this much more work, found a solution, or raised the floor to `goal`.
pub fn Sweep.advance(edit self, basin: Basin, goal: Int, work: Int) {
  var work_left = work
  while @solution is none and @floor() < goal and not @has_given_up {
    match frames.place(
      edit @frames,
      edit @depth,
      @outlook,
      edit @dead_ends,
      edit work_left,
      proof_only([]),
    ) {
      :out_of_work => return
      :impossible => @raise_floor(@floor() + 1)
      :placed => work_left -= @try_placement(basin, work_left)
    }
  }
}

// Keeps the placement if it freezes the basin, and otherwise a pocket that it missed. Returns the
// work that this took.
fn Sweep.try_placement(edit self, basin: Basin, work_limit: Int) -> Int {
  var trials = Trials.new(basin)
  seeds = @placement()
  if trials.run(basin, Water.new(basin), seeds, _ => 1) != 0 {
    @solution = seeds
  } else if @pocket_count == most_pockets {
    @has_given_up = true
  } else {
    water = Water.after(basin, seeds)
    @learn(pockets.shrink(basin, copy water, water.spots(), edit trials, work_limit))
  }

  trials.work
}

fn Sweep.placement(self) -> List<Spot> {
  var seeds = List<Spot>()
  for at, stop in @route.stops {
    if @frames[at].move is :seed { seeds.push(stop.spot) }
  }

  seeds
}

fn Sweep.learn(edit self, pocket: Water) {
  bit = PocketSet(1) << @pocket_count
  var last = 0
  for at, stop in @route.stops {
    if pocket.has(stop.spot) {
      @frames[at].pockets |= bit
      last = at
    }
  }

  @frames[last].last_of |= bit
  @pocket_count += 1
  @start_over()
}
