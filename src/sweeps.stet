// Sweeps a basin down its rows and across its columns. One way is often a hundred times quicker
// than the other, and it's hard to tell which, so unless the likelier one is done at once, they
// take turns.
import ./basin { Basin, Spot }
import ./plans { fewest_seeds, is_solvable }
import ./route { Route }
import ./sweep { Sweep }

// This much of an outlook takes about as long as a unit of work does in Trials.
const breadth_per_work = 256

// These were chosen by timing.
const solo_work = 25_000
const shortest_turn = 1000

pub type Sweeps {
  // The likelier one is first.
  routes: List<Route>,
  // There are none until the sweeps have been set up, or after they've been put away.
  running: List<Sweep> = [],
  // About the most bytes that the sweeps will hold while they run.
  pub readonly room: Int,
  setup_work: Int,
  work_saved: Int = 0,
  work_done: Int = 0,
  // What the sweeps had shown when they were last put away.
  kept_floor: Int = 0,
  kept_solution: List<Spot>? = none,
}

pub spec fn Sweeps.are_sound(self, basin: Basin) -> Bool {
  is_solvable(basin)
    and @kept_floor <= fewest_seeds(basin)
    and every sweep in @running { sweep.is_sound(basin) }
}

// Returns none if the basin is too wide, or if a sweep would take more than this work or room to
// set up.
pub fn Sweeps.new(basin: Basin, work: Int, room: Int) -> Sweeps? {
  claim if is_solvable(basin) and result is some(sweeps) { sweeps.are_sound(basin) }

  if work < basin.size() { return none }
  var routes = route.best_first(basin), room_taken = 0
  routes.retain(route => {
    fits = route.breadth / breadth_per_work <= work and room_taken + sweep.room_for(route) <= room
    if fits { room_taken += sweep.room_for(route) }
    fits
  })

  if routes.is_empty() { return none }
  setup_work = routes.sum(route => route.breadth / breadth_per_work)
  Sweeps { routes, room: room_taken, setup_work }
}

// Saves this work toward setting the sweeps up, and does that once there's enough. Returns the work
// that's left for them to search with.
pub fn Sweeps.set_up(edit self, basin: Basin, work: Int) -> Int {
  proved require @are_sound(basin)
  claim @are_sound(basin)

  if not @running.is_empty() { return work }
  @work_saved += work
  if @work_saved <= @setup_work { return 0 }
  @running.push(Sweep.new(basin, @routes[0]))
  @work_saved - @setup_work
}

// Frees the sweeps' room. They keep their floor and any solution, but have to be set up again.
pub fn Sweeps.put_away(edit self) {
  claim every basin: Basin {
    if (old self).are_sound(basin) { @are_sound(basin) }
  }

  @kept_floor = @floor()
  @kept_solution = @solution().map(solution => copy solution)
  (@running, @work_saved, @work_done) = ([], 0, 0)
}

pub fn Sweeps.work(self) -> Int { @setup_work + @work_done }

// No solution has fewer seeds than this.
pub fn Sweeps.floor(self) -> Int {
  claim every basin: Basin {
    if @are_sound(basin) { result <= fewest_seeds(basin) }
  }

  var floor = @kept_floor
  for sweep in @running { floor = max(floor, sweep.floor()) }
  floor
}

// Returns a solution with just that many, once one has been found.
pub fn Sweeps.solution(self) -> [Spot]? {
  for sweep in @running {
    if sweep.solution is some(solution) { return solution }
  }

  try @kept_solution
}

// Searches until each sweep has done this much more work, or one has found a solution or raised the
// floor to `goal`.
pub fn Sweeps.advance(edit self, basin: Basin, goal: Int, work: Int) {
  proved require @are_sound(basin)
  claim @are_sound(basin)

  work_to_search = @set_up(basin, work)
  work_limit = @work_done + work_to_search
  while @solution() is none and @floor() < goal and @work_done < work_limit {
    invariant @are_sound(basin)

    if @work_done >= solo_work and @routes.get(@running.size) is some(route) {
      @running.push(Sweep.new(basin, route))
    }

    (floor, turn) = (@floor(), min(max(shortest_turn, @work_done / 8), work_limit - @work_done))
    @running.parallel_each((_, edit sweep) => {
      prove sweep.is_sound(basin)
      sweep.raise_floor(floor)
      sweep.advance(basin, goal, turn)
    })

    @work_done += turn
  }
}
