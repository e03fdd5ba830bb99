// Sweeps a basin down its rows and across its columns. One way is often a hundred times quicker
// than the other, and it's hard to tell which, so unless the likelier one is done at once, they
// take turns.
import ./basin { Basin, Spot }
import ./plans { fewest_seeds, is_solvable }
import ./route { Route }
import ./sweep { Sweep }

// This much of an outlook takes about as long as a unit of work does in Trials.
const breadth_per_work = 256

// These were chosen by timing.
const solo_work = 25_000
const shortest_turn = 1000

pub type Sweeps {
  running: List<Sweep>,
  second_route: Route?,
  // About the most bytes that the sweeps will hold.
  pub readonly room: Int,
  setup_work: Int,
  work_done: Int = 0,
}

pub spec fn Sweeps.are_sound(self, basin: Basin) -> Bool {
  is_solvable(basin) and every sweep in @running { sweep.is_sound(basin) }
}

// Returns none if the basin is too wide, or if a sweep would take more than this work or room to
// set up.
pub fn Sweeps.new(basin: Basin, work: Int, room: Int) -> Sweeps? {
  claim if is_solvable(basin) and result is some(sweeps) { sweeps.are_sound(basin) }

  if work < basin.size() { return none }
  var routes = route.best_first(basin), room_taken = 0
  routes.retain(route => {
    fits = route.breadth / breadth_per_work <= work and room_taken + sweep.room_for(route) <= room
    if fits { room_taken += sweep.room_for(route) }
    fits
  })

  setup_work = routes.sum(route => route.breadth / breadth_per_work)
  second_route = if routes.size == 2 { routes.pop() } else { none }
  Sweeps {
    running: [Sweep.new(basin, try routes.pop())],
    second_route,
    room: room_taken,
    setup_work,
  }
}

pub fn Sweeps.work(self) -> Int { @setup_work + @work_done }

// No solution has fewer seeds than this.
pub fn Sweeps.floor(self) -> Int {
  claim every basin: Basin {
    if @are_sound(basin) { result <= fewest_seeds(basin) }
  }

  max(@running[0].floor(), @running[@running.size - 1].floor())
}

// Returns a solution with just that many, once one has been found.
pub fn Sweeps.solution(self) -> [Spot]? {
  for sweep in @running {
    if sweep.solution is some(solution) { return solution }
  }

  none
}

// Searches until each sweep has done this much more work, or one has found a solution or raised the
// floor to `goal`.
pub fn Sweeps.advance(edit self, basin: Basin, goal: Int, work: Int) {
  proved require @are_sound(basin)
  claim @are_sound(basin)

  work_limit = @work_done + work
  while @solution() is none and @floor() < goal and @work_done < work_limit {
    invariant @are_sound(basin)

    if @work_done >= solo_work and @second_route.take() is some(route) {
      @running.push(Sweep.new(basin, route))
    }

    (floor, turn) = (@floor(), min(max(shortest_turn, @work_done / 8), work_limit - @work_done))
    @running.parallel_each((_, edit sweep) => {
      prove sweep.is_sound(basin)
      sweep.raise_floor(floor)
      sweep.advance(basin, goal, turn)
    })

    @work_done += turn
  }
}
