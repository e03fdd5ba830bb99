// Searches a whole pond: it splits it into basins, has each one searched, and adds up the answers.
import ./attempt { Attempt, fewest_in }
import ./basin { Basin, Parts, Spot }
import ./game { can_freeze, takes_at_least_with }
import ./growth
import ./plans { fewest_seeds, is_solvable }
import ./pond { Cell, Pond }
import ./schedule { Room, sweep_room }
import ./split_check
import ./sweeps { Sweeps }

// The sweeps work alone at first, which settles nearly every narrow lake. The other searches are
// quick when the par is small, so this is for each seed of the floor, squared.
const head_start = 200
const longest_head_start = 400_000

// Taking a pond apart and playing it out are about this much work for each cell of water.
const work_per_cell = 8

// The best seeds that a search found, in reading order, its floor and the work that it did.
pub data Bounds { seeds: List<Cell>, floor: Int, work: Int = 0 }

// Searches for the fewest seeds that freeze the pond and include the planted ones. If there's a
// `most`, it stops once it knows whether that many are enough. Returns none if the pond can't be
// frozen.
pub fn search(pond: Pond, planted: [Cell], most: Int?, work: Int) -> Bounds? {
  claim if result is some(bounds) {
    takes_at_least_with(pond, planted, bounds.floor)
  } else {
    not can_freeze(pond)
  }

  parts = try split_check.split(pond, planted)
  var bounds = Bounds { seeds: parts.forced_seeds, floor: parts.forced_seeds.size }
  var attempts = settle_easy_basins(parts, edit bounds, most, work)
  bounds.work += schedule.search_groups(
    parts.basins,
    edit attempts,
    work,
    most.map(count => count - bounds.floor),
  )
  bounds.add_attempts(parts.basins, attempts)
  pond.sort_cells(edit bounds.seeds)
  bounds
}

// Gives each basin's sweeps their head start, and adds the basins that this settles to the bounds.
// Returns an attempt at each of the others.
fn settle_easy_basins(parts: Parts, edit bounds: Bounds, most: Int?, work: Int) -> List<Attempt> {
  proved require every basin in parts.basins { is_solvable(basin) }
  claim every attempt in result { attempt.is_sound_in(parts.basins) }
  claim bounds.floor + fewest_in(parts.basins, result)
    <= (old bounds).floor + parts.basins.sum(basin => fewest_seeds(basin))

  var attempts = List<Attempt>(), room = Room {}
  for at, basin in parts.basins {
    invariant bounds.floor + fewest_in(parts.basins, attempts)
      <= (old bounds).floor + parts.basins[..at].sum(done => fewest_seeds(done))

    var sweeps = Sweeps.new(basin, work, sweep_room)
    goal = if most is some(count) { count + 1 - bounds.floor } else { Int.max_value() }
    if edit sweeps is some(started)
        and run_head_start(edit started, basin, goal, parts.share_of(work, basin)) {
      bounds.work += started.work()
      if started.solution() is some(solution) {
        bounds.add(basin, solution, started.floor())
        continue
      }

      if not room.reserve(started.room) { started.put_away() }
    }

    attempts.push(Attempt.new(basin, at, sweeps))
  }

  bounds.work += attempts.sum(attempt => attempt.work())
  attempts
}

// Returns false if the basin's share of the work isn't enough to set its sweeps up.
fn run_head_start(edit sweeps: Sweeps, basin: Basin, goal: Int, share: Int) -> Bool {
  proved require sweeps.are_sound(basin)
  claim sweeps.are_sound(basin)

  work_left = sweeps.set_up(basin, share)
  if work_left <= 0 { return false }
  alone = min(head_start * sweeps.floor().pow(2), longest_head_start)
  sweeps.advance(basin, goal, min(work_left, alone))
  true
}

fn Bounds.add(edit self, basin: Basin, seeds: [Spot], floor: Int) {
  for spot in seeds { @seeds.push(basin.cells[spot]) }
  @floor += floor
}

fn Bounds.add_attempts(edit self, basins: [Basin], attempts: [Attempt]) {
  proved require every attempt in attempts { attempt.is_sound_in(basins) }
  claim @floor <= old @floor + fewest_in(basins, attempts)

  for at, attempt in attempts {
    invariant @floor <= old @floor + fewest_in(basins, attempts[..at])

    @add(basins[attempt.basin_at], attempt.best(), attempt.floor())
  }
}

pub type Finding = found(List<Cell>) | ruled_out | out_of_work

// Looks for a solution that has the planted seeds, and at most `most` in all. It's made to be
// called many times, so all that it does is taken from the work that's left.
pub fn find(pond: Pond, planted: [Cell], most: Int, edit work_left: Int) -> Finding uses nothing {
  claim if result is :ruled_out { takes_at_least_with(pond, planted, most + 1) }

  if work_left <= 0 { return :out_of_work }
  work_left -= work_per_cell * pond.water_count() + pond.rows.sum(row => row.size)
  bounds = search(pond, planted, most, max(work_left, 0)) else return :ruled_out
  work_left -= bounds.work
  if bounds.floor > most { return :ruled_out }
  if bounds.seeds.size > most { return :out_of_work }
  if growth.play_out(pond, bounds.seeds) is none { panic("the search's answer is wrong") }
  :found(bounds.seeds)
}
