// The searches of one basin. The planter closes in on its par from above, and the exhaustive search
// and any sweeps from below.
import parallel
import ./basin { Basin, Spot }
import ./exhaustive { Search }
import ./plans { fewest_seeds, is_solvable }
import ./planter { Planter }
import ./sweeps { Sweeps }

pub type Attempt {
  pub readonly planter: Planter,
  search: Search,
  sweeps: Sweeps?,
  // Where its basin is in the pond's list.
  pub readonly basin_at: Size,
  size: Size,
}

pub spec fn Attempt.is_sound(self, basin: Basin) -> Bool {
  @search.is_sound(basin) and if @sweeps is some(sweeps) { sweeps.are_sound(basin) }
}

pub spec fn Attempt.is_sound_in(self, basins: [Basin]) -> Bool {
  @basin_at < basins.size and @is_sound(basins[@basin_at])
}

// The fewest seeds that these attempts' basins take in all.
pub spec fn fewest_in(basins: [Basin], attempts: [Attempt]) -> Int {
  attempts.sum(attempt => if attempt.basin_at < basins.size {
    fewest_seeds(basins[attempt.basin_at])
  } else {
    0
  })
}

pub fn Attempt.new(basin: Basin, basin_at: Size, take sweeps: Sweeps?) -> Attempt {
  proved require is_solvable(basin), if sweeps is some(started) { started.are_sound(basin) }
  claim result.is_sound(basin) and result.basin_at == basin_at

  var attempt = Attempt {
    planter: Planter.new(basin),
    search: Search.new(basin),
    sweeps,
    basin_at,
    size: basin.size(),
  }

  // Even with no effort, take the one step that finds the first floor.
  attempt.search.advance(basin, attempt.planter.best.size, 1)
  attempt
}

pub fn Attempt.best(self) -> [Spot] {
  if @sweeps is some(sweeps) and sweeps.solution() is some(solution) { return solution }
  if @search.solution is some(solution) { solution } else { @planter.best }
}

pub fn Attempt.floor(self) -> Int { max(@search.floor, @sweeps?.floor() else 0) }

// Returns the basin's size, or 0 once the two sides have met.
pub fn Attempt.open_size(self) -> Int {
  if @floor() < @best().size { @size } else { 0 }
}

// The work that the planter and the exhaustive search have done.
pub fn Attempt.work(self) -> Int { @planter.work() + @search.work() }

// About the most bytes that its sweeps will hold while they run.
pub fn Attempt.room(self) -> Int { @sweeps?.room else 0 }

pub fn Attempt.put_away(edit self) {
  claim every basin: Basin {
    if (old self).is_sound(basin) { @is_sound(basin) }
  }

  if edit @sweeps is some(sweeps) { sweeps.put_away() }
}

// Each search does this much work, on its own core.
pub fn Attempt.advance(edit self, basin: Basin, work: Int) {
  proved require @is_sound(basin)
  claim @is_sound(basin)

  if work == 0 { return }
  (floor, ceiling) = (@floor(), @planter.best.size)
  _ = parallel.both_complete(
    () => if edit @sweeps is some(sweeps) { sweeps.advance(basin, ceiling, work) },
    () => parallel.both_complete(
      () => @planter.improve(basin, floor, work),
      () => @search.advance(basin, ceiling, work),
    ),
  )
}
