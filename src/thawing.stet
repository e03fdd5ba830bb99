// Like Water, but its ice can be taken back, since a copy for each seed is too slow in a large
// basin.
import ./basin { Basin, Spot }
import ./pond { Threshold }

// Freezing and thawing this many spots takes about as long as a unit of work does in Trials.
const spots_per_work = 2

pub type Thawing {
  needs: List<Threshold>,
  size: Int,
  pub readonly work_left: Int,
  // Whether it has refused to plant, for lack of work.
  pub readonly has_run_out: Bool = false,
  // Each spot whose need was lowered, and what it had been.
  changes: List<(Spot, Threshold)> = [],
}

// An earlier state of the water, which it can be thawed back to.
pub type Checkpoint { size: Int, change_count: Size }

pub fn Thawing.new(basin: Basin, work: Int) -> Thawing {
  Thawing { needs: basin.needs, size: basin.size(), work_left: work }
}

pub fn Thawing.is_gone(self) -> Bool { @size == 0 }

// Freezes these seeds and all that follows, and returns the state from before. If there's no work
// left, it plants nothing and returns none.
pub fn Thawing.plant(edit self, basin: Basin, seeds: [Spot]) -> Checkpoint? {
  if @work_left <= 0 {
    @has_run_out = true
    return none
  }

  before = Checkpoint { size: @size, change_count: @changes.size }
  for spot in seeds { @seed(basin, spot) }
  @work_left -= (before.size - @size).ceil_div(spots_per_work)
  before
}

pub fn Thawing.thaw_to(edit self, checkpoint: Checkpoint) {
  for (spot, need) in reverse @changes[checkpoint.change_count..] { @needs[spot] = need }
  @changes.truncate(checkpoint.change_count)
  @size = checkpoint.size
}

fn Thawing.seed(edit self, basin: Basin, spot: Spot) {
  if @needs[spot] == 0 { return }
  @changes.push((spot, replace(edit @needs[spot], 0)))
  var fresh_ice: List<Spot> = [spot]
  while fresh_ice.pop() is some(ice) {
    @size -= 1
    for other in basin.neighbors[ice] {
      need = @needs[other]
      if need == 0 { continue }
      @changes.push((other, need))
      @needs[other] = need - 1
      if need == 1 { fresh_ice.push(other) }
    }
  }
}
