// Tries 64 sets of seeds at once. Each spot has one word, whose bit i says whether it's ice in
// trial i, so ten bit operations count its frozen neighbors in all of them. Only the spots beside
// new ice are looked at, so a trial that freezes little costs little, however large the basin is.
import ./basin { Basin, Spot }
import ./pond { Threshold }
import ./water { Water }

pub const lane_count = 64

// A bit for each trial.
pub type Lanes = u64

// Every trial starts from the same Water. Its ice is already counted in its needs, so the words
// hold only the ice that a trial adds.
pub type Trials {
  ice: List<Lanes>,
  // The first `touched_count` are the spots whose words aren't 0.
  touched: List<Spot>,
  touched_count: Size = 0,
  // Scratch space for `spread`.
  changed: List<Spot>,
  queue: List<Spot>,
  is_queued: List<Bool>,
  // How many times a spot has been looked at.
  pub readonly work: Int = 0,
}

pub fn Trials.new(basin: Basin) -> Trials {
  size = basin.size() + 1
  Trials {
    ice: List.filled(size, Lanes(0)),
    touched: List.filled(size, Spot(0)),
    changed: List.filled(size, Spot(0)),
    queue: List.filled(size, Spot(0)),
    is_queued: List.filled(size, false),
  }
}

// Trial i adds just seeds[i]. Returns the trials that froze everything.
pub fn Trials.try_each(edit self, basin: Basin, water: Water, seeds: [Spot]) -> Lanes {
  @run(basin, water, seeds, at => Lanes(1) << at)
}

// Trial i adds the seeds up to and including seeds[i].
pub fn Trials.try_prefixes(edit self, basin: Basin, water: Water, seeds: [Spot]) -> Lanes {
  @run(basin, water, seeds, at => Lanes.max_value() <<% at)
}

// Adds seeds[i] in the trials `lanes_of(i)`, and grows all of them to completion. Returns the
// trials that froze everything.
pub fn Trials.run(
  edit self,
  basin: Basin,
  water: Water,
  seeds: [Spot],
  lanes_of: fn(Int) -> Lanes,
) -> Lanes {
  require seeds.all(spot => water.has(spot))

  for spot in @touched[..@touched_count] { @ice[spot] = 0 }
  @touched_count = 0
  for at, spot in seeds {
    @touched[@touched_count] = spot
    lanes = lanes_of(at)
    @touched_count += Int(@ice[spot] == 0 and lanes != 0)
    @ice[spot] |= lanes
  }

  @spread(basin, water)
  if @touched_count < water.size { return 0 }
  var finished = Lanes.max_value()
  for spot in @touched[..@touched_count] { finished &= @ice[spot] }
  finished
}

// Spreads the ice from the touched spots, in waves. Each list is written whether or not it grows,
// since a branch on that couldn't be predicted.
fn Trials.spread(edit self, basin: Basin, water: Water) {
  size = @ice.size
  (neighbors, needs) = (basin.neighbors[..size - 1], water.needs[..size])
  edit ice = @ice[..size]
  edit touched = @touched[..size]
  edit changed = @changed[..size]
  edit queue = @queue[..size]
  edit is_queued = @is_queued[..size]
  var touched_count = @touched_count, changed_count = @touched_count, work = @touched_count
  changed[..changed_count].copy_from(touched[..touched_count])
  while changed_count > 0 {
    var queued_count: Size = 0
    for spot in changed[..changed_count] {
      for other in neighbors[spot] {
        is_water = needs[other] != 0
        queue[queued_count] = other
        queued_count += Int(is_water & (not is_queued[other]))
        is_queued[other] = is_water
      }
    }

    changed_count = 0
    for spot in queue[..queued_count] {
      is_queued[spot] = false
      [up, left, right, down] = neighbors[spot]
      before = ice[spot]
      after = before | at_least(needs[spot], ice[up], ice[left], ice[right], ice[down])
      ice[spot] = after
      changed[changed_count] = spot
      changed_count += Int(after != before)
      touched[touched_count] = spot
      touched_count += Int((before == 0) & (after != 0))
    }

    work += queued_count
  }

  @touched_count = touched_count
  @work += work
}

// Returns the lanes in which at least `need` of the four words have a bit.
pub inline fn at_least(need: Threshold, a: Lanes, b: Lanes, c: Lanes, d: Lanes) -> Lanes {
  claim every lane in 0..64 {
    (bit(result, lane) == 1) == (bit(a, lane) + bit(b, lane) + bit(c, lane) + bit(d, lane) >= need)
  } by bits

  (one_ab, both_ab, one_cd, both_cd) = (a | b, a & b, c | d, c & d)
  by_need = [
    Lanes.max_value(),
    one_ab | one_cd,
    both_ab | both_cd | (one_ab & one_cd),
    (both_ab & one_cd) | (both_cd & one_ab),
    both_ab & both_cd,
  ]
  by_need[need]
}

spec fn bit(lanes: Lanes, lane: Int) -> Int {
  if 0 <= lane < 64 and (lanes >> lane) & 1 == 1 { 1 } else { 0 }
}

// Returns the trials of the last run in which this spot froze.
pub fn Trials.froze(self, spot: Spot) -> Lanes { @ice[spot] }

// Returns the spots that froze in any trial of the last run.
pub fn Trials.frozen_spots(self) -> [Spot] { @touched[..@touched_count] }

// Scores each trial of the last run. It gets 1 for each spot that froze, and `debt_weight` for each
// unit of the water's debt that it paid off: the needs of those spots, less the pairs of them that
// touch.
pub simd fn Trials.scores(self, basin: Basin, water: Water, debt_weight: u16) -> [Int; lane_count] {
  var scores = [0; lane_count]
  weight = Int(debt_weight)
  for spot in @frozen_spots() {
    [_, _, right, down] = basin.neighbors[spot]
    frozen = @ice[spot]
    (with_right, with_down) = (frozen & @ice[right], frozen & @ice[down])
    reward = 1 + weight * water.needs[spot]

    // A spot adds less than 2^19, and there are fewer than 2^32 of them, so this never wraps.
    for lane in 0..lane_count {
      scores[lane] = scores[lane]
        +% (if (frozen >> lane) & 1 == 1 { reward } else { 0 })
        -% (if (with_right >> lane) & 1 == 1 { weight } else { 0 })
        -% (if (with_down >> lane) & 1 == 1 { weight } else { 0 })
    }
  }

  scores
}
