// Tries 64 sets of seeds at once. Each spot has one word, whose bit i says whether it's ice in
// trial i, so ten bit operations count its frozen neighbors in all of them. Only the spots beside
// new ice are looked at, so a trial that freezes little costs little, however large the basin is.
import ./basin { Basin, Spot }
import ./pond { Threshold }
import ./water { Water }

pub const lane_count = 64

// A bit for each trial.
pub type Lanes = u64

// Every trial starts from the same Water. Its ice is already counted in its needs, so the words
// hold only the ice that a trial adds.
pub type Trials {
  ice: List<Lanes>,
  // The first `touched_count` are the spots whose words aren't 0.
  touched: List<Spot>,
  touched_count: Size = 0,
  // A ring of the spots to look at. None is in it twice, so it can't overflow.
  queue: List<Spot>,
  is_queued: List<Bool>,
  // How many times a spot has been looked at.
  pub readonly work: Int = 0,
}

pub fn Trials.new(basin: Basin) -> Trials {
  size = basin.size() + 1
  Trials {
    ice: List.filled(size, Lanes(0)),
    touched: List.filled(size, Spot(0)),
    queue: List.filled(1 << size.bit_width(), Spot(0)),
    is_queued: List.filled(size, false),
  }
}

// Trial i adds just seeds[i]. Returns the trials that froze everything.
pub fn Trials.try_each(edit self, basin: Basin, water: Water, seeds: [Spot]) -> Lanes {
  @run(basin, water, seeds, at => Lanes(1) << at)
}

// Trial i adds the seeds up to and including seeds[i].
pub fn Trials.try_prefixes(edit self, basin: Basin, water: Water, seeds: [Spot]) -> Lanes {
  @run(basin, water, seeds, at => Lanes.max_value() <<% at)
}

// Adds seeds[i] in the trials `lanes_of(i)`, and grows all of them to completion. Returns the
// trials that froze everything.
pub fn Trials.run(
  edit self,
  basin: Basin,
  water: Water,
  seeds: [Spot],
  lanes_of: fn(Int) -> Lanes,
) -> Lanes {
  require seeds.all(spot => water.has(spot))

  for spot in @touched[..@touched_count] { @ice[spot] = 0 }
  @touched_count = 0
  var tail = 0
  for at, spot in seeds { tail = @add_ice(basin, water, spot, lanes_of(at), tail) }

  var head = 0
  while head < tail {
    spot = @queue[head & (@queue.size - 1)]
    head += 1
    @is_queued[spot] = false
    [up, left, right, down] = basin.neighbors[spot]
    met = at_least(water.needs[spot], @ice[up], @ice[left], @ice[right], @ice[down])
    tail = @add_ice(basin, water, spot, met, tail)
  }

  @work += head + seeds.size
  if @touched_count < water.size { return 0 }
  var finished = Lanes.max_value()
  for spot in @touched[..@touched_count] { finished &= @ice[spot] }
  finished
}

// Freezes a spot in some trials, queues its neighbors if that's news, and returns the queue's new
// end. The lists are written whether or not they grow, which saves branches that can't be
// predicted.
inline fn Trials.add_ice(
  edit self,
  basin: Basin,
  water: Water,
  spot: Spot,
  lanes: Lanes,
  tail: Int,
) -> Int {
  before = @ice[spot]
  if lanes & ~before == 0 { return tail }
  @ice[spot] = before | lanes
  @touched[@touched_count] = spot
  @touched_count += Int(before == 0)
  var end = tail
  for other in basin.neighbors[spot] {
    is_water = water.has(other)
    @queue[end & (@queue.size - 1)] = other
    end += Int(is_water & (not @is_queued[other]))
    @is_queued[other] = is_water
  }

  end
}

// Returns the lanes in which at least `need` of the four words have a bit.
inline fn at_least(need: Threshold, a: Lanes, b: Lanes, c: Lanes, d: Lanes) -> Lanes {
  claim every lane in 0..64 {
    (bit(result, lane) == 1) == (bit(a, lane) + bit(b, lane) + bit(c, lane) + bit(d, lane) >= need)
  } by bits

  (one_ab, both_ab, one_cd, both_cd) = (a | b, a & b, c | d, c & d)
  by_need = [
    Lanes.max_value(),
    one_ab | one_cd,
    both_ab | both_cd | (one_ab & one_cd),
    (both_ab & one_cd) | (both_cd & one_ab),
    both_ab & both_cd,
  ]
  by_need[need]
}

spec fn bit(lanes: Lanes, lane: Int) -> Int {
  if 0 <= lane < 64 and (lanes >> lane) & 1 == 1 { 1 } else { 0 }
}

// Returns the trials of the last run in which this spot froze.
pub fn Trials.froze(self, spot: Spot) -> Lanes { @ice[spot] }

// Returns the spots that froze in any trial of the last run.
pub fn Trials.frozen_spots(self) -> [Spot] { @touched[..@touched_count] }

// Scores each trial of the last run. It gets 1 for each spot that froze, and `debt_weight` for each
// unit of the water's debt that it paid off: the needs of those spots, less the pairs of them that
// touch.
pub simd fn Trials.scores(self, basin: Basin, water: Water, debt_weight: u16) -> [Int; lane_count] {
  var scores = [0; lane_count]
  weight = Int(debt_weight)
  for spot in @frozen_spots() {
    [_, _, right, down] = basin.neighbors[spot]
    frozen = @ice[spot]
    (with_right, with_down) = (frozen & @ice[right], frozen & @ice[down])
    reward = 1 + weight * water.needs[spot]

    // A spot adds less than 2^19, and there are fewer than 2^32 of them, so this never wraps.
    for lane in 0..lane_count {
      scores[lane] = scores[lane]
        +% (if (frozen >> lane) & 1 == 1 { reward } else { 0 })
        -% (if (with_right >> lane) & 1 == 1 { weight } else { 0 })
        -% (if (with_down >> lane) & 1 == 1 { weight } else { 0 })
    }
  }

  scores
}
