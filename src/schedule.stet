// Shares the work and the sweeps' memory among the basins that are still open.
import ./attempt { Attempt, fewest_in }
import ./basin { Basin }

// The sweeps of all of a pond's basins hold about this many bytes at most.
pub const sweep_room = 16 << 20

const first_turn = 10_000
const longest_turn = 2_000_000

// What's left of the memory for sweeps.
pub data Room { bytes_left: Int = sweep_room }

// Returns false if these bytes don't fit, and then no later ones do.
pub fn Room.reserve(edit self, bytes: Int) -> Bool {
  @bytes_left -= bytes
  @bytes_left >= 0
}

// Searches as many basins at a time as there's room for. Each group may take its share of the work
// that's left, by size, and those that are still open then go around again with what the others
// didn't need. Returns the work that was given out.
pub fn search_groups(basins: [Basin], edit attempts: [Attempt], work: Int, most: Int?) -> Int {
  proved require every attempt in attempts { attempt.is_sound_in(basins) }
  claim every attempt in attempts { attempt.is_sound_in(basins) }
  claim fewest_in(basins, attempts) == fewest_in(basins, old attempts)

  var work_left = work, total = Gap.of(attempts)
  while work_left > 0 and not total.is_decided(most) {
    var first: Size = 0, size_left = open_size(attempts)
    while work_left > 0 and size_left > 0 {
      end = first + group_size(attempts[first..])
      edit group = attempts[first..end]
      (size, others) = (open_size(group), total.minus(Gap.of(group)))
      share = min(work_left.ceil_div(size_left) * size, work_left)
      work_left -= take_turns(basins, edit group, share, most, others)
      for edit attempt in group { attempt.put_away() }
      (first, size_left, total) = (end, size_left - size, others.plus(Gap.of(group)))
    }
  }

  work - work_left
}

// Returns how many of the first attempts have room for their sweeps. That's at least one, since a
// basin is never given sweeps that would take more than all of the room.
fn group_size(attempts: [Attempt]) -> Size {
  var room = Room {}
  for at, attempt in attempts {
    if attempt.open_size() > 0 and not room.reserve(attempt.room()) { return at }
  }

  attempts.size
}

fn open_size(attempts: [Attempt]) -> Int { attempts.sum(attempt => attempt.open_size()) }

// Searches one group. `most` counts the seeds of the other groups too, whose gap is `others`.
// Returns the work that was given out.
fn take_turns(
  basins: [Basin],
  edit attempts: [Attempt],
  work: Int,
  most: Int?,
  others: Gap,
) -> Int {
  proved require every attempt in attempts { attempt.is_sound_in(basins) }
  claim every attempt in attempts { attempt.is_sound_in(basins) }
  claim fewest_in(basins, attempts) == fewest_in(basins, old attempts)

  var work_left = work, turn = first_turn
  while work_left > 0 {
    size = open_size(attempts)
    if size == 0 or others.plus(Gap.of(attempts)).is_decided(most) { break }

    // The basins that are still open share each turn by their sizes. The turns grow, so an easy
    // pond is done in the first few.
    work_per_spot = min(turn, work_left).ceil_div(size)
    attempts.parallel_each((_, edit attempt) => {
      attempt.advance(basins[attempt.basin_at], work_per_spot * attempt.open_size())
    })

    work_left -= work_per_spot * size
    turn = min(2 * turn, longest_turn)
  }

  work - work_left
}

// The fewest seeds that some basins might take in all, and the fewest that are known to do.
type Gap { floor: Int, best: Int }

fn Gap.of(attempts: [Attempt]) -> Gap {
  Gap {
    floor: attempts.sum(attempt => attempt.floor()),
    best: attempts.sum(attempt => attempt.best().size),
  }
}

fn Gap.plus(self, other: Gap) -> Gap {
  Gap { floor: @floor + other.floor, best: @best + other.best }
}

fn Gap.minus(self, other: Gap) -> Gap {
  Gap { floor: @floor - other.floor, best: @best - other.best }
}

// Whether the par is known, or else whether `most` seeds are enough.
fn Gap.is_decided(self, most: Int?) -> Bool {
  @floor >= @best or (most is some(count) and (@floor > count or @best <= count))
}
