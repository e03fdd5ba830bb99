// Why it's enough to look only beside the cells that have just frozen.
part of growth

spec fn Times.fits(self, pond: Pond) -> Bool {
  @rows.size == pond.rows.size
    and every row in 0..@rows.size { @rows[row].size == pond.rows[row].size }
}

// Each time on the map is right, and is at most `latest`. None is missing that's at most `round`.
spec fn Times.is_right(self, pond: Pond, seeds: [Cell], round: Int, latest: Int) -> Bool {
  every row in 0..@rows.size {
    every column in 0..@rows[row].size {
      match @rows[row][column] {
        some(time) => time <= latest
          and is_ice(pond, seeds, time, row, column)
          and (time == 0 or not is_ice(pond, seeds, time - 1, row, column))
        none => not is_ice(pond, seeds, round, row, column)
      }
    }
  }
}

// Every cell that froze in this round is in `front`.
spec fn Times.is_front(self, front: [Cell], round: Int) -> Bool {
  every row in 0..@rows.size {
    every column in 0..@rows[row].size {
      if @rows[row][column] is some(time) and time == round { is_among(front, row, column) }
    }
  }
}

// If this cell is ice in this round, it has a time.
spec fn Times.is_settled(
  self,
  pond: Pond,
  seeds: [Cell],
  round: Int,
  row: Int,
  column: Int,
) -> Bool {
  @time_at(row, column) is not none or not is_ice(pond, seeds, round, row, column)
}

spec fn Times.is_settled_around(
  self,
  pond: Pond,
  seeds: [Cell],
  round: Int,
  row: Int,
  column: Int,
) -> Bool {
  @is_settled(pond, seeds, round, row - 1, column)
    and @is_settled(pond, seeds, round, row + 1, column)
    and @is_settled(pond, seeds, round, row, column - 1)
    and @is_settled(pond, seeds, round, row, column + 1)
}

spec fn is_new_ice(pond: Pond, seeds: [Cell], round: Int, row: Int, column: Int) -> Bool {
  is_ice(pond, seeds, round, row, column)
    and (round == 0 or not is_ice(pond, seeds, round - 1, row, column))
}

// A cell only freezes when its count of frozen neighbors has just gone up.
proof fn new_ice_is_beside_new_ice(pond: Pond, seeds: [Cell], round: Int, row: Int, column: Int) {
  require round >= 0
  claim if is_new_ice(pond, seeds, round + 1, row, column) {
    is_new_ice(pond, seeds, round, row - 1, column)
      or is_new_ice(pond, seeds, round, row + 1, column)
      or is_new_ice(pond, seeds, round, row, column - 1)
      or is_new_ice(pond, seeds, round, row, column + 1)
  }
}

proof fn right_in_round(
  times: Times,
  pond: Pond,
  seeds: [Cell],
  round: Int,
  latest: Int,
  asked: Int,
  row: Int,
  column: Int,
) {
  require times.fits(pond), times.is_right(pond, seeds, round, latest), 0 <= asked <= round
  claim times.shows_ice(asked, row, column) == is_ice(pond, seeds, asked, row, column)

  if times.time_at(row, column) is some(time) {
    if time > asked { game.ice_stays(pond, seeds, asked, time - 1, row, column) }
  } else {
    game.ice_stays(pond, seeds, asked, round, row, column)
  }
}

proof fn new_ice_is_in_front(
  times: Times,
  pond: Pond,
  seeds: [Cell],
  front: [Cell],
  round: Int,
  row: Int,
  column: Int,
) {
  require round >= 0,
    times.fits(pond),
    times.is_right(pond, seeds, round, round),
    times.is_front(front, round)
  claim if is_new_ice(pond, seeds, round, row, column) { is_among(front, row, column) }

  if round > 0 {
    right_in_round(times, pond, seeds, round, round, round - 1, row, column)
  }
}

proof fn settled_everywhere(
  before: Times,
  after: Times,
  pond: Pond,
  seeds: [Cell],
  front: [Cell],
  round: Int,
  row: Int,
  column: Int,
) {
  require round >= 0,
    before.fits(pond),
    before.is_right(pond, seeds, round, round),
    before.is_front(front, round)
  require after.fits(pond), after.is_right(pond, seeds, round, round + 1)
  require every cell in front {
    after.is_settled_around(pond, seeds, round + 1, cell.row, cell.column)
  }

  claim after.is_settled(pond, seeds, round + 1, row, column)

  // If this cell is new ice, one of its neighbors was in the front, and so it was visited.
  new_ice_is_beside_new_ice(pond, seeds, round, row, column)
  new_ice_is_in_front(before, pond, seeds, front, round, row - 1, column)
  new_ice_is_in_front(before, pond, seeds, front, round, row + 1, column)
  new_ice_is_in_front(before, pond, seeds, front, round, row, column - 1)
  new_ice_is_in_front(before, pond, seeds, front, round, row, column + 1)
}

// After a round in which nothing froze, nothing ever does.
proof fn right_forever(
  times: Times,
  pond: Pond,
  seeds: [Cell],
  round: Int,
  asked: Int,
  row: Int,
  column: Int,
) {
  require round >= 0,
    asked >= 0,
    times.fits(pond),
    times.is_right(pond, seeds, round, round),
    times.is_front([], round)
  claim times.shows_ice(asked, row, column) == is_ice(pond, seeds, asked, row, column)
  decreases asked

  if asked <= round {
    right_in_round(times, pond, seeds, round, round, asked, row, column)
  } else {
    right_forever(times, pond, seeds, round, asked - 1, row, column)
    no_new_ice(times, pond, seeds, round, asked, row, column)
  }
}

proof fn no_new_ice(
  times: Times,
  pond: Pond,
  seeds: [Cell],
  round: Int,
  asked: Int,
  row: Int,
  column: Int,
) {
  require 0 <= round <= asked,
    times.fits(pond),
    times.is_right(pond, seeds, round, round),
    times.is_front([], round)
  claim not is_new_ice(pond, seeds, asked, row, column)
  decreases asked

  if asked == round {
    new_ice_is_in_front(times, pond, seeds, [], round, row, column)
  } else {
    no_new_ice(times, pond, seeds, round, asked - 1, row - 1, column)
    no_new_ice(times, pond, seeds, round, asked - 1, row + 1, column)
    no_new_ice(times, pond, seeds, round, asked - 1, row, column - 1)
    no_new_ice(times, pond, seeds, round, asked - 1, row, column + 1)
  }
}
