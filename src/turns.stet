// Shares `check`'s work among the pieces that are still open. They go around in laps, and get equal
// turns in each, so that a hard piece can't hide an easy one's second solution.

// The shortest turn is enough for a pool, and the first for most lakes. A search that's cut short
// has to start again, so the turns grow quickly.
const shortest_turn = 10_000
const first_turn = 1_000_000
const turn_growth = 4

pub type Turns {
  work_left: Int,
  // The work that each piece gets in this lap.
  length: Int = 0,
  // What's left for this lap, if no turn is counted as more than its length. One step in a large
  // piece can overrun its turn, which mustn't cost the next piece its own.
  lap_left: Int = 0,
}

pub fn Turns.new(work: Int) -> Turns { Turns { work_left: work } }

// Whether there's work for this many pieces to have a turn each.
pub fn Turns.are_enough_for(self, piece_count: Size) -> Bool {
  @work_left / piece_count >= shortest_turn
}

pub fn Turns.start_lap(edit self, piece_count: Size) {
  @lap_left = @work_left

  // A lone piece keeps no other waiting, so cutting its search short would only waste work.
  @length = if piece_count == 1 {
    @work_left
  } else {
    (@work_left / piece_count).clamp(shortest_turn, max(turn_growth * @length, first_turn))
  }
}

// Returns the work for the next piece's turn, or none if it has run out.
pub fn Turns.next(self) -> Int? {
  if @lap_left > 0 { @length } else { none }
}

// Ends a turn that had this much work left, which is negative if it overran.
pub fn Turns.end(edit self, turn_left: Int) {
  @lap_left -= @length - max(turn_left, 0)
  @work_left -= @length - turn_left
}
