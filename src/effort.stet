// The user limits a search by its effort. The searches count work, and never look at the clock.

// Each unit takes about a tenth of a second. The limit only keeps the work within an Int.
pub type Effort = Int where 0 <= it <= 1_000_000_000

pub const default_effort = 30

const work_per_effort = 4_000_000

pub fn work_for(effort: Effort) -> Int { effort * work_per_effort }
