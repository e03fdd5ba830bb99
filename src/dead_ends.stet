// Remembers why a sweep's positions failed, so that it can pass over others that have the same
// trouble. It may forget one, which only costs time.
import ./route { slot_count }
import ./steps { Step }

// A bit for each slot. As a set of trials, bit i is the one in which slot i's promise is broken.
pub type Slots = u16

// A bit for each pocket that the sweep knows.
pub type PocketSet = u64

// What the spots behind the front still ask of those ahead. More of it never helps.
pub data Burden {
  // For each link without a promise, the trials in which its spot stays water.
  stuck: [Slots; slot_count] = [0; slot_count],
  untouched: PocketSet = 0,
}

pub spec fn Burden.is_part_of(self, whole: Burden) -> Bool {
  @untouched & ~whole.untouched == 0
    and every slot in 0..slot_count { @stuck[slot] & ~whole.stuck[slot] == 0 }
}

inline fn Burden.includes(self, other: Burden) -> Bool {
  claim if result { other.is_part_of(self) }

  var lacking: Slots = 0
  for slot in 0..slot_count { lacking |= other.stuck[slot] & ~@stuck[slot] }

  (lacking == 0) & (other.untouched & ~@untouched == 0)
}

// `spare` is the number of seeds that are left beyond what the outlook says that it takes.
pub data Position { at: u32, promises: Slots, spare: u16 }

inline fn Position.hash(self) -> Size {
  Size((((u64(@at) << 16) | u64(@promises)) *% 0x9e37_79b9_7f4a_7c15) >> 40)
}

type DeadEnd { position: Position, blame: Burden }

const vacant = DeadEnd {
  position: Position { at: u32.max_value(), promises: 0, spare: 0 },
  blame: Burden {},
}

// The table starts small, since most searches are short. These were chosen by timing.
const first_size = 512
const largest_size = 1 << 14
const additions_per_entry = 3

pub const most_bytes = 48 * largest_size

pub type DeadEnds { entries: List<DeadEnd>, pub readonly added_count: Int = 0 }

// Whether the rival's path goes through none of the dead ends.
pub spec fn DeadEnds.are_off(self, path: [Step]) -> Bool {
  every entry in @entries { is_off(path, entry.position, entry.blame) }
}

pub spec fn is_off(path: [Step], position: Position, blame: Burden) -> Bool {
  step = path.get(position.at) else return true
  not step.is_like(position.promises, position.spare, blame)
}

// Learning a pocket leaves each dead end true.
pub proof fn DeadEnds.stay_off(self, path: [Step], later: [Step]) {
  require @are_off(path), later.size == path.size
  require every at in 0..path.size { later[at].has_touched_more_than(path[at]) }
  claim @are_off(later)
}

pub fn DeadEnds.new() -> DeadEnds { DeadEnds { entries: List.filled(first_size, vacant) } }

// Returns the part of this burden that's known to doom this position, if there is one.
pub inline fn DeadEnds.blame(
  self,
  position: Position,
  burden: Burden,
  path: ProofOnly<List<Step>>,
) -> read Burden? {
  claim if @are_off(path) and result is some(blame) {
    blame.is_part_of(burden) and is_off(path, position, blame)
  }

  entry = @entries[position.hash() & (@entries.size - 1)]
  is_here = (entry.position.at == position.at) & (entry.position.promises == position.promises)
  if is_here and position.spare <= entry.position.spare and burden.includes(entry.blame) {
    return entry.blame
  }

  none
}

pub inline fn DeadEnds.add(
  edit self,
  position: Position,
  blame: Burden,
  path: ProofOnly<List<Step>>,
) {
  claim if (old self).are_off(path) and is_off(path, position, blame) { @are_off(path) }

  @entries[position.hash() & (@entries.size - 1)] = DeadEnd { position, blame }
  @added_count += 1
  if @added_count == additions_per_entry * @entries.size and @entries.size < largest_size {
    @grow()
  }
}

// Each entry's place in the doubled table is one of its two copies.
fn DeadEnds.grow(edit self) {
  claim every entry in @entries { (old @entries).has(entry) }

  size = @entries.size
  @entries.grow_by(size, vacant)
  @entries.copy_items(0, size, size)
}
