// Counts the seeds that the rest of a route takes at least, for every way to put promises on the
// front.
//
// It counts for an easier game, in which each link helps just one of its two spots, but spots may
// wait for each other in a ring. Any real solution is one of that game too. This is a sharper form
// of the debt, and for most lakes it's exactly the par.
//
// The counts are worked out from the end of the route backward, 32 fronts at a time. A front's
// number has a bit for each promise: the queue's from its head upward, and then the side link's.
import ./route { Route, Stop }

const block = 32

// What a spot's promises would add to the count for the spots after it. One promise adds at most a
// seed, since that seed could keep it.
pub type Tolls = u8 where it < 16

const down_is_free: u8 = 1
const right_is_free: u8 = 2
const both_are_free: u8 = 4
const both_cost_two: u8 = 8

// This is never stored. It stands for making no promise.
const none_is_free: u8 = 16

// What the search can do with a spot: the promises that it makes, or a seed, which needs none.
pub table Move | promises_down: Bool | promises_right: Bool {
  wait         | false               | false
  down         | true                | false
  right        | false               | true
  both         | true                | true
  seed         | false               | false
}

// Returns the seeds that a move takes, now and later, beyond those that waiting would.
pub fn Move.toll(self, tolls: Tolls) -> Int {
  match self {
    :wait => 0
    :down => Int(tolls & down_is_free == 0)
    :right => Int(tolls & right_is_free == 0)
    :both => Int(tolls & both_are_free == 0) + Int(tolls & both_cost_two != 0)
    :seed => 1
  }
}

pub type Outlook {
  // No solution has fewer seeds than this.
  pub readonly floor: Int,
  // Each stop has Tolls for each way to put promises on its passing links. Those of an even stop
  // are in the low halves of bytes and those of an odd one in the high, so two stops share their
  // room.
  tolls: List<u8>,
  starts: List<Size>,
}

// Where a stop's Tolls are.
pub type Shelf { start: u32, shift: u8 where it <= 4 }

pub fn Outlook.shelf(self, at: Size) -> Shelf {
  Shelf { start: u32(@starts[at >> 1]), shift: u8(4 * (at & 1)) }
}

pub fn Outlook.tolls(self, shelf: Shelf, passing_promises: u16) -> Tolls {
  (@tolls[Int(shelf.start) + passing_promises] >> shelf.shift) & 15
}

pub fn Outlook.new(route: Route) -> Outlook {
  var starts = List<Size>(), size: Size = 0, broadest: Size = block
  starts.reserve(route.stops.size / 2 + 1)
  for pair in route.stops.chunks(2) {
    breadth = max(1 << pair[0].passing, 1 << pair[pair.size - 1].passing)
    starts.push(size)
    size += breadth
    broadest = max(broadest, breadth)
  }

  var tolls = List.filled(size + block, u8(0))
  var later = List.filled(4 * broadest, u8(0)), sooner = List.filled(4 * broadest, u8(0)), floor = 0
  for at, stop in reverse route.stops {
    step_back(stop, later, edit sooner, edit tolls[starts[at >> 1]..], at & 1 == 1)
    floor += Int(sooner[0] != later[0])
    swap(edit later, edit sooner)
  }

  Outlook { floor, tolls, starts }
}

// Works out the counts before a stop from those after it, and adds its Tolls to `tolls`. Counts are
// kept modulo 256, since only differences of up to 2 are ever asked for.
//
// A stop with fewer fronts than a block still writes whole blocks of counts. Their ends are either
// written over or never used.
simd fn step_back(stop: Stop, later: [u8], edit sooner: [u8], edit tolls: [u8], is_odd: Bool) {
  breadth: Size = 1 << stop.passing

  // Where there's no link, these fall on some other count, and no move uses the toll.
  down_at = if stop.has_down { breadth } else { 0 }
  right_at = if stop.has_right { breadth + down_at } else { 0 }
  half = if stop.has_up { 2 * breadth } else { breadth }
  most_help = Int(stop.has_up) + Int(stop.has_left)
  (with_all, with_fewer, with_none) = (
    ways_out(stop, stop.need - most_help),
    ways_out(stop, stop.need - most_help + 1),
    ways_out(stop, stop.need - most_help + 2),
  )
  stored = if is_odd { u8(0xf0) } else { 0x0f }
  for first in 0..breadth by block {
    wait = load(later, first)
    down = load(later, first + down_at)
    right = load(later, first + right_at)
    both = load(later, first + down_at + right_at)

    // `twice` has the Tolls in both halves of a byte, which is what multiplying by 17 does.
    var found = [u8(0); block], twice = [u8(0); block]
    for k in 0..block {
      twice[k] = (if down[k] == wait[k] { down_is_free * 17 } else { 0 })
        | (if right[k] == wait[k] { right_is_free * 17 } else { 0 })
        | (if both[k] == wait[k] { both_are_free * 17 } else { 0 })
        | (if both[k] == wait[k] +% 2 { both_cost_two * 17 } else { 0 })
      found[k] = twice[k] | none_is_free
    }

    var packed = load(tolls, first)
    for k in 0..block {
      packed[k] |= twice[k] & (if u8(k) < u8(min(breadth, block)) { stored } else { 0 })
    }

    store(edit tolls, first, packed)
    (all, fewer) = (counts(wait, found, with_all), counts(wait, found, with_fewer))
    if stop.has_up {
      store_mixed(edit sooner, 2 * first, all, fewer)
      if stop.has_left {
        store_mixed(edit sooner, half + 2 * first, fewer, counts(wait, found, with_none))
      }
    } else {
      store(edit sooner, first, all)
      if stop.has_left { store(edit sooner, half + first, fewer) }
    }
  }
}

// Returns the flags of which any one spares a seed to a spot that's `short` of its need.
fn ways_out(stop: Stop, short: Int) -> u8 {
  if short <= 0 { return none_is_free }
  if short == 1 {
    return u8(stop.has_down) * down_is_free + u8(stop.has_right) * right_is_free
  }

  if short == 2 and stop.has_down and stop.has_right { both_are_free } else { 0 }
}

inline fn counts(wait: [u8; block], found: [u8; block], ways: u8) -> [u8; block] {
  var row = [u8(0); block]
  for k in 0..block {
    row[k] = if found[k] & ways == 0 { wait[k] +% 1 } else { wait[k] }
  }

  row
}

inline fn load(bytes: [u8], at: Size) -> [u8; block] {
  part = bytes[at..at + block]
  var row = [u8(0); block]
  for k in 0..block { row[k] = part[k] }
  row
}

inline fn store(edit bytes: [u8], at: Size, row: [u8; block]) {
  edit part = bytes[at..at + block]
  for k in 0..block { part[k] = row[k] }
}

inline fn store_mixed(edit bytes: [u8], at: Size, even: [u8; block], odd: [u8; block]) {
  edit part = bytes[at..at + 2 * block]
  for k in 0..block {
    part[2 * k] = even[k]
    part[2 * k + 1] = odd[k]
  }
}
