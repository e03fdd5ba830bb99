// Counts the seeds that the rest of a route takes at least, for every way to put promises on the
// front.
//
// It counts for an easier game, in which each link helps just one of its two spots, but spots may
// wait for each other in a ring. Any real solution is one of that game too. This is a sharper form
// of the debt, and for most lakes it's exactly the par.
//
// The counts are worked out from the end of the route backward, 32 fronts at a time. A front's
// number has a bit for each promise: the queue's from its head upward, and then the side link's.
part proofs/outlook

import ./counts as plain { are_close, cheapest, count, count_after, help_of, passing_of }
import ./route { Route, Stop, is_chained }

const block = 32

// What a spot's promises would add to the count for the spots after it. One promise adds at most a
// seed, since that seed could keep it.
pub type Tolls = u8 where it < 16

const down_is_free: u8 = 1
const right_is_free: u8 = 2
const both_are_free: u8 = 4
const both_cost_two: u8 = 8

// This is never stored. It stands for making no promise.
const none_is_free: u8 = 16

// What the search can do with a spot: the promises that it makes, or a seed, which needs none.
pub table Move | promises_down: Bool | promises_right: Bool {
  wait         | false               | false
  down         | true                | false
  right        | false               | true
  both         | true                | true
  seed         | false               | false
}

// Returns the seeds that a move takes, now and later, beyond those that waiting would.
pub fn Move.toll(self, tolls: Tolls) -> Int {
  match self {
    :wait => 0
    :down => Int(tolls & down_is_free == 0)
    :right => Int(tolls & right_is_free == 0)
    :both => Int(tolls & both_are_free == 0) + Int(tolls & both_cost_two != 0)
    :seed => 1
  }
}

pub type Outlook {
  // No solution has fewer seeds than this.
  pub readonly floor: Int,
  // Each stop has Tolls for each way to put promises on its passing links. Those of an even stop
  // are in the low halves of bytes and those of an odd one in the high, so two stops share their
  // room.
  tolls: List<u8>,
  starts: List<Size>,
}

// Where a stop's Tolls are.
pub type Shelf { start: u32, shift: u8 where it <= 4 }

// Whether the floor and all of the Tolls are those of the plain count.
pub spec fn Outlook.is_for(self, stops: [Stop]) -> Bool {
  @floor == count(stops, 0, 0, false)
    and every at in 0..stops.size { has_tolls_of(@tolls, @starts, stops, at) }
}

pub spec fn plain_tolls(stops: [Stop], at: Int, passing: Int) -> Tolls {
  tolls_between(
    count_after(stops, at, passing, false, false),
    count_after(stops, at, passing, true, false),
    count_after(stops, at, passing, false, true),
    count_after(stops, at, passing, true, true),
  )
}

pub spec fn tolls_between(wait: Int, down: Int, right: Int, both: Int) -> Tolls {
  (if down == wait { down_is_free } else { 0 })
    + (if right == wait { right_is_free } else { 0 })
    + (if both == wait { both_are_free } else { 0 })
    + (if both == wait + 2 { both_cost_two } else { 0 })
}

pub spec fn Outlook.tolls_on(self, shelf: Shelf, passing: Int) -> Tolls {
  ((@tolls.get(shelf.start + passing) else 0) >> shelf.shift) & 15
}

pub spec fn Outlook.is_shelf_of(self, shelf: Shelf, at: Int) -> Bool {
  @starts.get(at / 2) is some(start) and shelf.start == start and shelf.shift == 4 * (at % 2)
}

pub fn Outlook.shelf(self, at: Size) -> Shelf {
  claim @is_shelf_of(result, at)

  Shelf { start: u32(@starts[at >> 1]), shift: u8(4 * (at & 1)) }
}

pub fn Outlook.tolls(self, shelf: Shelf, passing_promises: u16) -> Tolls {
  claim result == @tolls_on(shelf, passing_promises)

  (@tolls[Int(shelf.start) + passing_promises] >> shelf.shift) & 15
}

pub fn Outlook.new(route: Route) -> Outlook {
  spec stops = route.stops
  claim if is_chained(stops) { result.is_for(stops) }

  (starts, size, broadest) = lay_out(route.stops)
  var tolls = List.filled(size + block, u8(0))
  var later = List.filled(4 * broadest, u8(0)), sooner = List.filled(4 * broadest, u8(0)), floor = 0
  for at, stop in reverse route.stops {
    invariant if is_chained(stops) {
      floor == count(stops, at, 0, false)
        and has_counts_before(later, stops, at)
        and is_filled_from(tolls, starts, stops, at)
    }

    spec before = tolls
    step_back(stop, later, edit sooner, edit tolls[starts[at >> 1]..], at & 1 == 1)
    proof if is_chained(stops) {
      counts_step_back(stops, at, later, sooner)
      tolls_step_back(stops, at, later, starts, before, tolls)
    }

    floor += Int(sooner[0] != later[0])
    swap(edit later, edit sooner)
  }

  Outlook { floor, tolls, starts }
}

// Returns where each pair of stops has its Tolls, the room that they all take, and the most that
// any pair does.
fn lay_out(stops: [Stop]) -> (List<Size>, Size, Size) {
  claim is_laid_out(result.0, stops)

  var starts = List<Size>(), size: Size = 0, broadest: Size = block
  starts.reserve(stops.size / 2 + 1)
  for pair in 0..(stops.size + 1) / 2 {
    invariant starts.size == pair and every at in 0..min(2 * pair, stops.size) {
      end = starts[at / 2] + (1 << stops[at].passing)
      end <= size and every later in at / 2 + 1..pair { end <= starts[later] }
    }

    (first, second) = (stops[2 * pair], stops[min(2 * pair + 1, stops.size - 1)])
    breadth = max(1 << first.passing, 1 << second.passing)
    starts.push(size)
    size += breadth
    broadest = max(broadest, breadth)
  }

  (starts, size, broadest)
}

// Works out the counts before a stop from those after it, and adds its Tolls to `tolls`. Counts are
// kept modulo 256, since only differences of up to 2 are ever asked for.
//
// A stop with fewer fronts than a block still writes whole blocks of counts. Their ends are either
// written over or never used.
simd fn step_back(stop: Stop, later: [u8], edit sooner: [u8], edit tolls: [u8], is_odd: Bool) {
  claim has_stepped_counts(stop, later, sooner, 1 << stop.passing)
  claim has_stepped_tolls(stop, later, old tolls, tolls, is_odd, 1 << stop.passing)

  breadth: Size = 1 << stop.passing

  // Where there's no link, these fall on some other count, and no move uses the toll.
  down_at = if stop.has_down { breadth } else { 0 }
  right_at = if stop.has_right { breadth + down_at } else { 0 }
  half = if stop.has_up { 2 * breadth } else { breadth }
  most_help = Int(stop.has_up) + Int(stop.has_left)
  (with_all, with_fewer, with_none) = (
    ways_out(stop, stop.need - most_help),
    ways_out(stop, stop.need - most_help + 1),
    ways_out(stop, stop.need - most_help + 2),
  )
  for first in 0..breadth by block {
    invariant first % block == 0 and (breadth <= block or breadth % block == 0)

    wait = load(later, first)
    down = load(later, first + down_at)
    right = load(later, first + right_at)
    both = load(later, first + down_at + right_at)

    // `twice` has the Tolls in both halves of a byte, which is what multiplying by 17 does.
    var found = [u8(0); block], twice = [u8(0); block]
    for k in 0..block {
      invariant every done in 0..k {
        twice[done] == 17 * tolls_in(wait[done], down[done], right[done], both[done])
          and found[done] == twice[done] | none_is_free
      }

      twice[k] = (if down[k] == wait[k] { down_is_free * 17 } else { 0 })
        | (if right[k] == wait[k] { right_is_free * 17 } else { 0 })
        | (if both[k] == wait[k] { both_are_free * 17 } else { 0 })
        | (if both[k] == wait[k] +% 2 { both_cost_two * 17 } else { 0 })
      found[k] = twice[k] | none_is_free
    }

    add_tolls(stop, proof_only(later), proof_only(old tolls), edit tolls, first, twice, is_odd)
    (all, fewer) = (counts(wait, found, with_all), counts(wait, found, with_fewer))
    proof block_is_counted(stop, later, first, wait, found, most_help, with_all, all)
    proof block_is_counted(stop, later, first, wait, found, most_help - 1, with_fewer, fewer)
    if stop.has_up {
      store_mixed(edit sooner, 2 * first, all, fewer)
      if stop.has_left {
        fewest = counts(wait, found, with_none)
        proof block_is_counted(stop, later, first, wait, found, 0, with_none, fewest)
        store_mixed(edit sooner, half + 2 * first, fewer, fewest)
      }
    } else {
      store(edit sooner, first, all)
      if stop.has_left { store(edit sooner, half + first, fewer) }
    }
  }
}

// Adds the Tolls of a block of fronts to their half of each byte.
inline fn add_tolls(
  stop: Stop,
  later: ProofOnly<List<u8>>,
  blank: ProofOnly<List<u8>>,
  edit tolls: [u8],
  first: Size,
  twice: [u8; block],
  is_odd: Bool,
) {
  proved require has_stepped_tolls(stop, later, blank, tolls, is_odd, first)
  proved require every k in 0..block { twice[k] == 17 * byte_tolls(stop, later, first + k) }
  claim has_stepped_tolls(stop, later, blank, tolls, is_odd, first + min(1 << stop.passing, block))

  (count, stored) = (u8(min(1 << stop.passing, block)), if is_odd { u8(0xf0) } else { 0x0f })
  var packed = load(tolls, first)
  for k in 0..block {
    invariant every i in 0..block {
      packed[i]
        == if i < min(k, count) {
          with_tolls(tolls[first + i], byte_tolls(stop, later, first + i), is_odd)
        } else {
          tolls[first + i]
        }
    }

    packed[k] |= twice[k] & (if u8(k) < count { stored } else { 0 })
  }

  store(edit tolls, first, packed)
}

// Returns the flags of which any one spares a seed to a spot that's `short` of its need.
fn ways_out(stop: Stop, short: Int) -> u8 {
  if short <= 0 { return none_is_free }
  if short == 1 {
    return u8(stop.has_down) * down_is_free + u8(stop.has_right) * right_is_free
  }

  if short == 2 and stop.has_down and stop.has_right { both_are_free } else { 0 }
}

inline fn counts(wait: [u8; block], found: [u8; block], ways: u8) -> [u8; block] {
  claim every k in 0..block {
    result[k] == if found[k] & ways == 0 { wait[k] +% 1 } else { wait[k] }
  }

  var row = [u8(0); block]
  for k in 0..block {
    row[k] = if found[k] & ways == 0 { wait[k] +% 1 } else { wait[k] }
  }

  row
}

inline fn load(bytes: [u8], at: Size) -> [u8; block] {
  claim at + block <= bytes.size and every k in 0..block { result[k] == bytes[at + k] }

  part = bytes[at..at + block]
  var row = [u8(0); block]
  for k in 0..block { row[k] = part[k] }
  row
}

inline fn store(edit bytes: [u8], at: Size, row: [u8; block]) {
  claim at + block <= bytes.size and every i in 0..bytes.size {
    bytes[i] == if at <= i < at + block { row[i - at] } else { (old bytes)[i] }
  }

  edit part = bytes[at..at + block]
  for k in 0..block { part[k] = row[k] }
}

inline fn store_mixed(edit bytes: [u8], at: Size, even: [u8; block], odd: [u8; block]) {
  claim at + 2 * block <= bytes.size and every i in 0..bytes.size {
    if not (at <= i < at + 2 * block) { bytes[i] == (old bytes)[i] }
  }

  claim every k in 0..block {
    bytes[at + 2 * k] == even[k] and bytes[at + 2 * k + 1] == odd[k]
  }

  edit part = bytes[at..at + 2 * block]
  for k in 0..block {
    part[2 * k] = even[k]
    part[2 * k + 1] = odd[k]
  }
}
