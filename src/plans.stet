// What it means to solve a basin, and how few seeds that takes. Nothing here runs: these are the
// terms in which the searches claim that their floors are true.
//
// Those proofs all follow one best plan, which is called the rival. A search may reject what it
// likes, as long as it never rejects the rival.
part proofs/plans

import ./basin { Basin }

// Whether a basin has water in each of its spots, and each link between them goes both ways.
pub spec fn is_linked(basin: Basin) -> Bool {
  size = basin.cells.size
  0 < size < 1 << 32
    and basin.neighbors.size == size
    and basin.is_reed.size == size
    and basin.needs.size == size + 1
    and basin.needs[size] == 0
    and (every spot in 0..size { basin.needs[spot] > 0 })
    and every spot in 0..size {
      every side in 0..4 {
        other = beside(basin, spot, side)
        other == size or (other < size and beside(basin, other, 3 - side) == spot)
      }
    }
}

pub spec fn beside(basin: Basin, spot: Int, side: Int) -> Int {
  is_there = 0 <= spot < basin.neighbors.size and 0 <= side < 4
  if is_there { basin.neighbors[spot][side] } else { basin.cells.size }
}

// A plan gives each spot a time. The seeds have 0, and every other spot has as many neighbors with
// an earlier time as it needs.
pub spec fn is_plan(basin: Basin, times: [Int]) -> Bool {
  times.size == basin.cells.size and every spot in 0..times.size {
    0 <= times[spot] < end_of_time and (times[spot] == 0 or is_helped(basin, times, spot))
  }
}

pub const end_of_time = 1 << 57

pub spec fn is_helped(basin: Basin, times: [Int], spot: Int) -> Bool {
  helpers = Int(is_earlier(times, beside(basin, spot, 0), spot))
    + Int(is_earlier(times, beside(basin, spot, 1), spot))
    + Int(is_earlier(times, beside(basin, spot, 2), spot))
    + Int(is_earlier(times, beside(basin, spot, 3), spot))
  helpers >= (basin.needs.get(spot) else 0)
}

pub spec fn is_earlier(times: [Int], a: Int, b: Int) -> Bool {
  0 <= a < times.size and 0 <= b < times.size and times[a] < times[b]
}

pub spec fn keeps_off_reeds(basin: Basin, times: [Int]) -> Bool {
  every spot in 0..times.size { times[spot] != 0 or basin.is_reed.get(spot) != true }
}

// Whether a basin has a plan that keeps off its reeds, so that the rival does.
pub spec fn is_solvable(basin: Basin) -> Bool {
  is_linked(basin) and keeps_off_reeds(basin, rival(basin))
}

// The best plan, as trying every list of times would find it.
pub spec fn rival(basin: Basin) -> [Int] {
  opaque

  claim is_plan(basin, result) by { seeding_everything_is_a_plan(basin) }

  best_from(basin, [], end_of_time - 1)
}

pub spec fn fewest_seeds(basin: Basin) -> Int { rival(basin).count(time => time == 0) }

pub proof fn no_plan_beats_the_rival(basin: Basin, times: [Int]) {
  require is_plan(basin, times), keeps_off_reeds(basin, times)
  claim fewest_seeds(basin) <= times.count(time => time == 0)
  claim keeps_off_reeds(basin, rival(basin))

  best_from_is_best(basin, [], end_of_time - 1, times)
}
