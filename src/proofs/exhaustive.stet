// Why the search never rules out a seed of the rival, while that could be within the floor.
part of exhaustive

spec fn Level.rival_count(self, basin: Basin) -> Int { @water.rival_seeds(basin).size }

spec fn Level.is_tidy(self, basin: Basin) -> Bool {
  @water.is_fair(basin)
    and @allowed.all_distinct(spot => spot)
    and every spot in @allowed { @water.holds(spot) }
}

// Whether the rival could be finished in each position as far as this one, with the seeds left.
spec fn is_in_reach(basin: Basin, floor: Int, levels: [Level], depth: Int) -> Bool {
  every at in 0..min(depth + 1, levels.size) { levels[at].rival_count(basin) + at <= floor }
}

spec fn are_sound(basin: Basin, floor: Int, levels: [Level]) -> Bool {
  (levels.size == 0 or levels[0].rival_count(basin) == fewest_seeds(basin))
    and (every level in levels { level.is_tidy(basin) })
    and (every at in 1..levels.size { levels[at].water.is_within(levels[at - 1].water) })
    and every at in 0..levels.size {
      if is_in_reach(basin, floor, levels, at) {
        lets_rival(basin, levels[at].water, levels[at].allowed)
      }
    }
}

spec fn Search.keeps_rival(self, basin: Basin) -> Bool {
  is_solvable(basin)
    and @demands.is_fair(basin)
    and @seeds.size == max(@levels.size - 1, 0)
    and are_sound(basin, @floor, @levels)
    and (@solution is not none or every level in @levels { level.water.size != 0 })
}

spec fn Search.is_under_way(self) -> Bool { @solution is none and @levels.size > 0 }

// Whether the latest position takes `count` seeds, which is more than are left, or else has ruled
// out one of the rival's.
spec fn Search.is_shown(self, basin: Basin, count: Int) -> Bool {
  level = @levels.last() else return false
  count > @floor - @seeds.size
    and (count <= level.rival_count(basin) or not lets_rival(basin, level.water, level.allowed))
}

proof fn needs_are_at_most(basin: Basin, level: Level, most: Int) {
  require lets_rival(basin, level.water, level.allowed)
  require every spot in level.allowed { level.water.need_of(spot) <= most }
  claim level.water.rival_seeds(basin).sum(spot => level.water.need_of(spot))
    <= most * level.rival_count(basin)
}

proof fn descent_keeps_rival(basin: Basin, floor: Int, levels: [Level], next: Level) {
  require levels.size > 0, are_sound(basin, floor, levels)

  spec last = levels[levels.size - 1]

  require next.is_tidy(basin), next.water.is_within(last.water)
  require every spot in last.allowed {
    if next.water.holds(spot) { next.allowed.has(spot) }
  }

  claim are_sound(basin, floor, levels + [next])

  prove every at in 0..levels.size + 1 {
    if is_in_reach(basin, floor, levels + [next], at) {
      is_in_reach(basin, floor, levels, min(at, levels.size - 1))
    }
  }
}

// The last position allows fewer spots than it did.
proof fn narrowing_keeps_rival(basin: Basin, floor: Int, levels: [Level], narrow: Level) {
  require levels.size > 0, are_sound(basin, floor, levels)

  spec depth = levels.size - 1

  require narrow.is_tidy(basin), narrow.water == levels[depth].water
  require if is_in_reach(basin, floor, levels, depth) {
    lets_rival(basin, narrow.water, narrow.allowed)
  }

  claim are_sound(basin, floor, levels.with_item_at(depth, narrow))
}

// If the last seed had frozen one of the rival's, the rival would still have been in reach.
proof fn retreat_keeps_rival(basin: Basin, floor: Int, levels: [Level], narrow: Level) {
  require levels.size > 1, are_sound(basin, floor, levels)

  spec depth = levels.size - 2
  spec failed = levels[depth + 1]

  require not is_in_reach(basin, floor, levels, depth + 1)
  require narrow.is_tidy(basin), narrow.water == levels[depth].water
  require every spot in levels[depth].allowed {
    if failed.water.holds(spot) { narrow.allowed.has(spot) }
  }

  claim are_sound(basin, floor, levels[..depth] + [narrow])

  rest = levels[..depth + 1]

  if is_in_reach(basin, floor, rest, depth) {
    pigeonhole(failed.water.rival_seeds(basin), spot => spot, narrow.water.rival_seeds(basin))
  }

  narrowing_keeps_rival(basin, floor, rest, narrow)
}
