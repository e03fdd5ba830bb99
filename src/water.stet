// What's left of a basin after some seeds have spread as far as they can. The search only cares
// where the ice ends up, so it ignores rounds, and freezes cells in whatever order is quickest.
part proofs/water

import ./basin { Basin, Spot }
import ./plans { beside, fewest_seeds, is_earlier, is_linked, rival }
import ./pond { Threshold }

pub type Water {
  // How many more frozen neighbors each spot needs. Ice and the outside have 0.
  pub readonly needs: List<Threshold>,
  pub readonly size: Int,
  // Scratch space for `seed`.
  fresh_ice: List<Spot> = [],
}

// Whether the rival freezes this water too, by just those of its seeds that are in it.
pub spec fn Water.is_fair(self, basin: Basin) -> Bool {
  is_linked(basin)
    and @needs.size == basin.needs.size
    and @needs[basin.cells.size] == 0
    and @size == @needs.count(need => need != 0)
    and @fresh_ice.is_empty()
    and every spot in 0..basin.cells.size { is_helped_in(basin, @needs, [], spot) }
}

pub spec fn Water.holds(self, spot: Int) -> Bool { is_wet(@needs, spot) }

pub spec fn Water.need_of(self, spot: Int) -> Int { @needs.get(spot) else 0 }

pub spec fn Water.is_within(self, other: Water) -> Bool {
  every spot in 0..@needs.size {
    if @holds(spot) { other.holds(spot) }
  }
}

// The rival's seeds that are in this water.
pub spec fn Water.rival_seeds(self, basin: Basin) -> [Int] {
  opaque

  claim result.all_distinct(spot => spot)
  claim every spot in result {
    0 <= spot < basin.cells.size and @holds(spot) and rival(basin)[spot] == 0
  }

  claim every spot in 0..basin.cells.size {
    if @holds(spot) and rival(basin)[spot] == 0 { result.has(spot) }
  }

  range_list(0, basin.cells.size).filter(spot => @holds(spot) and rival(basin)[spot] == 0)
}

// Any water that's left is a pocket, so the rival has a seed in it.
pub proof fn Water.takes_a_seed(self, basin: Basin) {
  require @is_fair(basin), @size != 0
  claim @rival_seeds(basin).size > 0

  if @needs.find_where(need => need != 0) is some(spot) { traces_to_a_seed(self, basin, spot) }
}

pub proof fn every_basin_takes_a_seed(basin: Basin) {
  require is_linked(basin)
  claim fewest_seeds(basin) > 0

  water = Water { needs: basin.needs, size: basin.cells.size }
  all_water_is_fair(water, basin)
  water.takes_a_seed(basin)
}

pub fn Water.new(basin: Basin) -> Water {
  claim if is_linked(basin) {
    result.is_fair(basin) and result.needs == basin.needs and result.size == basin.cells.size
  }

  claim if is_linked(basin) { result.rival_seeds(basin).size == fewest_seeds(basin) }

  water = Water { needs: basin.needs, size: basin.size() }
  proof if is_linked(basin) { all_water_is_fair(water, basin) }
  water
}

pub fn Water.has(self, spot: Spot) -> Bool { @needs[spot] != 0 }

pub fn Water.is_gone(self) -> Bool { @size == 0 }

// Returns the spots that are still water, in reading order.
pub fn Water.spots(self) -> List<Spot> {
  claim every spot in result { @holds(spot) }
  claim every spot in 0..@needs.size {
    if @holds(spot) {
      any each in result { each == spot }
    }
  }

  claim result.all_distinct(spot => spot)

  var spots = List.filled(@size + 1, Spot(0)), count = 0
  for spot, need in @needs {
    invariant 0 <= count <= spots.size

    spots[count] = Spot(spot)
    count += Int(need != 0)
  }

  spots.truncate(count)
  spots
}

// Freezes a spot, and all that follows from it.
pub fn Water.seed(edit self, basin: Basin, spot: Spot) {
  claim if (old self).is_fair(basin) { @is_fair(basin) }
  claim @is_within(old self)

  spec was_fair = @is_fair(basin)
  if not @has(spot) { return }
  @needs[spot] = 0
  @fresh_ice.push(spot)
  while @fresh_ice.pop() is some(ice) {
    invariant @needs.size == (old @needs).size and @is_within(old self)
    invariant if was_fair {
      @size == @needs.count(need => need != 0) + @fresh_ice.size
        and every each in 0..basin.cells.size { is_helped_in(basin, @needs, @fresh_ice, each) }
    }

    @size -= 1
    for side, other in basin.neighbors[ice] {
      invariant @needs.size == (old @needs).size and @is_within(old self)
      invariant if was_fair {
        @size == @needs.count(need => need != 0) + @fresh_ice.size
          and every each in 0..basin.cells.size {
            is_helped_while(basin, @needs, @fresh_ice, ice, side, each)
          }
      }

      need = @needs[other]
      @needs[other] = need - u8(need != 0)
      if need == 1 { @fresh_ice.push(other) }
    }
  }
}

pub fn Water.after(basin: Basin, seeds: [Spot]) -> Water {
  claim if is_linked(basin) { result.is_fair(basin) }

  var water = Water.new(basin)
  for spot in seeds { water.seed(basin, spot) }
  water
}

// The water's debt is the sum of its needs, less the pairs of its spots that touch. In each pair,
// only the spot that freezes later gets any help from the other. So the needs of the seeds, which
// get no help, have to add up to at least the debt.
pub fn Water.debt(self, basin: Basin) -> Int {
  claim if @is_fair(basin) { result <= @rival_seeds(basin).sum(spot => @need_of(spot)) }

  var debt = 0
  for spot, [_, _, right, down] in basin.neighbors {
    if @needs[spot] != 0 {
      debt += Int(@needs[spot]) - Int(@has(right)) - Int(@has(down))
    }
  }

  proof if @is_fair(basin) { seeds_pay_the_debt(self, basin) }
  debt
}
