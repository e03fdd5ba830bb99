// What's left of a basin after some seeds have spread as far as they can. The search only cares
// where the ice ends up, so it ignores rounds, and freezes cells in whatever order is quickest.
import ./basin { Basin, Spot }
import ./pond { Threshold }

pub type Water {
  // How many more frozen neighbors each spot needs. Ice and the outside have 0.
  pub readonly needs: List<Threshold>,
  pub readonly size: Int,
  // Scratch space for `seed`.
  fresh_ice: List<Spot> = [],
}

pub fn Water.new(basin: Basin) -> Water { Water { needs: basin.needs, size: basin.size() } }

pub fn Water.has(self, spot: Spot) -> Bool { @needs[spot] != 0 }

pub fn Water.is_gone(self) -> Bool { @size == 0 }

// Returns the spots that are still water, in reading order.
pub fn Water.spots(self) -> List<Spot> {
  var spots = List.filled(@size + 1, Spot(0)), count = 0
  for spot, need in @needs {
    spots[count] = Spot(spot)
    count += Int(need != 0)
  }

  spots.truncate(count)
  spots
}

// Freezes a spot, and all that follows from it.
pub fn Water.seed(edit self, basin: Basin, spot: Spot) {
  if not @has(spot) { return }
  @needs[spot] = 0
  @fresh_ice.push(spot)
  while @fresh_ice.pop() is some(ice) {
    @size -= 1
    for other in basin.neighbors[ice] {
      need = @needs[other]
      @needs[other] = need - u8(need != 0)
      if need == 1 { @fresh_ice.push(other) }
    }
  }
}

pub fn Water.after(basin: Basin, seeds: [Spot]) -> Water {
  var water = Water.new(basin)
  for spot in seeds { water.seed(basin, spot) }
  water
}

// The water's debt is the sum of its needs, less the pairs of its spots that touch. In each pair,
// only the spot that freezes later gets any help from the other. So the needs of the seeds, which
// get no help, have to add up to at least the debt.
pub fn Water.debt(self, basin: Basin) -> Int {
  var debt = 0
  for spot, [_, _, right, down] in basin.neighbors {
    if @needs[spot] != 0 {
      debt += Int(@needs[spot]) - Int(@has(right)) - Int(@has(down))
    }
  }

  debt
}
