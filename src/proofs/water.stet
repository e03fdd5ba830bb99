// Why the rival still freezes the water that some other seeds have left.
part of water

spec fn is_wet(needs: [u8], spot: Int) -> Bool { 0 <= spot < needs.size and needs[spot] != 0 }

// Whether the rival freezes this neighbor first, and the spot's need doesn't count it yet.
spec fn is_help_to_come(
  basin: Basin,
  needs: [u8],
  fresh_ice: [Spot],
  spot: Int,
  side: Int,
) -> Bool {
  other = beside(basin, spot, side)
  is_earlier(rival(basin), other, spot)
    and (is_wet(needs, other) or any ice in fresh_ice { ice == other })
}

spec fn is_helped_in(basin: Basin, needs: [u8], fresh_ice: [Spot], spot: Int) -> Bool {
  is_helped_while(basin, needs, fresh_ice, 0, 4, spot)
}

// The same, when only the first `told` of the neighbors of `ice` have counted it.
spec fn is_helped_while(
  basin: Basin,
  needs: [u8],
  fresh_ice: [Spot],
  ice: Int,
  told: Int,
  spot: Int,
) -> Bool {
  helpers = Int(
    is_help_to_come(basin, needs, fresh_ice, spot, 0)
      or (told <= 3 and beside(basin, spot, 0) == ice)
  )
    + Int(
      is_help_to_come(basin, needs, fresh_ice, spot, 1)
        or (told <= 2 and beside(basin, spot, 1) == ice)
    )
    + Int(
      is_help_to_come(basin, needs, fresh_ice, spot, 2)
        or (told <= 1 and beside(basin, spot, 2) == ice)
    )
    + Int(
      is_help_to_come(basin, needs, fresh_ice, spot, 3)
        or (told <= 0 and beside(basin, spot, 3) == ice)
    )
  rival(basin).get(spot) == 0 or helpers >= (needs.get(spot) else 0)
}

proof fn all_water_is_fair(water: Water, basin: Basin) {
  require is_linked(basin), water.needs == basin.needs, water.size == basin.cells.size
  require water.fresh_ice.is_empty()
  claim water.is_fair(basin)
  claim water.rival_seeds(basin).size == fewest_seeds(basin)

  prove water.needs[..water.size].count(need => need != 0) == water.size

  unfold water.rival_seeds(basin)
}

// A spot that isn't a seed has an earlier neighbor, and that can't go on forever.
proof fn traces_to_a_seed(water: Water, basin: Basin, spot: Int) {
  require water.is_fair(basin), 0 <= spot < basin.cells.size, water.holds(spot)
  claim water.rival_seeds(basin).size > 0
  decreases rival(basin)[spot]

  if is_help_to_come(basin, water.needs, [], spot, 0) {
    traces_to_a_seed(water, basin, beside(basin, spot, 0))
  }

  if is_help_to_come(basin, water.needs, [], spot, 1) {
    traces_to_a_seed(water, basin, beside(basin, spot, 1))
  }

  if is_help_to_come(basin, water.needs, [], spot, 2) {
    traces_to_a_seed(water, basin, beside(basin, spot, 2))
  }

  if is_help_to_come(basin, water.needs, [], spot, 3) {
    traces_to_a_seed(water, basin, beside(basin, spot, 3))
  }
}
