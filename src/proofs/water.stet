// Why the rival still freezes the water that some other seeds have left.
part of water

spec fn is_wet(needs: [u8], spot: Int) -> Bool { 0 <= spot < needs.size and needs[spot] != 0 }

// Whether the rival freezes this neighbor first, and the spot's need doesn't count it yet.
spec fn is_help_to_come(
  basin: Basin,
  needs: [u8],
  fresh_ice: [Spot],
  spot: Int,
  side: Int,
) -> Bool {
  other = beside(basin, spot, side)
  is_earlier(rival(basin), other, spot)
    and (is_wet(needs, other) or any ice in fresh_ice { ice == other })
}

spec fn is_helped_in(basin: Basin, needs: [u8], fresh_ice: [Spot], spot: Int) -> Bool {
  is_helped_while(basin, needs, fresh_ice, 0, 4, spot)
}

// The same, when only the first `told` of the neighbors of `ice` have counted it.
spec fn is_helped_while(
  basin: Basin,
  needs: [u8],
  fresh_ice: [Spot],
  ice: Int,
  told: Int,
  spot: Int,
) -> Bool {
  helpers = Int(
    is_help_to_come(basin, needs, fresh_ice, spot, 0)
      or (told <= 3 and beside(basin, spot, 0) == ice)
  )
    + Int(
      is_help_to_come(basin, needs, fresh_ice, spot, 1)
        or (told <= 2 and beside(basin, spot, 1) == ice)
    )
    + Int(
      is_help_to_come(basin, needs, fresh_ice, spot, 2)
        or (told <= 1 and beside(basin, spot, 2) == ice)
    )
    + Int(
      is_help_to_come(basin, needs, fresh_ice, spot, 3)
        or (told <= 0 and beside(basin, spot, 3) == ice)
    )
  rival(basin).get(spot) == 0 or helpers >= (needs.get(spot) else 0)
}

proof fn all_water_is_fair(water: Water, basin: Basin) {
  require is_linked(basin), water.needs == basin.needs, water.size == basin.cells.size
  require water.fresh_ice.is_empty()
  claim water.is_fair(basin)
  claim water.rival_seeds(basin).size == fewest_seeds(basin)

  prove water.needs[..water.size].count(need => need != 0) == water.size

  unfold water.rival_seeds(basin)
}

// A spot that isn't a seed has an earlier neighbor, and that can't go on forever.
proof fn traces_to_a_seed(water: Water, basin: Basin, spot: Int) {
  require water.is_fair(basin), 0 <= spot < basin.cells.size, water.holds(spot)
  claim water.rival_seeds(basin).size > 0
  decreases rival(basin)[spot]

  if is_help_to_come(basin, water.needs, [], spot, 0) {
    traces_to_a_seed(water, basin, beside(basin, spot, 0))
  }

  if is_help_to_come(basin, water.needs, [], spot, 1) {
    traces_to_a_seed(water, basin, beside(basin, spot, 1))
  }

  if is_help_to_come(basin, water.needs, [], spot, 2) {
    traces_to_a_seed(water, basin, beside(basin, spot, 2))
  }

  if is_help_to_come(basin, water.needs, [], spot, 3) {
    traces_to_a_seed(water, basin, beside(basin, spot, 3))
  }
}

spec fn Water.debt_of(self, basin: Basin, spot: Int) -> Int {
  if not @holds(spot) { return 0 }
  @need_of(spot) - Int(@holds(beside(basin, spot, 2))) - Int(@holds(beside(basin, spot, 3)))
}

// Returns 1 if the spot and its neighbor on this side are water, and the neighbor freezes first.
spec fn Water.help_from(self, basin: Basin, spot: Int, side: Int) -> Int {
  Int(@holds(spot) and is_help_to_come(basin, @needs, [], spot, side))
}

// The same, if the spot freezes first.
spec fn Water.help_to(self, basin: Basin, spot: Int, side: Int) -> Int {
  other = beside(basin, spot, side)
  Int(@holds(spot) and @holds(other) and is_earlier(rival(basin), spot, other))
}

proof fn sum_of_one(size: Int, at: Int, value: Int) {
  claim range_list(0, size).sum(each => if each == at { value } else { 0 })
    == if 0 <= at < size { value } else { 0 }
}

// All the help that comes from one side is given to the opposite side.
proof fn help_is_given(water: Water, basin: Basin, side: Int) {
  require water.is_fair(basin), 0 <= side < 4

  spec spots = range_list(0, basin.cells.size)
  claim spots.sum(spot => water.help_from(basin, spot, side))
    == spots.sum(spot => water.help_to(basin, spot, 3 - side))

  prove every spot in spots {
    water.help_from(basin, spot, side)
      == spots.sum(other => water.help_between(basin, side, spot, other))
  } by {
    sum_of_one(basin.cells.size, beside(basin, spot, side), water.help_from(basin, spot, side))
  }

  prove every other in spots {
    water.help_to(basin, other, 3 - side)
      == spots.sum(spot => water.help_between(basin, side, spot, other))
  } by {
    sum_of_one(
      basin.cells.size,
      beside(basin, other, 3 - side),
      water.help_to(basin, other, 3 - side),
    )
    sum_same(
      spots,
      spot => water.help_between(basin, side, spot, other),
      spot => if spot == beside(basin, other, 3 - side) {
        water.help_to(basin, other, 3 - side)
      } else {
        0
      },
    )
  }

  sum_by_rows_or_columns(
    spots,
    spots,
    (spot, other) => water.help_between(basin, side, spot, other),
    spot => water.help_from(basin, spot, side),
    other => water.help_to(basin, other, 3 - side),
  )
}

spec fn Water.help_between(self, basin: Basin, side: Int, spot: Int, other: Int) -> Int {
  if other == beside(basin, spot, side) { @help_from(basin, spot, side) } else { 0 }
}

proof fn debt_is_paid_up_to(water: Water, basin: Basin, end: Int) {
  require water.is_fair(basin), 0 <= end <= basin.cells.size

  spec spots = range_list(0, end)
  claim spots.sum(spot => water.debt_of(basin, spot))
      + spots.sum(spot => water.help_to(basin, spot, 3))
      + spots.sum(spot => water.help_to(basin, spot, 2))
    <= spots
        .filter(spot => water.holds(spot) and rival(basin)[spot] == 0)
        .sum(spot => water.need_of(spot))
      + spots.sum(spot => water.help_from(basin, spot, 0))
      + spots.sum(spot => water.help_from(basin, spot, 1))

  decreases end

  if end > 0 {
    debt_is_paid_up_to(water, basin, end - 1)
    prove is_helped_in(basin, water.needs, [], end - 1)
  }
}

proof fn seeds_pay_the_debt(water: Water, basin: Basin) {
  require water.is_fair(basin)
  claim range_list(0, basin.cells.size).sum(spot => water.debt_of(basin, spot))
    <= water.rival_seeds(basin).sum(spot => water.need_of(spot))

  debt_is_paid_up_to(water, basin, basin.cells.size)
  help_is_given(water, basin, 0)
  help_is_given(water, basin, 1)
  unfold water.rival_seeds(basin)
}
