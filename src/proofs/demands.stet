// Why the rival's seeds earn all of the prices.
part of demands

spec fn is_open_to(seeds: [Int], members: [Spot], open: OpenPocket) -> Bool {
  open.start <= open.end <= members.size and any i in open.start..open.end { seeds.has(members[i]) }
}

pub spec fn Demands.has_same_demands(self, other: Demands) -> Bool {
  @known.size == other.known.size
    and (every i in 0..@known.size { @known[i].spots == other.known[i].spots })
    and @allowed == other.allowed
    and @needs == other.needs
    and @debt == other.debt
    and @open == other.open
    and @members == other.members
}

spec fn earned(earnings: [Int], spot: Int) -> Int { earnings.get(spot) else 0 }

spec fn excess(earnings: [Int], spot: Int) -> Int { max(earned(earnings, spot) - unit, 0) }

spec fn need_at(needs: [u8], spot: Int) -> Int { needs.get(spot) else 0 }

proof fn debt_is_earned(needs: [u8], seeds: [Int], earnings: [Int], price: Int, debt: Int) {
  require price >= 0, debt <= seeds.sum(seed => need_at(needs, seed))
  require every seed in seeds { earned(earnings, seed) == price * need_at(needs, seed) }
  claim price * debt <= seeds.sum(seed => earned(earnings, seed))
  decreases seeds.size

  if seeds.last() is some(last) {
    debt_is_earned(needs, seeds[..seeds.size - 1], earnings, price, debt - need_at(needs, last))
  }
}

proof fn one_spot_earns(seeds: [Int], earnings: [Int], spot: Int, price: Int) {
  require price >= 0
  claim if 0 <= spot < earnings.size {
    seeds.sum(seed => earned(earnings.with_item_at(spot, earnings[spot] + price), seed))
      >= seeds.sum(seed => earned(earnings, seed)) + (if seeds.has(spot) { price } else { 0 })
  }

  decreases seeds.size

  if seeds.size > 0 {
    one_spot_earns(seeds[..seeds.size - 1], earnings, spot, price)
  }
}

proof fn excess_is_taken_off(seeds: [Int], allowed: [Spot], earnings: [Int]) {
  require seeds.all_distinct(seed => seed), every seed in seeds { has_spot(allowed, seed) }
  claim seeds.sum(seed => excess(earnings, seed)) <= allowed.sum(spot => excess(earnings, spot))
  decreases seeds.size

  if seeds.last() is some(last) and allowed.find_where(spot => spot == last) is some(at) {
    excess_is_taken_off(seeds[..seeds.size - 1], allowed.without(at), earnings)
  }
}

proof fn no_seed_earns_more(seeds: [Int], earnings: [Int]) {
  spec counted =
    seeds.sum(seed => earned(earnings, seed)) - seeds.sum(seed => excess(earnings, seed))
  claim counted <= seeds.size * unit
  claim every seed in seeds { counted + unit - earned(earnings, seed) <= seeds.size * unit }

  decreases seeds.size

  if seeds.size > 0 { no_seed_earns_more(seeds[..seeds.size - 1], earnings) }
}
