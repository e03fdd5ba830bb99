// Counts how many seeds a position takes at least, from what any solution has to do: touch each of
// the known pockets, and pay the water's debt.
//
// Put a price on each of those demands. A solution earns all of the prices, so if no seed can earn
// more than 1, it has at least as many seeds as the prices add up to. Any prices at all give a true
// bound. Good ones are found with floats, but the bound is worked out in whole numbers, so rounding
// can't overstate it.
part proofs/demands

import ./basin { Basin, Spot }
import ./plans { rival }
import ./pond { Threshold }
import ./water { Water }

// Whole-number prices are in these parts of a seed.
const unit = 1 << 20

// A pocket is forgotten when it has had no price in this many positions in a row.
const most_idle = 8

// How much faster the shares move than the prices. This was chosen by timing.
const share_speed: F32 = 2.0

type KnownPocket { spots: List<Spot>, price: F32 = 0.0, idle_count: Int = 0 }

// A known pocket that no seed has touched. Its allowed spots are members[start..end].
type OpenPocket { known: Size, start: Size, end: Size }

pub type Demands {
  // These are kept from one position to the next, where they're a good first guess.
  known: List<KnownPocket> = [],
  debt_price: F32 = 0.0,
  // How much of a seed each spot would get, if seeds could be divided.
  pub readonly shares: List<F32>,
  // These describe the position that was loaded last. A spot that isn't allowed needs 0 here.
  allowed: List<Spot> = [],
  needs: List<Threshold>,
  debt: Int = 0,
  open: List<OpenPocket> = [],
  members: List<Spot> = [],
  // The rival's seeds in its water, for the proof.
  pub readonly rival_seeds: ProofOnly<List<Int>> = proof_only([]),
  // In units that take about as long as those of Trials.
  pub readonly work: Int = 0,
}

// Whether the rival has a seed in each known pocket.
pub spec fn Demands.is_fair(self, basin: Basin) -> Bool {
  every pocket in @known { is_touched(basin, pocket.spots) }
}

pub spec fn is_touched(basin: Basin, spots: [Spot]) -> Bool {
  any spot in spots { spot < basin.cells.size and rival(basin)[spot] == 0 }
}

// Whether all of the rival's seeds in this water are allowed.
pub spec fn lets_rival(basin: Basin, water: Water, allowed: [Spot]) -> Bool {
  every seed in water.rival_seeds(basin) { has_spot(allowed, seed) }
}

pub spec fn has_spot(spots: [Spot], spot: Int) -> Bool {
  any each in spots { each == spot }
}

pub spec fn has_any(spots: [Spot], seeds: [Int]) -> Bool {
  any spot in spots { seeds.has(spot) }
}

// Whether the rival meets all that the loaded position demands.
pub spec fn Demands.is_met(self) -> Bool {
  @rival_seeds.all_distinct(seed => seed)
    and (every seed in @rival_seeds { has_spot(@allowed, seed) and need_at(@needs, seed) > 0 })
    and @debt <= @rival_seeds.sum(seed => need_at(@needs, seed))
    and every open in @open { is_open_to(@rival_seeds, @members, open) }
}

pub fn Demands.new(basin: Basin) -> Demands {
  claim result.is_fair(basin)

  Demands {
    shares: List.filled(basin.size(), F32(0)),
    needs: List.filled(basin.size(), Threshold(0)),
  }
}

// Turns to a position in which only the `allowed` spots of the water may be seeds.
pub fn Demands.load(edit self, basin: Basin, water: Water, allowed: [Spot]) {
  require not allowed.is_empty()
  spec was_fair = (old self).is_fair(basin) and water.is_fair(basin)
  claim @rival_seeds == water.rival_seeds(basin)
  claim if was_fair { @is_fair(basin) }
  claim if was_fair and lets_rival(basin, water, allowed) { @is_met() }

  @rival_seeds = proof_only(water.rival_seeds(basin))
  @allowed.clear()
  @allowed.extend(allowed)
  @needs.fill(0)
  for at, spot in allowed {
    invariant every i in 0..at {
      @needs.get(allowed[i]) is some(need) and need == water.need_of(allowed[i])
    }

    @needs[spot] = water.needs[spot]
  }

  @debt = water.debt(basin)
  @known.retain(pocket => pocket.idle_count < most_idle)
  @open.clear()
  @members.clear()
  for at in 0..@known.size {
    invariant if was_fair { @is_fair(basin) }
    invariant if was_fair and lets_rival(basin, water, allowed) { @is_met() }

    edit pocket = @known[at]
    if pocket.spots.all(spot => water.has(spot)) {
      pocket.idle_count = if pocket.price > 0.0 { 0 } else { pocket.idle_count + 1 }
      @open_pocket(at)
    }
  }

  @work += 2 * @known.size
}

// The pocket has to be inside the loaded position's water.
pub fn Demands.add_pocket(edit self, take spots: List<Spot>) {
  claim every basin: Basin {
    if (old self).is_fair(basin) and is_touched(basin, spots) { @is_fair(basin) }
  }

  claim if (old self).is_met() and has_any(spots, @rival_seeds) { @is_met() }

  @known.push(KnownPocket { spots })
  @open_pocket(@known.size - 1)
}

fn Demands.open_pocket(edit self, known: Size) {
  claim if (old self).is_met() and has_any(@known[known].spots, @rival_seeds) { @is_met() }

  start = @members.size
  for spot in @known[known].spots {
    if @needs[spot] != 0 { @members.push(spot) }
  }

  @open.push(OpenPocket { known, start, end: @members.size })
}

// Returns the allowed spots of the untouched pocket that has the fewest.
pub fn Demands.tightest_pocket(self) -> [Spot]? {
  claim if @is_met() and result is some(spots) { has_any(spots, @rival_seeds) }

  open = try @open.min_by(open => open.end - open.start)
  @members[open.start..open.end]
}

// In each step, a spot's share grows if it earns more than 1, and a demand's price grows if the
// shares don't meet it. This is the Chambolle-Pock method for the linear program.
pub fn Demands.adjust_prices(edit self, step_count: Size) {
  claim @has_same_demands(old self)

  var earnings = List.filled(@shares.size, F32(0)), rates = @needs.map(need => F32(need))
  for open in @open {
    for spot in @members[open.start..open.end] {
      earnings[spot] += @known[open.known].price
      rates[spot] += 1.0
    }
  }

  // Whatever is tied to many others has to take smaller steps.
  for spot in @allowed { rates[spot] = share_speed / rates[spot] }
  debt_rate = 1.0 / (share_speed * F32(@allowed.sum(spot => Int(@needs[spot]))))
  var forecasts = List.filled(@shares.size, F32(0))
  for _ in 0..step_count {
    var paid: F32 = 0.0
    for spot in @allowed {
      (need, before) = (F32(@needs[spot]), @shares[spot])
      profit = earnings[spot] + @debt_price * need - 1.0
      after = (before + rates[spot] * profit).clamp(0.0, 1.0)
      (@shares[spot], forecasts[spot], earnings[spot]) = (after, 2.0 * after - before, 0.0)
      paid += need * forecasts[spot]
    }

    @debt_price = max(@debt_price + debt_rate * (F32(@debt) - paid), 0.0)
    for open in @open {
      members = @members[open.start..open.end]
      var unmet: F32 = 1.0
      for spot in members { unmet -= forecasts[spot] }
      edit price = @known[open.known].price
      price = max(price + unmet / (share_speed * F32(max(members.size, 1))), 0.0)
      if price > 0.0 {
        for spot in members { earnings[spot] += price }
      }
    }
  }

  @work += step_count * (@members.size + 2 * @allowed.size) / 8
}

// A solution has at least `total` parts of a seed. A seed that earns less than a whole one adds the
// difference.
pub type Bound { total: Int, earnings: List<Int> }

// Whether the bound neither overstates these seeds nor rules out any of them.
pub spec fn Bound.is_true_of(self, seeds: [Int]) -> Bool {
  @total <= seeds.size * unit
    and every seed in seeds { @total + unit - earned(@earnings, seed) <= seeds.size * unit }
}

pub fn Demands.bound(self) -> Bound {
  spec seeds = @rival_seeds
  claim if @is_met() { result.is_true_of(seeds) }

  debt_price = whole_price(@debt_price)
  var total = debt_price * @debt, earnings = @needs.map(need => debt_price * need)
  proof if @is_met() { debt_is_earned(@needs, seeds, earnings, debt_price, @debt) }
  for open in @open {
    price = whole_price(@known[open.known].price)
    total += price
    for at, spot in @members[open.start..open.end] {
      invariant if @is_met() {
        is_paid = any i in open.start..open.start + at { seeds.has(@members[i]) }
        total - (if is_paid { 0 } else { price }) <= seeds.sum(seed => earned(earnings, seed))
      }

      proof one_spot_earns(seeds, earnings, spot, price)
      earnings[spot] += price
    }
  }

  // A spot can only be seeded once, so what it earns above 1 only has to be taken off once.
  spec all_prices = total
  for at, spot in @allowed {
    invariant total == all_prices - @allowed[..at].sum(each => excess(earnings, each))

    total -= max(earnings[spot] - unit, 0)
  }

  proof if @is_met() {
    excess_is_taken_off(seeds, @allowed, earnings)
    no_seed_earns_more(seeds, earnings)
  }

  Bound { total, earnings }
}

// The bound is true for any price that isn't negative, so clamping one does no harm.
fn whole_price(price: F32) -> Int { (F64(price) * F64(unit)).to_int_clamped(0, 4 * unit) }

pub fn Bound.fewest_seeds(self) -> Int { @total.ceil_div(unit) }

// Whether a solution with at most this many seeds might have one on this spot.
pub fn Bound.allows(self, spot: Spot, seed_count: Int) -> Bool {
  @total + max(unit - @earnings[spot], 0) <= seed_count * unit
}
