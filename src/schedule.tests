import ./basin
import ./model { Mix, Side }
import ./planter { Planter }

type BasinCount = Int where 1 <= it <= 40

test "taking turns never replants for longer than a basin's share of the work would at once" (
  mix: Mix,
  side: Side,
  seed: Int,
  count: BasinCount,
  thousands: u8,
) {
  work = 1000 * Int(thousands)
  basins = basin.split(model.random_pond(mix, 10 + side, 20, seed)).basins
  largest = basins.max_by(basin => basin.size()) else return
  var attempts = List.filled(count, Attempt.new(largest, 0, none))
  _ = take_turns([largest], edit attempts, work, none, Gap.of([]))

  // A share is rounded up to a whole amount for each spot.
  var alone = Planter.new(largest)
  alone.improve(largest, 0, work.ceil_div(count).round_up(largest.size()))
  for attempt in attempts { expect attempt.planter.work() <= alone.work() }
}
