// Why every basin has a best plan.
part of plans

// A plan with a seed on reeds costs more than any without, and a list that isn't a plan costs most.
spec fn cost(basin: Basin, times: [Int]) -> Int {
  if not is_plan(basin, times) { return basin.cells.size + 2 }
  if keeps_off_reeds(basin, times) { times.count(time => time == 0) } else { basin.cells.size + 1 }
}

// Returns the cheapest list that starts with `chosen`, and goes on with a time up to `latest`.
spec fn best_from(basin: Basin, chosen: [Int], latest: Int) -> [Int] {
  opaque

  decreases (max(basin.cells.size - chosen.size, 0), max(latest, 0))

  if chosen.size >= basin.cells.size { return chosen }
  with_latest = best_from(basin, chosen + [latest], end_of_time - 1)
  if latest <= 0 { return with_latest }
  with_earlier = best_from(basin, chosen, latest - 1)
  if cost(basin, with_latest) < cost(basin, with_earlier) { with_latest } else { with_earlier }
}

proof fn best_from_is_best(basin: Basin, chosen: [Int], latest: Int, times: [Int]) {
  require is_plan(basin, times), chosen.size <= times.size, chosen == times[..chosen.size]
  require chosen.size == times.size or times[chosen.size] <= latest
  claim cost(basin, best_from(basin, chosen, latest)) <= cost(basin, times)
  decreases (max(basin.cells.size - chosen.size, 0), max(latest, 0))

  if chosen.size < times.size {
    if times[chosen.size] == latest {
      best_from_is_best(basin, chosen + [latest], end_of_time - 1, times)
    } else {
      best_from_is_best(basin, chosen, latest - 1, times)
    }
  }
}

proof fn seeding_everything_is_a_plan(basin: Basin) {
  claim is_plan(basin, best_from(basin, [], end_of_time - 1))

  best_from_is_best(basin, [], end_of_time - 1, basin.cells.map(_ => 0))
}
