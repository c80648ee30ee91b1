part of tariff

// The bill falls while it's worth raising the commitment, and never falls after that.
proof fn turning_point_is_cheapest(tariff: Tariff, load: [Int], best: Int, other: Int) {
  require best >= 0 and other >= 0
  require not tariff.is_worth_raising(load, best)
  require best == 0 or tariff.is_worth_raising(load, best - 1)
  claim tariff.charge(load, best) <= tariff.charge(load, other)
  claim if other < best { tariff.charge(load, best) < tariff.charge(load, other) }

  level = if other >= best { best } else { best - 1 }
  busy_hours = load.count(servers => servers > level)
  slope = tariff.committed.units * load.size - tariff.on_demand.units * busy_hours
  overflow_is_convex(load, best, other, level)
  prove (other - best) * slope >= Int(other < best)
}

proof fn overflow_is_convex(load: [Int], from: Int, to: Int, level: Int) {
  require level == from or level == from - 1
  claim overflow(load, to)
    >= overflow(load, from) - (to - from) * load.count(servers => servers > level)

  if load.size > 0 { overflow_is_convex(load[..load.size - 1], from, to, level) }
}

proof fn idle_and_overflow_are_the_rest(load: [Int], commitment: Int) {
  claim load.sum(servers => max(commitment - servers, 0))
    == commitment * load.size - covered(load, commitment)
  claim overflow(load, commitment) == load.sum() - covered(load, commitment)

  if load.size > 0 {
    idle_and_overflow_are_the_rest(load[..load.size - 1], commitment)
  }
}
