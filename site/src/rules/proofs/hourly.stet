part of hourly

proof fn counts_add_up(load: [Int], level: Int) {
  claim load.count(it => it > level - 1)
    == load.count(it => it > level) + load.count(it => it == level)
}

proof fn busy_total_is_bounded(load: [Int], hourly: [Cents], most: Cents) {
  require hourly.size == load.size and every price in hourly { 0 <= price <= most }
  claim busy_total(load, hourly) <= hourly.sum()
  claim busy_total(load, hourly) <= most * load.count(servers => servers > 0)

  last = load.size - 1
  if last >= 0 { busy_total_is_bounded(load[..last], hourly[..last], most) }
}

proof fn less_load_costs_less(less: [Int], more: [Int], hourly: [Cents]) {
  require less.size == hourly.size and more.size == hourly.size
  require every hour in 0..hourly.size { less[hour] <= more[hour] and hourly[hour] >= 0 }
  claim cost_of(less, hourly) <= cost_of(more, hourly)

  last = hourly.size - 1
  if last >= 0 {
    less_load_costs_less(less[..last], more[..last], hourly[..last])
  }
}

proof fn group_runs_no_more_than_company(usage: Usage, group: groups.Group) {
  claim every hour in 0..usage.hours {
    0 <= usage.load_of(group)[hour] <= usage.company_load()[hour]
  } by {
    groups.part_is_at_most_all(group, usage.rows.map(row => row[hour]))
  }
}

// It's the same to add up by divisions as by hours.
proof fn group_pays_for_its_load(
  usage: Usage,
  group: groups.Group,
  hourly: [Cents],
  repeats: Int,
  bills: [Cents],
) {
  require hourly.size == usage.hours and bills.size == usage.rows.size
  require every at in 0..bills.size { bills[at] == cost_of(usage.rows[at], hourly) * repeats }
  claim groups.sum_over(group, bills) == cost_of(usage.load_of(group), hourly) * repeats

  first_hours_add_up(usage, group, hourly, usage.hours)
  sum_scaled(
    range_list(0, bills.size),
    repeats,
    at => groups.amount_if_member(
      group,
      usage.rows.map(row => cost_until(usage.hours, row, hourly)),
      at,
    ),
    at => groups.amount_if_member(group, bills, at),
  )
}

spec fn cost_until(end: Int, load: [Int], hourly: [Cents]) -> Cents {
  range_list(0, end).sum(hour => (load.get(hour) else 0) * (hourly.get(hour) else 0))
}

proof fn first_hours_add_up(usage: Usage, group: groups.Group, hourly: [Cents], end: Int) {
  require hourly.size == usage.hours and 0 <= end <= usage.hours
  decreases end
  claim groups.sum_over(group, usage.rows.map(row => cost_until(end, row, hourly)))
    == cost_until(end, usage.load_of(group), hourly)

  if end > 0 {
    first_hours_add_up(usage, group, hourly, end - 1)
    sum_over_is_linear(
      group,
      usage.rows.map(row => cost_until(end - 1, row, hourly)),
      usage.rows.map(row => row[end - 1]),
      hourly[end - 1],
      usage.rows.map(row => cost_until(end, row, hourly)),
    )
  }
}

proof fn sum_over_is_linear(
  group: groups.Group,
  base: [Int],
  step: [Int],
  times: Int,
  both: [Int],
) {
  require base.size == both.size and step.size == both.size
  require every at in 0..both.size { both[at] == base[at] + step[at] * times }
  claim groups.sum_over(group, both)
    == groups.sum_over(group, base) + groups.sum_over(group, step) * times

  all = range_list(0, both.size)
  sum_scaled(
    all,
    times,
    at => groups.amount_if_member(group, step, at),
    at => groups.amount_if_member(group, both, at) - groups.amount_if_member(group, base, at),
  )
}

// The servers within a commitment cost at most their committed price, and the rest at most on
// demand.
proof fn no_commitment_is_cheaper(
  terms: Tariff,
  load: [Int],
  hourly: [Cents],
  own: [Int],
  commitment: Size,
) {
  require hourly.size == load.size and own.size == load.size
  require every hour in 0..load.size {
    0 <= own[hour] <= load[hour] and 0 <= hourly[hour] <= terms.on_demand.units
  }

  require busy_total(load, hourly) <= terms.committed.units * load.size
  claim cost_of(own, hourly) * terms.repeats <= terms.charge(own, commitment)

  cost_splits_at_commitment(load, hourly, own, commitment, terms.on_demand.units)
}

proof fn cost_splits_at_commitment(
  load: [Int],
  hourly: [Cents],
  own: [Int],
  commitment: Size,
  most: Cents,
) {
  require hourly.size == load.size and own.size == load.size
  require every hour in 0..load.size { 0 <= own[hour] <= load[hour] and 0 <= hourly[hour] <= most }
  claim cost_of(own, hourly)
    <= commitment * busy_total(load, hourly) + most * overflow(own, commitment)

  last = load.size - 1
  if last >= 0 {
    cost_splits_at_commitment(load[..last], hourly[..last], own[..last], commitment, most)
    prove own[last] * hourly[last]
      <= commitment * hourly[last] + most * max(own[last] - commitment, 0)
  }
}

proof fn prices_cover_the_charge(terms: Tariff, load: [Int], hourly: [Cents], commitment: Size) {
  require are_prices_by(commitment, hourly, terms, load) and every servers in load { servers >= 0 }
  claim cost_of(load, hourly) * terms.repeats == terms.charge(load, commitment)

  cost_is_exact_at_commitment(load, hourly, commitment, terms.on_demand.units)
}

proof fn cost_is_exact_at_commitment(load: [Int], hourly: [Cents], commitment: Int, most: Cents) {
  require hourly.size == load.size
  require every hour in 0..load.size {
    (if load[hour] > commitment { hourly[hour] == most })
      and (if load[hour] < commitment { hourly[hour] == 0 })
  }

  claim cost_of(load, hourly) == commitment * hourly.sum() + most * overflow(load, commitment)

  last = load.size - 1
  if last >= 0 {
    cost_is_exact_at_commitment(load[..last], hourly[..last], commitment, most)
  }
}
