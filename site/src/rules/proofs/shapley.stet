part of shapley

// Swapping the two in every group pairs each term of a's value with one of b's that's no less.
proof fn less_use_adds_less(market: Market, a: Position, b: Position) {
  require a < market.division_count() and b < market.division_count()
  require market.usage.runs_no_more(a, b)
  claim value_of(market, a) <= value_of(market, b)

  count = market.deals.size
  prove every group in 0..count {
    0 <= swapped(group, a, b) < count
      and swapped(swapped(group, a, b), a, b) == group
      and term(market, group, a) <= term(market, swapped(group, a, b), b)
  } by {
    swap_raises_term(market, group, a, b)
  }

  // Term by term, a's value is at most b's, and the order of b's terms doesn't matter.
  sum_le(
    range_list(0, count),
    group => term(market, group, a),
    group => term(market, swapped(group, a, b), b),
  )
  sum_by_pairing(
    count,
    group => swapped(group, a, b),
    group => term(market, swapped(group, a, b), b),
    group => term(market, group, b),
  )
}

proof fn idle_adds_nothing(market: Market, division: Position) {
  require division < market.division_count()
  require market.usage.rows[division].all(servers => servers == 0)
  claim value_of(market, division) == 0

  prove every group in 0..market.deals.size { term(market, group, division) == 0 } by {
    idle_term_is_zero(market, group, division)
  }
}

proof fn busy_adds_something(market: Market, division: Position) {
  require division < market.division_count()
  require market.usage.rows[division].any(servers => servers > 0)
  claim value_of(market, division) > 0

  prove every group in 0..market.deals.size { term(market, group, division) >= 0 } by {
    term_is_never_negative(market, group, division)
  }

  first_term_is_positive(market, division)
  prove range_list(0, market.deals.size)[0] == 0
}

// The group with `a` in place of `b`, and `b` in place of `a`.
spec fn swapped(group: Int, a: Position, b: Position) -> Int {
  if not 0 <= group < 256 or groups.has(group, a) == groups.has(group, b) { return group }
  groups.toggled(groups.toggled(group, a), b)
}

proof fn swap_moves_members(group: Group, a: Position, b: Position, count: DivisionCount) {
  require a < count and b < count and group <= groups.everyone(count)

  spec other = swapped(group, a, b)
  claim 0 <= other <= groups.everyone(count)
  claim swapped(other, a, b) == group
  claim groups.size(other) == groups.size(group)
  claim groups.has(other, a) == groups.has(group, b)
    and groups.has(other, b) == groups.has(group, a)
  claim every at in 0..8 {
    at == a or at == b or groups.has(other, at) == groups.has(group, at)
  }

  claim swapped(groups.toggled(group, a), a, b) == groups.toggled(other, b)
}

proof fn trade_places(group: Group, a: Position, b: Position) {
  require groups.has(group, b) and not groups.has(group, a)

  spec others = groups.toggled(group, b)
  claim groups.toggled(others, b) == group and groups.toggled(others, a) == swapped(group, a, b)
  claim groups.toggled(swapped(group, a, b), b) == groups.toggled(group, a)
}

proof fn toggle_moves_one(group: Group, division: Position, count: DivisionCount) {
  require division < count and group <= groups.everyone(count)

  spec other = groups.toggled(group, division)
  claim other <= groups.everyone(count)
  claim every at in 0..8 {
    groups.has(other, at) == (groups.has(group, at) != (at == division))
  }
}

proof fn toggle_changes_sum(group: Group, division: Position, amounts: [Int]) {
  require division < amounts.size <= 8

  spec change = if groups.has(group, division) { -amounts[division] } else { amounts[division] }
  claim groups.sum_over(groups.toggled(group, division), amounts)
    == groups.sum_over(group, amounts) + change

  sum_differs_at(
    range_list(0, amounts.size),
    division,
    at => groups.amount_if_member(groups.toggled(group, division), amounts, at),
    at => groups.amount_if_member(group, amounts, at),
  )
}

proof fn toggle_changes_load(market: Market, group: Group, division: Position) {
  require division < market.division_count()

  spec usage = market.usage
  spec sign = if groups.has(group, division) { -1 } else { 1 }
  claim every hour in 0..usage.hours {
    usage.load_of(groups.toggled(group, division))[hour]
      == usage.load_of(group)[hour] + sign * usage.rows[division][hour]
  } by {
    toggle_changes_sum(group, division, usage.rows.map(row => row[hour]))
  }
}

// A group that needs no more in any hour could sign the other's contract, and pay no more.
proof fn less_load_costs_less(market: Market, small: Group, large: Group) {
  require small < market.deals.size and large < market.deals.size
  require every hour in 0..market.usage.hours {
    market.usage.load_of(small)[hour] <= market.usage.load_of(large)[hour]
  }

  claim market.deals[small].cost <= market.deals[large].cost

  (less, more) = (market.usage.load_of(small), market.usage.load_of(large))
  commitment = market.deals[large].commitment
  less_load_overflows_less(less, more, commitment)
  prove market.tariff.charge(less, commitment) <= market.tariff.charge(more, commitment)
}

proof fn less_load_overflows_less(less: [Int], more: [Int], commitment: Int) {
  require less.size == more.size and every hour in 0..less.size { less[hour] <= more[hour] }
  claim tariff.overflow(less, commitment) <= tariff.overflow(more, commitment)

  last = less.size - 1
  if last >= 0 {
    less_load_overflows_less(less[..last], more[..last], commitment)
  }
}

proof fn larger_member_costs_more(market: Market, others: Group, a: Position, b: Position) {
  require a < market.division_count() and b < market.division_count() and others < market.deals.size
  require market.usage.runs_no_more(a, b)
    and not groups.has(others, a)
    and not groups.has(others, b)
  claim cost_of(market, groups.toggled(others, a)) <= cost_of(market, groups.toggled(others, b))

  toggle_changes_load(market, others, a)
  toggle_changes_load(market, others, b)
  less_load_costs_less(market, groups.toggled(others, a), groups.toggled(others, b))
}

proof fn swap_raises_term(market: Market, group: Group, a: Position, b: Position) {
  require a < market.division_count() and b < market.division_count() and group < market.deals.size
  require market.usage.runs_no_more(a, b)
  claim 0 <= swapped(group, a, b) < market.deals.size
    and swapped(swapped(group, a, b), a, b) == group
  claim term(market, group, a) <= term(market, swapped(group, a, b), b)

  swap_moves_members(group, a, b, market.division_count())
  toggle_moves_one(group, a, market.division_count())
  if groups.has(group, a) { return }
  others = if groups.has(group, b) { groups.toggled(group, b) } else { group }
  toggle_moves_one(group, b, market.division_count())
  larger_member_costs_more(market, others, a, b)
  if groups.has(group, b) { trade_places(group, a, b) }
  (with_a, with_b) = (groups.toggled(group, a), groups.toggled(swapped(group, a, b), b))
  mul_monotonic(
    cost_of(market, with_a) - cost_of(market, group),
    cost_of(market, with_b) - cost_of(market, swapped(group, a, b)),
    orders_with(groups.size(group), market.division_count()),
  )
}

proof fn term_is_never_negative(market: Market, group: Group, division: Position) {
  require division < market.division_count() and group < market.deals.size
  claim term(market, group, division) >= 0

  if not groups.has(group, division) {
    toggle_changes_load(market, group, division)
    less_load_costs_less(market, group, groups.toggled(group, division))
  }
}

proof fn idle_term_is_zero(market: Market, group: Group, division: Position) {
  require division < market.division_count() and group < market.deals.size
  require market.usage.rows[division].all(servers => servers == 0)
  claim term(market, group, division) == 0

  toggle_changes_load(market, group, division)
  less_load_costs_less(market, group, groups.toggled(group, division))
  less_load_costs_less(market, groups.toggled(group, division), group)
}

proof fn first_term_is_positive(market: Market, division: Position) {
  require division < market.division_count()
  require market.usage.rows[division].any(servers => servers > 0)
  claim term(market, 0, division) > 0

  alone = groups.toggled(0, division)
  toggle_changes_load(market, 0, division)
  nobody_costs_nothing(market)
  use_is_never_free(market.tariff, market.usage.load_of(alone), market.deals[alone].commitment)
}

proof fn nobody_costs_nothing(market: Market) {
  claim every hour in 0..market.usage.hours { market.usage.load_of(0)[hour] == 0 }
  claim market.tariff.charge(market.usage.load_of(0), 0) == 0
  claim market.deals[0].cost <= 0
}

pub proof fn use_is_never_free(prices: tariff.Tariff, load: [Int], commitment: Size) {
  require load.any(servers => servers > 0)
  claim prices.charge(load, commitment) > 0
}

proof fn sum_of_one(count: Int, chosen: Int, f: fn(Int) -> Int) {
  require count >= 0 and every at in 0..count { at == chosen or f(at) == 0 }
  decreases count
  claim range_list(0, count).sum(f) == if 0 <= chosen < count { f(chosen) } else { 0 }

  if count > 0 { sum_of_one(count - 1, chosen, f) }
}

// Two sums are equal if their terms can be paired off.
proof fn sum_by_pairing(
  count: Size,
  partner: fn(Int) -> Int,
  f: fn(Int) -> Int,
  g: fn(Int) -> Int,
) {
  require every at in 0..count {
    0 <= partner(at) < count and partner(partner(at)) == at and f(at) == g(partner(at))
  }

  claim range_list(0, count).sum(f) == range_list(0, count).sum(g)

  all = range_list(0, count)
  prove every row in all {
    f(row) == all.sum(column => if column == partner(row) { f(row) } else { 0 })
  } by {
    sum_of_one(count, partner(row), column => if column == partner(row) { f(row) } else { 0 })
  }

  prove every column in all {
    g(column) == all.sum(row => if column == partner(row) { f(row) } else { 0 })
  } by {
    sum_of_one(count, partner(column), row => if column == partner(row) { f(row) } else { 0 })
  }

  sum_by_rows_or_columns(
    all,
    all,
    (row, column) => if column == partner(row) { f(row) } else { 0 },
    f,
    g,
  )
}
