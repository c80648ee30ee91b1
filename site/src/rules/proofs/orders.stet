part of shapley

// The code goes through the groups, and the definition goes through the orders of joining.

proof fn value_is_the_average(market: Market, division: Position) {
  require division < market.division_count()

  spec count = market.usage.rows.size
  claim value_of(market, division) * factorial(count)
    == parts_per_cent * added_in_all_orders(market, 0, count, division)

  all = range_list(0, market.deals.size)
  orders_fall_into_groups(market, 0, count, division)
  prove every group in all {
    factorial(count) * term(market, group, division)
      == parts_per_cent * added_after(market, 0, group, division)
  } by {
    term_counts_orders(market, group, division)
  }

  sum_scaled(
    all,
    factorial(count),
    group => term(market, group, division),
    group => parts_per_cent * added_after(market, 0, group, division),
  )
}

proof fn term_counts_orders(market: Market, group: Group, division: Position) {
  require division < market.division_count() and group < market.deals.size
  claim factorial(market.usage.rows.size) * term(market, group, division)
    == parts_per_cent * added_after(market, 0, group, division)

  toggle_moves_one(group, division, market.division_count())
  if not groups.has(group, division) {
    joining_adds_one(group, division, market.division_count())
    orders_are_exact(groups.size(group), market.division_count())
  }
}

proof fn orders_are_exact(ahead: Int, count: DivisionCount) {
  require 0 <= ahead < count
  claim factorial(count) * orders_with(ahead, count)
    == parts_per_cent * factorial(ahead) * factorial(count - 1 - ahead)

  prove factorial(0) == 1
    and factorial(1) == 1
    and factorial(2) == 2
    and factorial(3) == 6
    and factorial(4) == 24
  prove factorial(5) == 120
    and factorial(6) == 720
    and factorial(7) == 5040
    and factorial(8) == 40_320
}

spec fn is_subgroup(small: Group, large: Group) -> Bool { small & large == small }

// What the division adds in those orders that begin with `joined`, and have just `ahead` before it.
spec fn added_after(market: Market, joined: Group, ahead: Int, division: Position) -> Cents {
  if not 0 <= ahead < 256 or not is_subgroup(joined, ahead) or groups.has(ahead, division) {
    return 0
  }

  factorial(groups.size(ahead) - groups.size(joined)) * added_behind(market, ahead, division)
}

// What it adds to `ahead`, once for each order of those who come behind it.
spec fn added_behind(market: Market, ahead: Group, division: Position) -> Cents {
  factorial(market.usage.rows.size - 1 - groups.size(ahead))
    * (cost_of(market, groups.toggled(ahead, division)) - cost_of(market, ahead))
}

// The same, for those of the orders in which `next` is the next to join.
spec fn added_by_next(
  market: Market,
  joined: Group,
  next: Int,
  ahead: Int,
  division: Position,
) -> Cents {
  if not 0 <= next < 8 or groups.has(joined, next) { return 0 }
  if next != division {
    return added_after(market, groups.toggled(joined, next), ahead, division)
  }

  if ahead == joined { added_behind(market, joined, division) } else { 0 }
}

proof fn orders_fall_into_groups(market: Market, joined: Group, waiting: Int, division: Position) {
  require division < market.division_count() and joined < market.deals.size
  require not groups.has(joined, division)
    and waiting == market.usage.rows.size - groups.size(joined)
  decreases max(waiting, 0)
  claim added_in_all_orders(market, joined, waiting, division)
    == range_list(0, market.deals.size).sum(ahead => added_after(market, joined, ahead, division))

  count = market.division_count()
  (divisions, all) = (range_list(0, count), range_list(0, market.deals.size))
  joining_adds_one(joined, division, count)
  prove every next in divisions {
    added_if_next(market, joined, waiting, next, division)
      == all.sum(ahead => added_by_next(market, joined, next, ahead, division))
  } by {
    if next == division {
      sum_of_one(
        market.deals.size,
        joined,
        ahead => added_by_next(market, joined, next, ahead, division),
      )
    } else if not groups.has(joined, next) {
      joining_adds_one(joined, next, count)
      orders_fall_into_groups(market, groups.toggled(joined, next), waiting - 1, division)
    }
  }

  prove every ahead in all {
    added_after(market, joined, ahead, division)
      == divisions.sum(next => added_by_next(market, joined, next, ahead, division))
  } by {
    someone_is_next(market, joined, ahead, division)
  }

  sum_by_rows_or_columns(
    divisions,
    all,
    (next, ahead) => added_by_next(market, joined, next, ahead, division),
    next => added_if_next(market, joined, waiting, next, division),
    ahead => added_after(market, joined, ahead, division),
  )
}

// One term of `added_in_all_orders`.
spec fn added_if_next(
  market: Market,
  joined: Group,
  waiting: Int,
  next: Int,
  division: Int,
) -> Cents {
  if not 0 <= next < 8 or groups.is_member(joined, next) { return 0 }
  with_next = groups.toggled(joined, next)
  if next != division {
    return added_in_all_orders(market, with_next, waiting - 1, division)
  }

  factorial(waiting - 1) * (cost_of(market, with_next) - cost_of(market, joined))
}

proof fn someone_is_next(market: Market, joined: Group, ahead: Group, division: Position) {
  require division < market.division_count()
    and joined < market.deals.size
    and ahead < market.deals.size
  require not groups.has(joined, division)
  claim added_after(market, joined, ahead, division) == range_list(0, market.usage.rows.size)
    .sum(next => added_by_next(market, joined, next, ahead, division))

  count = market.division_count()
  prove every next in 0..count {
    if not groups.has(joined, next) {
      is_subgroup(groups.toggled(joined, next), ahead)
          == (is_subgroup(joined, ahead) and groups.has(ahead, next))
        and groups.size(groups.toggled(joined, next)) == groups.size(joined) + 1
    }
  } by {
    within_after_joining(joined, ahead, next)
  }

  if ahead == joined {
    sum_of_one(count, division, next => added_by_next(market, joined, next, ahead, division))
  } else if is_subgroup(joined, ahead) and not groups.has(ahead, division) {
    between = groups.size(ahead) - groups.size(joined)
    each_adds = factorial(between - 1) * added_behind(market, ahead, division)
    sum_between(
      joined,
      ahead,
      count,
      each_adds,
      next => added_by_next(market, joined, next, ahead, division),
    )
  } else {
    sum_of_one(count, -1, next => added_by_next(market, joined, next, ahead, division))
  }
}

proof fn joining_adds_one(group: Group, division: Position, count: DivisionCount) {
  require division < count and group <= groups.everyone(count) and not groups.has(group, division)
  claim groups.toggled(group, division) <= groups.everyone(count)
  claim groups.size(groups.toggled(group, division)) == groups.size(group) + 1
  claim 0 <= groups.size(group) < count
}

proof fn within_after_joining(joined: Group, ahead: Group, next: Position) {
  require not groups.has(joined, next)
  claim is_subgroup(groups.toggled(joined, next), ahead)
    == (is_subgroup(joined, ahead) and groups.has(ahead, next))
}

// A sum that has the same amount for each division that's in the larger group only.
proof fn sum_between(
  small: Group,
  large: Group,
  count: DivisionCount,
  amount: Int,
  f: fn(Int) -> Int,
) {
  require is_subgroup(small, large) and large <= groups.everyone(count)
  require every at in 0..count {
    f(at) == if groups.has(large, at) and not groups.has(small, at) { amount } else { 0 }
  }

  claim range_list(0, count).sum(f) == (groups.size(large) - groups.size(small)) * amount
  claim small == large or groups.size(small) < groups.size(large)

  sum_scaled(
    range_list(0, count),
    amount,
    at => Int(groups.is_member(large, at) and not groups.is_member(small, at)),
    f,
  )
  count_between(small, large, count)
  all_are_below(small, count)
  all_are_below(large, count)
}

proof fn count_between(small: Group, large: Group, count: Int) {
  require is_subgroup(small, large) and 0 <= count <= 8
  decreases count
  claim range_list(0, count)
      .sum(at => Int(groups.is_member(large, at) and not groups.is_member(small, at)))
    == size_below(large, count) - size_below(small, count)

  if count > 0 {
    count_between(small, large, count - 1)
    size_below_grows(small, count - 1)
    size_below_grows(large, count - 1)
  }
}

spec fn size_below(group: Group, count: Int) -> Int {
  if 1 <= count <= 8 { groups.size(group & groups.everyone(count)) } else { 0 }
}

proof fn all_are_below(group: Group, count: DivisionCount) {
  require group <= groups.everyone(count)
  claim size_below(group, count) == groups.size(group)
}

proof fn size_below_grows(group: Group, at: Position) {
  claim size_below(group, at + 1) == size_below(group, at) + Int(groups.has(group, at))
}

proof fn values_add_up(market: Market, values: [Int]) {
  spec count = market.division_count()

  require values.size == count
  require every at in 0..count {
    values[at] * factorial(count) == parts_per_cent * added_in_all_orders(market, 0, count, at)
  }

  claim values.sum() == parts_per_cent * market.deals[market.usage.everyone()].cost

  divisions = range_list(0, count)
  additions_add_up(market, 0, count)
  nobody_costs_nothing(market)
  prove market.deals[0].cost == 0
  sum_scaled(
    divisions,
    parts_per_cent,
    at => added_if_waiting(market, 0, count, at),
    at => parts_per_cent * added_if_waiting(market, 0, count, at),
  )
  sum_scaled(
    divisions,
    factorial(count),
    at => values.get(at) else 0,
    at => parts_per_cent * added_if_waiting(market, 0, count, at),
  )
  scaling_keeps_order(
    values.sum(),
    parts_per_cent * cost_of(market, market.usage.everyone()),
    factorial(count),
  )
}

spec fn added_if_waiting(market: Market, joined: Group, waiting: Int, division: Int) -> Cents {
  if groups.is_member(joined, division) {
    0
  } else {
    added_in_all_orders(market, joined, waiting, division)
  }
}

spec fn added_if_waiting_and_next(
  market: Market,
  joined: Group,
  waiting: Int,
  next: Int,
  division: Int,
) -> Cents {
  if groups.is_member(joined, division) {
    0
  } else {
    added_if_next(market, joined, waiting, next, division)
  }
}

// In each order, what the rest add takes the cost from that of `joined` to that of everyone.
proof fn additions_add_up(market: Market, joined: Group, waiting: Int) {
  require joined < market.deals.size and waiting == market.usage.rows.size - groups.size(joined)
  decreases max(waiting, 0)

  spec rise = cost_of(market, market.usage.everyone()) - cost_of(market, joined)
  claim range_list(0, market.usage.rows.size)
      .sum(at => added_if_waiting(market, joined, waiting, at))
    == factorial(waiting) * rise

  count = market.division_count()
  divisions = range_list(0, count)
  each_adds = factorial(waiting - 1) * rise
  everyone_has_all(joined, count)
  if waiting <= 0 {
    sum_of_one(count, -1, at => added_if_waiting(market, joined, waiting, at))
    return
  }

  prove every next in divisions {
    (if groups.is_member(joined, next) { 0 } else { each_adds })
      == divisions.sum(at => added_if_waiting_and_next(market, joined, waiting, next, at))
  } by {
    if groups.has(joined, next) {
      sum_of_one(count, -1, at => added_if_waiting_and_next(market, joined, waiting, next, at))
    } else {
      with_next = groups.toggled(joined, next)
      joining_adds_one(joined, next, count)
      additions_add_up(market, with_next, waiting - 1)
      sum_differs_at(
        divisions,
        next,
        at => added_if_waiting_and_next(market, joined, waiting, next, at),
        at => added_if_waiting(market, with_next, waiting - 1, at),
      )
    }
  }

  prove every at in divisions {
    added_if_waiting(market, joined, waiting, at)
      == divisions.sum(next => added_if_waiting_and_next(market, joined, waiting, next, at))
  }

  sum_by_rows_or_columns(
    divisions,
    divisions,
    (next, at) => added_if_waiting_and_next(market, joined, waiting, next, at),
    next => if groups.is_member(joined, next) { 0 } else { each_adds },
    at => added_if_waiting(market, joined, waiting, at),
  )
  sum_between(
    joined,
    groups.everyone(count),
    count,
    each_adds,
    next => if groups.is_member(joined, next) { 0 } else { each_adds },
  )
}

proof fn everyone_has_all(group: Group, count: DivisionCount) {
  require group <= groups.everyone(count)
  claim is_subgroup(group, groups.everyone(count)) and groups.size(groups.everyone(count)) == count
  claim groups.size(group) < count or group == groups.everyone(count)
}
