// The Shapley value: what a division adds to the cost of those who came before it, averaged over
// every order in which the divisions could have joined.
import ./groups { DivisionCount, Group, Position }
import ./market { Market }
import ./tariff { Cents }

part proofs/orders
part proofs/shapley

// Values are counted in 840ths of a cent. Every number up to 8 divides 840, which makes them exact.
pub const parts_per_cent = 840

pub spec fn factorial(n: Int) -> Int {
  claim result >= 1

  if n <= 0 { 1 } else { n * factorial(n - 1) }
}

pub spec fn cost_of(market: Market, group: Int) -> Cents { market.deals.get(group)?.cost else 0 }

// The definition. `joined` has signed up, and the `waiting` others may follow in any order. This is
// what the division adds as it joins, summed over all of those orders.
pub spec fn added_in_all_orders(
  market: Market,
  joined: Group,
  waiting: Int,
  division: Int,
) -> Cents {
  decreases max(waiting, 0)

  if waiting <= 0 { return 0 }
  range_list(0, market.usage.rows.size).sum(next => {
    if not 0 <= next < 8 or groups.is_member(joined, next) {
      0
    } else if next == division {
      // It adds the same, whichever way the rest line up behind it.
      factorial(waiting - 1)
        * (cost_of(market, groups.toggled(joined, next)) - cost_of(market, joined))
    } else {
      added_in_all_orders(market, groups.toggled(joined, next), waiting - 1, division)
    }
  })
}

const factorials = [1, 1, 2, 6, 24, 120, 720, 5040, 40_320]

// Of every 840 orders of joining, how many have one given group just ahead of a newcomer.
fn orders_with(ahead: Int, count: DivisionCount) -> Int {
  claim result >= 0

  if not 0 <= ahead < count { return 0 }
  parts_per_cent * factorials[ahead] * factorials[count - 1 - ahead] / factorials[count]
}

// What the group's cost goes up by when the division joins it.
pub fn added_cost(market: Market, group: Group, division: Position) -> Cents {
  market.deals[groups.toggled(group, division)].cost - market.deals[group].cost
}

spec fn term(market: Market, group: Int, division: Position) -> Int {
  if not 0 <= group < market.deals.size or groups.has(group, division) { return 0 }
  joined = market.deals.get(groups.toggled(group, division)) else return 0
  added = joined.cost - market.deals[group].cost
  orders_with(groups.size(group), market.division_count()) * added
}

spec fn value_of(market: Market, division: Position) -> Int {
  range_list(0, market.deals.size).sum(group => term(market, group, division))
}

fn value(market: Market, division: Position) -> Int {
  require division < market.division_count()
  claim result == value_of(market, division)

  var sum = 0
  for group in 0..market.deals.size {
    if groups.has(group, division) { continue }
    orders = orders_with(groups.size(group), market.division_count())
    sum += orders * added_cost(market, group, division)
  }

  sum
}

pub fn values(market: Market) -> List<Int> {
  spec rows = market.usage.rows
  claim result.size == rows.size

  // Each value is what the division adds on joining, averaged over every order.
  claim every at in 0..rows.size {
    result[at] * factorial(rows.size)
      == parts_per_cent * added_in_all_orders(market, 0, rows.size, at)
  } by {
    value_is_the_average(market, at)
  }

  // The values add up to the company's cheapest cost.
  claim result.sum() == parts_per_cent * market.deals[market.usage.everyone()].cost by {
    values_add_up(market, result)
  }

  // Divisions with identical usage have the same value.
  claim every a in 0..rows.size {
    every b in 0..rows.size {
      if rows[a] == rows[b] { result[a] == result[b] }
    }
  } by {
    // Neither runs more than the other, so neither is worth more.
    less_use_adds_less(market, a, b)
    less_use_adds_less(market, b, a)
  }

  claim every a in 0..rows.size {
    every b in 0..rows.size {
      if market.usage.runs_no_more(a, b) { result[a] <= result[b] }
    }
  }

  claim every at in 0..rows.size {
    if rows[at].all(servers => servers == 0) { result[at] == 0 }
  } by {
    idle_adds_nothing(market, at)
  }

  claim every at in 0..rows.size {
    if rows[at].any(servers => servers > 0) { result[at] > 0 }
  } by {
    busy_adds_something(market, at)
  }

  List.filled_by(market.division_count(), division => value(market, division))
}
