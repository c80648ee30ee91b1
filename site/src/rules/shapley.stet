// The Shapley value: what a division adds to the cost of those who came before it, averaged over
// every order in which the divisions could have joined.
import ./groups { DivisionCount, Group, Position }
import ./market { Market }
import ./tariff { Cents }

part proofs/shapley

// Values are counted in 840ths of a cent. Every number up to 8 divides 840, which makes them exact.
pub const parts_per_cent = 840

const factorials = [1, 1, 2, 6, 24, 120, 720, 5040, 40_320]

// Of every 840 orders of joining, how many have one given group just ahead of a newcomer.
fn orders_with(ahead: Int, count: DivisionCount) -> Int {
  claim result >= 0

  if not 0 <= ahead < count { return 0 }
  parts_per_cent * factorials[ahead] * factorials[count - 1 - ahead] / factorials[count]
}

// What the group's cost goes up by when the division joins it.
fn added_cost(market: Market, group: Group, division: Position) -> Cents {
  market.deals[groups.toggled(group, division)].cost - market.deals[group].cost
}

pub spec fn term(market: Market, group: Int, division: Position) -> Int {
  if not 0 <= group < market.deals.size or groups.has(group, division) { return 0 }
  joined = market.deals.get(groups.toggled(group, division)) else return 0
  added = joined.cost - market.deals[group].cost
  orders_with(groups.size(group), market.division_count()) * added
}

pub spec fn value_of(market: Market, division: Position) -> Int {
  range_list(0, market.deals.size).sum(group => term(market, group, division))
}

pub fn value(market: Market, division: Position) -> Int {
  require division < market.division_count()
  claim result == value_of(market, division)

  var sum = 0
  for group in 0..market.deals.size {
    invariant sum == range_list(0, group).sum(earlier => term(market, earlier, division))

    if groups.has(group, division) { continue }
    orders = orders_with(groups.size(group), market.division_count())
    sum += orders * added_cost(market, group, division)
  }

  sum
}

// Divisions with identical usage have the same value.
pub proof fn twins_are_equal(market: Market, a: Position, b: Position) {
  require a < market.division_count() and b < market.division_count()
  require market.usage.rows[a] == market.usage.rows[b]
  claim value_of(market, a) == value_of(market, b)

  count = market.deals.size
  prove every group in 0..count {
    0 <= swapped(group, a, b) < count
      and swapped(swapped(group, a, b), a, b) == group
      and term(market, group, a) == term(market, swapped(group, a, b), b)
  } by {
    swap_keeps_term(market, group, a, b)
  }

  sum_by_pairing(
    count,
    group => swapped(group, a, b),
    group => term(market, group, a),
    group => term(market, group, b),
  )
}

// Joining never lowers a group's cost, so nobody's value is negative.
pub proof fn is_never_negative(market: Market, division: Position) {
  require division < market.division_count()
  claim value_of(market, division) >= 0

  prove every group in 0..market.deals.size { term(market, group, division) >= 0 } by {
    term_is_never_negative(market, group, division)
  }
}
