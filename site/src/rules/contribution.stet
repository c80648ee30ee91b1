// The discount that a division earns: how much less than its full price it adds by joining.
import ./groups { Group, Position }
import ./market { Market }
import ./shapley
import ./tariff { Cents }

// `by_turn` has what it earns on average if it joins first, second, and so on. `earned` is the mean
// of those, which is its full price less its Shapley value. Each is rounded to the nearest cent.
pub data Contribution { full_price: Cents, earned: Cents, by_turn: List<Cents> }

pub fn contributions(market: Market) -> List<Contribution> {
  spec count = market.usage.rows.size
  spec orders = shapley.factorial(count)
  claim result.size == count

  // What's earned is the full price less the Shapley value, to the nearest cent.
  claim every at, brought in result {
    brought.full_price == market.tariff.charge(market.usage.rows[at], 0)
      and -orders
        <= 2 * (
          (brought.full_price - brought.earned) * orders
            - shapley.added_in_all_orders(market, 0, count, at)
        )
        <= orders
  }

  values = shapley.values(market)
  List.filled_by(values.size, division => {
    full_price = market.tariff.list_price(market.usage.rows[division])
    Contribution {
      full_price,
      earned: full_price - divide(values[division], shapley.parts_per_cent),
      by_turn: List.filled_by(
        values.size,
        ahead => full_price - mean_added_cost(market, division, ahead),
      ),
    }
  })
}

// The divisions that earned the largest part of their full price, if any earned something.
pub fn deepest(all: [Contribution]) -> Group {
  require all.size <= groups.max_divisions
  claim every at in 0..groups.max_divisions {
    groups.is_member(result, at)
      == (at < all.size and all[at].earned > 0 and every other in all {
        other.earned * all[at].full_price <= all[at].earned * other.full_price
      })
  }

  var leaders: Group = 0
  for division, brought in all {
    if brought.earned > 0 and not all.any(other => other.is_deeper_than(brought)) {
      leaders = groups.toggled(leaders, division)
    }
  }

  leaders
}

fn Contribution.is_deeper_than(self, other: Contribution) -> Bool {
  i128(@earned) * other.full_price > i128(other.earned) * @full_price
}

fn mean_added_cost(market: Market, division: Position, ahead: Int) -> Cents {
  var costs = List<Cents>()
  for group in 0..market.deals.size {
    if groups.size(group) == ahead and not groups.has(group, division) {
      costs.push(shapley.added_cost(market, group, division))
    }
  }

  divide(costs.sum(), costs.size)
}

fn divide(amount: Int, parts: Int) -> Int { (amount + parts / 2) / parts }
