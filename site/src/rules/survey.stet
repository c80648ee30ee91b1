// Tries blends across the whole range, to find those that no group would want to leave.
import ./blend { Blend, Method }
import ./groups
import ./market { Market }
import ./sharing
import ./tariff { Cents }

// The blends that are tried are this many percent apart.
pub const step = 5

// `temptation` is the most that any group would save by leaving, so it's 0 if none would.
pub data Sample { key blend: Blend, temptation: Cents }

pub fn samples(market: Market, total: Cents) -> List<Sample> {
  stakes = sharing.stakes(market)
  var found = List<Sample>()
  for shapley in 0..=100 by step {
    for peak_use in 0..=100 - shapley by step {
      blend = Blend { total_use: 100 - shapley - peak_use, peak_use, shapley }
      bills = sharing.share(total, stakes, blend)
      found.push(Sample { blend, temptation: temptation(market, bills) })
    }
  }

  found
}

fn temptation(market: Market, bills: [Cents]) -> Cents {
  var most = 0
  for group, alone in market.deals { most = max(most, groups.total(group, bills) - alone.cost) }
  most
}

pub fn nearest_stable(samples: [Sample], from: Blend) -> Blend? {
  stable = samples.filter(sample => sample.temptation == 0)
  stable.min_by(sample => squared_distance(sample.blend, from))?.blend
}

fn squared_distance(a: Blend, b: Blend) -> Int {
  Method.all.sum(method => (a.percent(method) - b.percent(method)).pow(2))
}
