// Tries blends across the whole range, to find those that no group would want to leave.
import ./blend { Blend, Method }
import ./groups
import ./market { Market }
import ./settlement { Settlement, settle }
import ./sharing
import ./tariff { Cents, Commitment }

part proofs/survey

// The blends that are tried are this many percent apart.
pub const step = 5

// `temptation` is the most that any group would save by leaving, so it's 0 if none would.
pub data Sample { key blend: Blend, temptation: Cents }

// Whether the sample says what the page would report, if its blend were chosen.
pub spec fn Sample.agrees_with(self, settled: Settlement) -> Bool {
  worst = settled.breakaways.first() else return @temptation == 0
  @temptation > 0 and @temptation == worst.billed - worst.alone.cost
}

pub fn samples(market: Market, commitment: Commitment) -> List<Sample> {
  // A blend is marked as stable just if no group would be reported for it.
  claim every sample in result {
    if settle(market, commitment, sample.blend) returns settled { sample.agrees_with(settled) }
  }

  // No blend on the grid is skipped.
  claim every blend: Blend {
    if blend.peak_use % 5 == 0 and blend.shapley % 5 == 0 {
      any sample in result { sample.blend == blend }
    }
  }

  total = market.tariff.invoice(market.usage.load(market.usage.everyone()), commitment).total
  stakes = sharing.stakes(market)
  grid().map(blend => {
    bills = sharing.share(total, stakes, blend)
    sample = Sample { blend, temptation: temptation(market, bills) }

    // These are the bills that `settle` would give.
    prove if settle(market, commitment, blend) returns settled { settled.bills == bills }
    proof largest_saving_comes_first(market, bills, sample)

    sample
  })
}

fn grid() -> List<Blend> {
  claim every blend: Blend {
    if blend.peak_use % 5 == 0 and blend.shapley % 5 == 0 { result.has(blend) }
  }

  var blends = List<Blend>()
  for row in 0..100 / step + 1 {
    for column in 0..100 / step + 1 - row {
      invariant every blend: Blend {
        if blend.peak_use % 5 == 0
            and blend.shapley % 5 == 0
            and (blend.shapley < row * step
              or (blend.shapley == row * step and blend.peak_use < column * step)) {
          blends.has(blend)
        }
      }

      (shapley, peak_use) = (row * step, column * step)
      blends.push(Blend { total_use: 100 - shapley - peak_use, peak_use, shapley })
    }
  }

  blends
}

spec fn is_largest_saving(most: Cents, market: Market, bills: [Cents]) -> Bool {
  most >= 0
    and (every group in 0..market.deals.size {
      groups.sum_over(group, bills) - market.deals[group].cost <= most
    })
    and (most == 0 or any group in 0..market.deals.size {
      groups.sum_over(group, bills) - market.deals[group].cost == most
    })
}

fn temptation(market: Market, bills: [Cents]) -> Cents {
  claim is_largest_saving(result, market, bills)

  var most = 0
  for group, alone in market.deals { most = max(most, groups.total(group, bills) - alone.cost) }
  most
}

pub fn nearest_stable(samples: [Sample], from: Blend) -> Blend? {
  claim (result is none) == samples.all(sample => sample.temptation != 0)
  claim if result is some(blend) {
    (any sample in samples { sample.blend == blend and sample.temptation == 0 })
      and every other in samples {
        other.temptation != 0
          or squared_distance(blend, from) <= squared_distance(other.blend, from)
      }
  }

  stable = samples.filter(sample => sample.temptation == 0)
  stable.min_by(sample => squared_distance(sample.blend, from))?.blend
}

fn squared_distance(a: Blend, b: Blend) -> Int {
  spec apart = (a.total_use - b.total_use, a.peak_use - b.peak_use, a.shapley - b.shapley)
  claim result == apart.0 * apart.0 + apart.1 * apart.1 + apart.2 * apart.2

  Method.all.sum(method => (a.percent(method) - b.percent(method)).pow(2))
}
