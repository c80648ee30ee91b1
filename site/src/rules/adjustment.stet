// Moves the blend's bills toward the hourly bills, just as far as it takes to keep every group.
import ./blend { Blend, Percent }
import ./exact_split
import ./groups
import ./hourly
import ./market { Market }
import ./shapley
import ./sharing
import ./tariff { Cents }

// `bills` are `percent` of the way from one of the other two to the other. Each is rounded by
// itself.
pub data Adjustment {
  percent: Percent,
  bills: List<Cents>,
  by_blend: List<Cents>,
  by_hourly_prices: List<Cents>,
}

pub fn adjust(market: Market, total: Cents, blend: Blend) -> Adjustment {
  excess = total - market.deals[market.usage.everyone()].cost
  hourly_bills = hourly.bills(market)
  by_blend = sharing.share(total, sharing.stakes(market), blend)
  by_hourly_prices = sharing.split(total, hourly_bills)
  if none_saves_over(excess, market, by_blend) {
    return Adjustment { percent: 0, bills: by_blend, by_blend, by_hourly_prices }
  }

  // Rounding can make one percent do where the next doesn't, so they're tried in turn.
  way = Way(market, blend, hourly_bills)
  for percent in 1..100 {
    bills = way.bills_at(percent, total)
    if none_saves_over(excess, market, bills) {
      return Adjustment { percent, bills, by_blend, by_hourly_prices }
    }
  }

  Adjustment { percent: 100, bills: by_hourly_prices, by_blend, by_hourly_prices }
}

fn none_saves_over(excess: Cents, market: Market, bills: [Cents]) -> Bool {
  for group, alone in market.deals {
    if groups.total(group, bills) - alone.cost > excess { return false }
  }

  true
}

// Each division's exact share by the blend and by hourly prices, over one denominator. That's below
// 5 × 10^35 for the largest company, so a hundred times as much still fits in an i128.
type Way { from: List<i128>, to: List<i128> }

fn Way.new(market: Market, blend: Blend, hourly_bills: [Cents]) -> Way {
  uses = sharing.figures_for(market, :total_use)
  peaks = sharing.figures_for(market, :peak_use)
  values = sharing.figures_for(market, :shapley)
  (all_use, all_peaks, all_values) = (i128(uses.sum()), i128(peaks.sum()), i128(values.sum()))
  from = List.filled_by(uses.size, at => {
    all_peaks * all_values * blend.total_use * uses[at]
      + all_use * all_values * blend.peak_use * peaks[at]
      + all_use * all_peaks * blend.shapley * values[at]
  })

  // The hourly bills come to the same cost as the Shapley values, which count parts of a cent.
  to = hourly_bills.map(bill => all_use * all_peaks * 100 * shapley.parts_per_cent * bill)
  Way { from, to }
}

fn Way.bills_at(self, percent: Percent, total: Cents) -> List<Cents> {
  weights = List.filled_by(@from.size, at => @from[at] * (100 - percent) + @to[at] * percent)
  exact_split.split(total, weights)
}
