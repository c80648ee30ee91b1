// Moves the blend's bills toward the hourly bills, just as far as it takes to keep every group.
import ./blend { Blend, Percent }
import ./exact_shares { Ratio, are_moved, exact_share, follows_blend, is_within_a_cent, moved }
import ./exact_split
import ./fairness { are_fair }
import ./groups
import ./hourly
import ./market { Market, Usage }
import ./shapley
import ./sharing
import ./tariff { Cents }

part proofs/adjustment

// `bills` are `percent` of the way from one of the other two to the other. Each is rounded by
// itself.
pub data Adjustment {
  percent: Percent,
  bills: List<Cents>,
  by_blend: List<Cents>,
  by_hourly_prices: List<Cents>,
}

// Whether no group's bills come to more than `excess` above its own deal.
pub spec fn savings_are_at_most(excess: Cents, market: Market, bills: [Cents]) -> Bool {
  every group in 0..market.deals.size {
    groups.sum_over(group, bills) - market.deals[group].cost <= excess
  }
}

pub fn adjust(market: Market, total: Cents, blend: Blend) -> Adjustment {
  spec cheapest = market.deals[market.usage.everyone()].cost
  proved require total >= cheapest
  claim are_fair(result.bills, total, market.usage)

  // No group could save more than the excess. At 100% the code doesn't even look.
  claim savings_are_at_most(total - cheapest, market, result.bills)

  // The two ends are the unadjusted bills, and the hourly bills scaled up to the total.
  claim if sharing.stakes(market) returns stakes {
    if sharing.share(total, stakes, blend) returns unadjusted { result.by_blend == unadjusted }
  }

  claim follows_blend(result.by_blend, total, market, blend)
  claim are_fair(result.by_hourly_prices, total, market.usage)
  claim if hourly.bills(market) returns hourly_bills {
    every at, bill in result.by_hourly_prices {
      sharing.is_in_proportion(bill, total, hourly_bills[at], cheapest)
    }
  }

  // Every bill has moved the same percent of the way.
  claim if result.percent == 0 { result.bills == result.by_blend }
  claim if result.percent == 100 { result.bills == result.by_hourly_prices }
  claim if 0 < result.percent < 100 {
    if hourly.bills(market) returns hourly_bills {
      are_moved(result.bills, total, market, blend, hourly_bills, result.percent)
    }
  }

  // No smaller percent would do.
  claim (result.percent == 0) == savings_are_at_most(total - cheapest, market, result.by_blend)
  claim if result.percent > 0 {
    if Way(market, blend) returns way { way.falls_short_until(result.percent, market, total) }
  }

  excess = total - market.deals[market.usage.everyone()].cost
  hourly_bills = hourly.bills(market)
  by_blend = sharing.share(total, sharing.stakes(market), blend)
  by_hourly_prices = sharing.split(total, hourly_bills)
  proof cost_is_zero_just_if_idle(market)
  proof scaling_up_limits_savings(market, hourly_bills, total, by_hourly_prices)
  prove are_fair(by_blend, total, market.usage)
  prove are_fair(by_hourly_prices, total, market.usage)
  if none_saves_over(excess, market, by_blend) {
    return Adjustment { percent: 0, bills: by_blend, by_blend, by_hourly_prices }
  }

  prove not market.usage.is_idle() by { idling_limits_savings(market, hourly_bills, by_blend) }

  // Rounding can make one percent do where the next doesn't, so they're tried in turn.
  way = Way(market, blend)
  for percent in 1..100 {
    invariant way.falls_short_until(percent, market, total)

    bills = way.bills_at(percent, total)
    if none_saves_over(excess, market, bills) {
      proof rounding_is_fair(way, market.usage, percent, total, bills)
      proof rounding_is_moved(way, market, blend, hourly_bills, percent, total, bills)
      return Adjustment { percent, bills, by_blend, by_hourly_prices }
    }
  }

  Adjustment { percent: 100, bills: by_hourly_prices, by_blend, by_hourly_prices }
}

fn none_saves_over(excess: Cents, market: Market, bills: [Cents]) -> Bool {
  claim result == savings_are_at_most(excess, market, bills)

  for group, alone in market.deals {
    if groups.total(group, bills) - alone.cost > excess { return false }
  }

  true
}

// Each division's exact share by the blend and by hourly prices, over one denominator. That's below
// 5 × 10^35 for the largest company, so a hundred times as much still fits in an i128.
type Way { from: List<i128>, to: List<i128> }
  claim @from.size == @to.size and @from.sum() == @to.sum()

fn Way.new(market: Market, blend: Blend) -> Way {
  claim are_weights_for(market.usage, result.from) and are_weights_for(market.usage, result.to)
  claim if hourly.bills(market) returns hourly_bills {
    market.usage.is_idle() or result.runs_between(market, blend, hourly_bills)
  }

  uses = sharing.figures_for(market, :total_use)
  peaks = sharing.figures_for(market, :peak_use)
  values = sharing.figures_for(market, :shapley)
  (all_use, all_peaks, all_values) = (i128(uses.sum()), i128(peaks.sum()), i128(values.sum()))
  per_use = all_peaks * all_values * blend.total_use
  per_peak = all_use * all_values * blend.peak_use
  per_value = all_use * all_peaks * blend.shapley
  from = List.filled_by(
    uses.size,
    at => per_use * uses[at] + per_peak * peaks[at] + per_value * values[at],
  )

  // The hourly bills come to the same cost as the Shapley values, which count parts of a cent.
  hourly_bills = hourly.bills(market)
  per_cent = all_use * all_peaks * 100 * shapley.parts_per_cent
  to = hourly_bills.map(bill => per_cent * bill)

  prove all_values == shapley.parts_per_cent * hourly_bills.sum()
  proof blend_has_weights(market, blend, uses, peaks, values, from)
  proof hourly_bills_have_weights(market.usage, hourly_bills, per_cent, to)
  prove to.sum() == from.sum()
  Way { from, to }
}

fn Way.bills_at(self, percent: Percent, total: Cents) -> List<Cents> {
  claim @is_rounded_at(percent, total, result)

  weights = List.filled_by(@from.size, at => @from[at] * (100 - percent) + @to[at] * percent)
  exact_split.split(total, weights)
}

// Whether the bills at every percent from 1 up to this one let a group save more than the excess.
spec fn Way.falls_short_until(self, percent: Int, market: Market, total: Cents) -> Bool {
  excess = total - market.deals[market.usage.everyone()].cost
  every smaller: Percent {
    if 0 < smaller < percent {
      if @bills_at(smaller, total) returns bills { not savings_are_at_most(excess, market, bills) }
    }
  }
}
