part of sharing

// The code's figures are the method's in other units, so they give the same fractions.
proof fn are_fractions_of(market: Market, method: Method, figures: [Int], parts: [Int]) {
  require are_figures(figures, market, method) and parts.size == figures.size
  require every at in 0..parts.size { is_fraction(parts[at], figures[at], figures.sum()) }
  claim are_fractions(parts, market, method)

  all = measure_of_all(market, method)
  if market.usage.is_idle() { return }
  prove every at in 0..parts.size { is_fraction(parts[at], measure(market, method, at), all) } by {
    scale_keeps_fraction(
      parts[at],
      figures[at],
      figures.sum(),
      all,
      figures.sum(),
      measure(market, method, at),
      all,
    )
  }
}

proof fn units_cancel(market: Market, method: Method, figures: [Int], times: Int, per: Int) {
  spec rows = market.usage.rows

  require figures.size == rows.size and times > 0 and per > 0
  require every at in 0..rows.size {
    figures[at] * times == per * measure(market, method, at)
      and figures[at] >= 0
      and (figures[at] > 0) == rows[at].any(servers => servers > 0)
  }

  claim are_figures(figures, market, method)

  measures_add_up(market, method, figures, times, per)
}

proof fn measures_add_up(market: Market, method: Method, figures: [Int], times: Int, per: Int) {
  spec rows = market.usage.rows

  require figures.size == rows.size and times > 0 and per > 0
  require every at in 0..rows.size {
    figures[at] * times == per * measure(market, method, at)
      and figures[at] >= 0
      and (figures[at] > 0) == rows[at].any(servers => servers > 0)
  }

  claim figures.sum() * times == per * measure_of_all(market, method)
  claim figures.sum() >= 0 and measure_of_all(market, method) >= 0
  claim (measure_of_all(market, method) > 0) == not market.usage.is_idle()

  all = range_list(0, rows.size)
  sum_scaled(all, times, at => figures.get(at) else 0, at => per * measure(market, method, at))
  prove (figures.sum() > 0) == not market.usage.is_idle()
}

proof fn scale_keeps_fraction(
  fraction: Int,
  part: Int,
  all: Int,
  times: Int,
  per: Int,
  other_part: Int,
  other_all: Int,
) {
  require times > 0 and per > 0 and all >= 0 and is_fraction(fraction, part, all)
  require part * times == per * other_part and all * times == per * other_all
  claim is_fraction(fraction, other_part, other_all)

  scaling_keeps_order(part * parts_in_one, fraction * all, times)
}

// Each fraction gains less than one part by being rounded up.
proof fn fractions_add_up(parts: [Int], market: Market, method: Method) {
  require parts.size == market.usage.rows.size and are_fractions(parts, market, method)
  require not market.usage.is_idle()
  claim parts_in_one <= parts.sum() <= parts_in_one + 8

  all = measure_of_all(market, method)
  first_fractions_add_up(parts, market, method, all, parts.size)
}

proof fn first_fractions_add_up(
  parts: [Int],
  market: Market,
  method: Method,
  all: Int,
  count: Int,
) {
  require 0 <= count <= parts.size and all > 0
  require every at in 0..parts.size { is_fraction(parts[at], measure(market, method, at), all) }
  decreases count

  spec exact = range_list(0, count).sum(at => measure(market, method, at)) * parts_in_one
  claim exact <= parts[..count].sum() * all <= exact + count * all

  if count > 0 {
    first_fractions_add_up(parts, market, method, all, count - 1)
  }
}

spec fn weight_of(stake: Stake, blend: Blend) -> Int {
  stake.total_use * blend.total_use
    + stake.peak_use * blend.peak_use
    + stake.shapley * blend.shapley
}

proof fn weights_add_up(stakes: [Stake], blend: Blend, weights: [Int]) {
  require weights.size == stakes.size
  require every at in 0..stakes.size { weights[at] == weight_of(stakes[at], blend) }
  claim weights.sum()
    == stakes.map(stake => Int(stake.total_use)).sum() * blend.total_use
      + stakes.map(stake => Int(stake.peak_use)).sum() * blend.peak_use
      + stakes.map(stake => Int(stake.shapley)).sum() * blend.shapley

  last = stakes.size - 1
  if last >= 0 { weights_add_up(stakes[..last], blend, weights[..last]) }
}

proof fn split_follows_blend(
  market: Market,
  stakes: [Stake],
  blend: Blend,
  weights: [Int],
  amount: Cents,
  parts: [Cents],
) {
  require are_stakes_in(stakes, market)
    and weights.size == stakes.size
    and parts.size == stakes.size
  require every at in 0..stakes.size {
    weights[at] == weight_of(stakes[at], blend)
      and 0 <= parts[at] <= amount
      and is_in_proportion(parts[at], amount, weights[at], weights.sum())
      and (weights.sum() != 0 or is_in_proportion(parts[at], amount, 1, weights.size))
  }

  claim follows_blend(parts, amount, market, blend)

  if market.usage.is_idle() {
    prove every weight in weights { weight == 0 }
    return
  }

  (totals, peaks, values) = (
    stakes.map(stake => Int(stake.total_use)),
    stakes.map(stake => Int(stake.peak_use)),
    stakes.map(stake => Int(stake.shapley)),
  )

  // Each method's fractions come to just over 1, so the weights come to just over 100%.
  fractions_add_up(totals, market, :total_use)
  fractions_add_up(peaks, market, :peak_use)
  fractions_add_up(values, market, :shapley)
  weights_add_up(stakes, blend, weights)
  mean_is_between(totals.sum(), peaks.sum(), values.sum(), blend, parts_in_one, parts_in_one + 8)
  prove every at in 0..parts.size {
    is_near_exact_share(parts[at], amount, exact_share(market, blend, at))
  } by {
    weight_is_near_share(market, stakes, blend, at)
    rounding_stays_near(
      parts[at],
      amount,
      weights[at],
      weights.sum(),
      exact_share(market, blend, at),
    )
  }
}

proof fn mean_is_between(a: Int, b: Int, c: Int, blend: Blend, low: Int, high: Int) {
  require low <= a <= high and low <= b <= high and low <= c <= high
  claim 100 * low <= a * blend.total_use + b * blend.peak_use + c * blend.shapley <= 100 * high
}

// A weight counts hundredths of a part, and rounding up adds at most a hundred of those.
spec fn is_weight_for(weight: Int, share: Ratio) -> Bool {
  share.under > 0
    and 0 <= weight * share.under - 100 * parts_in_one * share.over <= 100 * share.under
}

proof fn weight_is_near_share(market: Market, stakes: [Stake], blend: Blend, at: Int) {
  require are_stakes_in(stakes, market) and 0 <= at < stakes.size and not market.usage.is_idle()
  claim is_weight_for(weight_of(stakes[at], blend), exact_share(market, blend, at))

  (used, peak, added) =
    (measure(market, :total_use, at), measure(market, :peak_use, at), measure(market, :shapley, at))
  (all_use, all_peaks, all_added) = (
    measure_of_all(market, :total_use),
    measure_of_all(market, :peak_use),
    measure_of_all(market, :shapley),
  )
  blend_over_one_denominator(stakes[at], blend, used, all_use, peak, all_peaks, added, all_added)
}

proof fn blend_over_one_denominator(
  stake: Stake,
  blend: Blend,
  used: Int,
  all_use: Int,
  peak: Int,
  all_peaks: Int,
  added: Int,
  all_added: Int,
) {
  require all_use > 0 and is_fraction(stake.total_use, used, all_use)
  require all_peaks > 0 and is_fraction(stake.peak_use, peak, all_peaks)
  require all_added > 0 and is_fraction(stake.shapley, added, all_added)
  claim is_weight_for(weight_of(stake, blend), Ratio {
    over: blend.total_use * used * all_peaks * all_added
      + blend.peak_use * peak * all_use * all_added
      + blend.shapley * added * all_use * all_peaks,
    under: 100 * all_use * all_peaks * all_added,
  })

  mean_is_between(
    scaled_excess(stake.total_use, used, all_use, all_peaks, all_added),
    scaled_excess(stake.peak_use, peak, all_peaks, all_use, all_added),
    scaled_excess(stake.shapley, added, all_added, all_use, all_peaks),
    blend,
    0,
    all_use * all_peaks * all_added,
  )
}

// What rounding up added to a fraction, over the product of all three denominators.
spec fn scaled_excess(fraction: Int, part: Int, all: Int, second: Int, third: Int) -> Int {
  claim if all > 0 and second > 0 and third > 0 and is_fraction(fraction, part, all) {
    0 <= result < all * second * third
  }

  (fraction * all - part * parts_in_one) * second * third
}

proof fn rounding_stays_near(part: Cents, amount: Cents, weight: Int, all: Int, share: Ratio) {
  require 0 <= part <= amount
    and 0 <= weight <= all
    and 100 * parts_in_one <= all <= 100 * (parts_in_one + 8)
  require is_in_proportion(part, amount, weight, all) and is_weight_for(weight, share)
  claim is_near_exact_share(part, amount, share)

  (over, under) = (share.over, share.under)
  prove amount * weight < (part + 1) * 100 * parts_in_one + 800 * amount
  scaling_keeps_order((part - 1) * 100 * parts_in_one, amount * weight, under)
}

proof fn less_in_every_hour(less: [Int], more: [Int]) {
  require less.size == more.size and every hour in 0..less.size { less[hour] <= more[hour] }
  claim less.sum() <= more.sum() and (less.max() else 0) <= (more.max() else 0)
}
