// What a blend means, in exact fractions. None of this runs: it's what the claims hold the bills
// to.
import ./blend { Blend, Method }
import ./market { Market }
import ./shapley
import ./tariff { Cents }

// The figure that a method goes by, for one division.
pub spec fn measure(market: Market, method: Method, division: Int) -> Int {
  row = market.usage.rows.get(division) else return 0
  match method {
    :total_use => row.sum()
    :peak_use => row.max() else 0
    :shapley => shapley.added_in_all_orders(market, 0, market.usage.rows.size, division)
  }
}

pub spec fn measure_of_all(market: Market, method: Method) -> Int {
  range_list(0, market.usage.rows.size).sum(division => measure(market, method, division))
}

pub spec data Ratio { over: Int, under: Int }

// Each method's percentage of the bill is shared in proportion to its own figures. If nobody runs
// anything, the shares are even.
pub spec fn exact_share(market: Market, blend: Blend, division: Int) -> Ratio {
  if market.usage.is_idle() { return Ratio { over: 1, under: market.usage.rows.size } }
  all_use = measure_of_all(market, :total_use)
  all_peaks = measure_of_all(market, :peak_use)
  all_added = measure_of_all(market, :shapley)
  Ratio {
    over: blend.total_use * measure(market, :total_use, division) * all_peaks * all_added
      + blend.peak_use * measure(market, :peak_use, division) * all_use * all_added
      + blend.shapley * measure(market, :shapley, division) * all_use * all_peaks,
    under: 100 * all_use * all_peaks * all_added,
  }
}

// The fractions that are blended have 16 digits, so a bill may be a further cent out for each $10
// trillion of the total.
pub const cents_per_cent_of_error = 1_000_000_000_000_000

// Whether the bill is less than a cent from that share of the total, apart from that allowance.
pub spec fn is_near_exact_share(bill: Cents, total: Cents, share: Ratio) -> Bool {
  error = bill * share.under - total * share.over
  share.under > 0
    and max(error, -error) * cents_per_cent_of_error
      < share.under * (cents_per_cent_of_error + total)
}

pub spec fn follows_blend(bills: [Cents], total: Cents, market: Market, blend: Blend) -> Bool {
  bills.size == market.usage.rows.size and every at in 0..bills.size {
    is_near_exact_share(bills[at], total, exact_share(market, blend, at))
  }
}

// The share that's `percent` of the way from one share to another.
pub spec fn moved(from: Ratio, to: Ratio, percent: Int) -> Ratio {
  Ratio {
    over: (100 - percent) * from.over * to.under + percent * to.over * from.under,
    under: 100 * from.under * to.under,
  }
}

// Whether the bill is less than a cent from that share of the total, with no allowance.
pub spec fn is_within_a_cent(bill: Cents, total: Cents, share: Ratio) -> Bool {
  -share.under < bill * share.under - total * share.over < share.under
}

// Whether the bills are `percent` of the way from the blend to the hourly bills, scaled to the
// total.
pub spec fn are_moved(
  bills: [Cents],
  total: Cents,
  market: Market,
  blend: Blend,
  hourly_bills: [Cents],
  percent: Int,
) -> Bool {
  hourly_bills.size == bills.size and every at in 0..bills.size {
    hourly_share = Ratio { over: hourly_bills[at], under: hourly_bills.sum() }
    is_within_a_cent(bills[at], total, moved(exact_share(market, blend, at), hourly_share, percent))
  }
}
