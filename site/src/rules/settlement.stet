// The divisions' bills, and the groups that would do better alone. The claims on `settle` begin
// with the three rules in SPEC.md, and the rest follow by subject.
import ./adjustment { Adjustment, adjust }
import ./blend { Blend }
import ./exact_shares
import ./groups { Group }
import ./market { Deal, Market, is_best_deal }
import ./sales_tax { TaxRate }
import ./sharing
import ./tariff { Cents, Commitment, Invoice }
import ./tax_split {
  add_up_and_keep_order, are_rounded_from_exact, are_under_a_cent_and_a_half_from_exact,
}

pub fn settle(
  market: Market,
  commitment: Commitment,
  blend: Blend,
  is_adjusted: Bool = false,
  tax_rate: TaxRate = 0,
) -> Settlement {
  spec usage = market.usage
  spec count = usage.rows.size

  // ## The three rules in SPEC.md

  // 1. The divisions' bills add up to the provider's bill to the cent, including unused
  // commitment.
  claim result.invoice.total == market.tariff.charge(usage.company_load(), commitment)
  claim result.bills.size == count and result.bills.sum() == result.invoice.total
  claim result.unused.size == count and result.unused.sum() == result.invoice.unused

  // 2. Divisions with identical usage pay within a cent of each other.
  claim every a in 0..count {
    every b in 0..count {
      if usage.rows[a] == usage.rows[b] { result.bills[a] - result.bills[b] <= 1 }
    }
  }

  // 3. Every group that would pay less on its own, with any commitment at all, is reported.
  claim every group in 0..=usage.everyone() {
    every own: Size {
      if market.tariff.charge(usage.load_of(group), own) < groups.sum_over(group, result.bills) {
        any found in result.breakaways { found.group == group }
      }
    }
  }

  // ## The bills

  // An unadjusted bill is the division's share by the blend of the three methods, to within a cent
  // and the allowance in `is_near_exact_share`.
  claim is_adjusted or exact_shares.follows_blend(result.bills, result.invoice.total, market, blend)

  // No division is paid to use servers at the others' expense.
  claim every bill in result.bills { bill >= 0 }

  // A division that never runs more than another doesn't pay more either, beyond the odd cent.
  claim every a in 0..count {
    every b in 0..count {
      if usage.runs_no_more(a, b) { result.bills[a] - result.bills[b] <= 1 }
    }
  }

  // A division that runs nothing pays nothing, unless nobody else runs anything either.
  claim every at in 0..count {
    if usage.is_bystander(at) { result.bills[at] == 0 }
  }

  // ## The waste

  // The waste is the price of the committed servers that stood idle, hour by hour.
  claim market.tariff.is_itemized(result.invoice, usage.company_load(), commitment)

  // Each division's part of the waste is in proportion to its bill, to within a cent.
  claim every at in 0..count {
    sharing.is_in_proportion(
      result.unused[at],
      result.invoice.unused,
      result.bills[at],
      result.invoice.total,
    )
  }

  // The part of a bill that's put down to waste is never more than the bill.
  claim every at in 0..count { 0 <= result.unused[at] <= result.bills[at] }

  // ## The groups that are reported

  // Nobody is told to leave for a saving that they wouldn't get, or told of less than their best.
  claim every found in result.breakaways {
    1 <= found.group <= usage.everyone()
      and found.billed == groups.sum_over(found.group, result.bills)
      and is_best_deal(found.alone, market.tariff, usage.load_of(found.group))
      and found.alone.cost < found.billed
  }

  // No group is reported twice, and those that would save most come first.
  claim has_no_repeats(result.breakaways) and is_by_saving(result.breakaways)

  // ## The adjustment

  // Adjusted bills are those of `adjust`, whose claims say how far they've moved.
  claim (result.adjustment is not none) == is_adjusted
  claim if result.adjustment is some(adjusted) {
    result.bills == adjusted.bills
      and if adjust(market, result.invoice.total, blend) returns expected { adjusted == expected }
  }

  // With the adjustment, no group could save more than the excess, whatever it committed to.
  spec excess = result.invoice.total - market.deals[usage.everyone()].cost
  claim if is_adjusted {
    every group in 0..=usage.everyone() {
      every own: Size {
        groups.sum_over(group, result.bills) - market.tariff.charge(usage.load_of(group), own)
          <= excess
      }
    }
  }

  // So at the cheapest commitment nobody would leave, even for a cent.
  claim if is_adjusted
      and is_best_deal(
        Deal { commitment, cost: result.invoice.total },
        market.tariff,
        usage.company_load(),
      ) {
    result.breakaways.is_empty()
  }

  // ## The tax

  // The provider's tax is on its whole bill, and the divisions' taxes add up to it.
  claim (result.tax is not none) == (tax_rate > 0)
  claim if result.tax is some(levied) {
    sales_tax.is_tax_to_nearest_cent(levied.total, tax_rate, result.invoice.total)
      and levied.parts.size == count
      and levied.parts.sum() == levied.total
  }

  // With tax too, twins pay within a cent, and running less never costs over a cent more.
  claim if result.tax is some(levied) {
    every a in 0..count {
      every b in 0..count {
        if usage.rows[a] == usage.rows[b] or usage.runs_no_more(a, b) {
          (result.bills[a] + levied.parts[a]) - (result.bills[b] + levied.parts[b]) <= 1
        }
      }
    }
  }

  // No tax is negative, and a division that runs nothing still pays nothing.
  claim if result.tax is some(levied) {
    every at, part in levied.parts {
      part >= 0 and if usage.is_bystander(at) { part == 0 }
    }
  }

  // Each tax is that percent of its own bill, rounded up or down, if any such taxes keep the rules.
  // Otherwise it's still less than a cent and a half away.
  claim if result.tax is some(levied) {
    are_under_a_cent_and_a_half_from_exact(levied.parts, result.bills, tax_rate)
      and every other: List<Cents> {
        if add_up_and_keep_order(other, result.bills, tax_rate, usage)
            and are_rounded_from_exact(other, result.bills, tax_rate) {
          are_rounded_from_exact(levied.parts, result.bills, tax_rate)
        }
      }
  }

  invoice = market.tariff.invoice(market.usage.load(market.usage.everyone()), commitment)
  adjusted = if is_adjusted { some(adjust(market, invoice.total, blend)) } else { none }
  bills = adjusted?.bills else sharing.share(invoice.total, sharing.stakes(market), blend)
  prove groups.sum_over(0, bills) == 0 and market.deals[0].cost >= 0
  unused = sharing.split(invoice.unused, bills)
  leaving = breakaways(market, bills)

  // A group that leaves saves something, so with adjusted bills it takes an excess for one to
  // leave.
  prove if is_adjusted and leaving.size > 0 {
    leaving[0].billed - leaving[0].alone.cost <= invoice.total - market.deals[usage.everyone()].cost
  }

  tax = if tax_rate > 0 {
    some(Tax {
      total: sales_tax.tax_on(invoice.total, tax_rate),
      parts: tax_split.split(bills, tax_rate, market.usage),
    })
  } else {
    none
  }

  Settlement { invoice, bills, unused, breakaways: leaving, adjustment: adjusted, tax }
}

// `unused` has the part of each bill that pays for unused commitment. There's only a `tax` if its
// rate is above 0, and every other figure is before tax.
pub type Settlement {
  pub readonly invoice: Invoice,
  pub readonly bills: List<Cents>,
  pub readonly unused: List<Cents>,
  pub readonly breakaways: List<Breakaway>,
  pub readonly adjustment: Adjustment?,
  pub readonly tax: Tax?,
}

// The provider's tax, and each division's part of it.
pub data Tax { total: Cents, parts: List<Cents> }

// A group whose members are billed more, between them, than their own contract would cost.
pub data Breakaway { group: Group, billed: Cents, alone: Deal }

pub fn Breakaway.saving(self) -> Cents {
  claim @alone.cost + result == @billed

  @billed - @alone.cost
}

// The brief's third rule again, for any divisions that someone picks, however groups are numbered.
pub proof fn any_divisions_that_would_pay_less_are_reported(
  market: Market,
  commitment: Commitment,
  blend: Blend,
  is_adjusted: Bool,
  tax_rate: TaxRate,
  chosen: [Bool],
  own: Size,
) {
  require chosen.size == market.usage.rows.size

  spec alone = market.tariff.charge(market.usage.load_of_chosen(chosen), own)
  claim if settle(
    market,
    commitment,
    blend,
    is_adjusted: is_adjusted,
    tax_rate: tax_rate,
  ) returns settled {
    if alone < groups.sum_of_chosen(chosen, settled.bills) {
      any found in settled.breakaways { groups.stands_for(found.group, chosen) }
    }
  }

  spec group = groups.number_of(chosen)
  groups.every_choice_has_a_number(chosen)
  prove market.usage.load_of(group) == market.usage.load_of_chosen(chosen)
  prove if settle(
    market,
    commitment,
    blend,
    is_adjusted: is_adjusted,
    tax_rate: tax_rate,
  ) returns settled {
    groups.sum_over(group, settled.bills) == groups.sum_of_chosen(chosen, settled.bills)
  }
}

// The adjustment sets out from the very bills that there would be without it.
pub proof fn adjusting_starts_from_the_blend(market: Market, commitment: Commitment, blend: Blend) {
  claim if settle(market, commitment, blend) returns plain {
    if settle(market, commitment, blend, is_adjusted: true) returns adjusted {
      adjusted.adjustment?.by_blend == plain.bills
    }
  }
}

// The rate changes no figure before tax, and no group that's reported.
pub proof fn tax_changes_nothing_else(
  market: Market,
  commitment: Commitment,
  blend: Blend,
  is_adjusted: Bool,
  tax_rate: TaxRate,
) {
  claim if settle(market, commitment, blend, is_adjusted: is_adjusted) returns untaxed {
    if settle(
      market,
      commitment,
      blend,
      is_adjusted: is_adjusted,
      tax_rate: tax_rate,
    ) returns taxed {
      taxed.invoice == untaxed.invoice
        and taxed.bills == untaxed.bills
        and taxed.unused == untaxed.unused
        and taxed.breakaways == untaxed.breakaways
        and taxed.adjustment == untaxed.adjustment
    }
  }
}

pub spec fn has_no_repeats(all: [Breakaway]) -> Bool {
  every later in 0..all.size {
    every earlier in 0..later { all[earlier].group != all[later].group }
  }
}

pub spec fn is_by_saving(all: [Breakaway]) -> Bool {
  every later in 0..all.size {
    every earlier in 0..later {
      all[earlier].billed - all[earlier].alone.cost >= all[later].billed - all[later].alone.cost
    }
  }
}

// Whether these are just the groups whose bills come to more than their own deals.
pub spec fn are_those_overcharged(all: [Breakaway], market: Market, bills: [Cents]) -> Bool {
  (every group in 0..market.deals.size {
    if market.deals[group].cost < groups.sum_over(group, bills) {
      any found in all { found.group == group }
    }
  })
    and every found in all {
      market.deals.get(found.group) == found.alone
        and found.billed == groups.sum_over(found.group, bills)
        and found.alone.cost < found.billed
    }
}

fn breakaways(market: Market, bills: [Cents]) -> List<Breakaway> {
  require bills.size == market.division_count()
  claim are_those_overcharged(result, market, bills)
  claim has_no_repeats(result) and is_by_saving(result)

  var overcharged = List<Breakaway>()
  for group, alone in market.deals {
    billed = groups.total(group, bills)
    if alone.cost < billed { overcharged.push(Breakaway { group, billed, alone }) }
  }

  overcharged.sort_by(found => (-found.saving(), groups.size(found.group)))
  overcharged
}
