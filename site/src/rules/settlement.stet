// The divisions' bills, and the groups that would do better alone. The claims on `settle` are the
// rules in SPEC.md.
import ./blend { Blend }
import ./groups { Group }
import ./market { Deal, Market }
import ./sharing
import ./tariff { Cents, Commitment, Invoice }

// A group whose members are billed more, between them, than their own contract would cost.
pub data Breakaway { group: Group, billed: Cents, alone: Deal }

pub fn Breakaway.saving(self) -> Cents { @billed - @alone.cost }

// `unused` has the part of each bill that pays for unused commitment.
pub type Settlement {
  pub readonly invoice: Invoice,
  pub readonly bills: List<Cents>,
  pub readonly unused: List<Cents>,
  pub readonly breakaways: List<Breakaway>,
}

pub fn settle(market: Market, commitment: Commitment, blend: Blend) -> Settlement {
  spec usage = market.usage
  spec count = usage.rows.size

  // The bills add up to the provider's bill to the cent, including unused commitment.
  claim result.invoice.total == market.tariff.charge(usage.load_of(usage.everyone()), commitment)
  claim result.bills.size == count and result.bills.sum() == result.invoice.total
  claim result.unused.size == count and result.unused.sum() == result.invoice.unused

  // Divisions with identical usage pay within a cent of each other.
  claim every a in 0..count {
    every b in 0..count {
      if usage.rows[a] == usage.rows[b] { result.bills[a] - result.bills[b] <= 1 }
    }
  }

  // Every group that would pay less on its own, with any commitment at all, is reported.
  claim every group in 0..=usage.everyone() {
    every own: Size {
      if market.tariff.charge(usage.load_of(group), own) < groups.sum_over(group, result.bills) {
        any found in result.breakaways { found.group == group }
      }
    }
  }

  // Nobody is told to leave for a saving that they wouldn't get.
  claim every found in result.breakaways {
    found.billed == groups.sum_over(found.group, result.bills)
      and found.alone.cost
        == market.tariff.charge(usage.load_of(found.group), found.alone.commitment)
      and found.alone.cost < found.billed
  }

  // No division is paid to use servers at the others' expense.
  claim every bill in result.bills { bill >= 0 }

  // A division that runs nothing pays nothing, unless nobody else runs anything either.
  claim every at in 0..count {
    if usage.is_bystander(at) { result.bills[at] == 0 }
  }

  // The part of a bill that's put down to waste is never more than the bill.
  claim every at in 0..count { 0 <= result.unused[at] <= result.bills[at] }

  invoice = market.tariff.invoice(market.usage.load(market.usage.everyone()), commitment)
  bills = sharing.share(invoice.total, sharing.stakes(market), blend)
  unused = sharing.split(invoice.unused, bills)
  Settlement { invoice, bills, unused, breakaways: breakaways(market, bills) }
}

// The groups that would save most come first.
fn breakaways(market: Market, bills: [Cents]) -> List<Breakaway> {
  require bills.size == market.division_count()
  claim every group in 0..market.deals.size {
    if market.deals[group].cost < groups.sum_over(group, bills) {
      any found in result { found.group == group }
    }
  }

  claim every found in result {
    market.deals.get(found.group) == found.alone
      and found.billed == groups.sum_over(found.group, bills)
      and found.alone.cost < found.billed
  }

  var overcharged = List<Breakaway>()
  for group, alone in market.deals {
    billed = groups.total(group, bills)
    if alone.cost < billed { overcharged.push(Breakaway { group, billed, alone }) }
  }

  overcharged.sort_by(found => (-found.saving(), groups.size(found.group)))
  overcharged
}
