// Shares the provider's tax among the divisions, at the same rate on each one's bill.
//
// Rounding each tax by itself wouldn't add up. Nor are largest remainders enough, since twins whose
// bills are a cent apart could then pay two cents apart.
import ./fairness { are_fair }
import ./market { Usage }
import ./sales_tax { TaxRate, is_tax_to_nearest_cent, tax_on, tax_parts_per_cent }
import ./tariff { Cents }

part proofs/tax_split

// Whether the taxes add up to the provider's, and none takes a division over a cent above one that
// runs no less.
pub spec fn add_up_and_keep_order(
  taxes: [Cents],
  bills: [Cents],
  rate: TaxRate,
  usage: Usage,
) -> Bool {
  taxes.size == bills.size
    and bills.size == usage.rows.size
    and is_tax_to_nearest_cent(taxes.sum(), rate, bills.sum())
    and every a in 0..bills.size {
      every b in 0..bills.size {
        if usage.runs_no_more(a, b) { bills[a] + taxes[a] <= bills[b] + taxes[b] + 1 }
      }
    }
}

// Whether each tax is that percent of its own bill, rounded up or down.
pub spec fn are_rounded_from_exact(taxes: [Cents], bills: [Cents], rate: TaxRate) -> Bool {
  taxes.size == bills.size and every at in 0..bills.size {
    -100_000 < taxes[at] * 100_000 - bills[at] * rate.units < 100_000
  }
}

// Whether each tax is less than a cent and a half from that percent of its own bill.
pub spec fn are_under_a_cent_and_a_half_from_exact(
  taxes: [Cents],
  bills: [Cents],
  rate: TaxRate,
) -> Bool {
  taxes.size == bills.size and every at in 0..bills.size {
    -150_000 < taxes[at] * 100_000 - bills[at] * rate.units < 150_000
  }
}

pub fn split(bills: [Cents], rate: TaxRate, usage: Usage) -> List<Cents> {
  proved require are_fair(bills, bills.sum(), usage)
  claim add_up_and_keep_order(result, bills, rate, usage)
    and are_under_a_cent_and_a_half_from_exact(result, bills, rate)
  claim every at, tax in result {
    tax >= 0 and if usage.is_bystander(at) { tax == 0 }
  }

  // A tax is only a cent or more from exact if the rules leave no choice.
  claim every other: List<Cents> {
    if add_up_and_keep_order(other, bills, rate, usage)
        and are_rounded_from_exact(other, bills, rate) {
      are_rounded_from_exact(result, bills, rate)
    }
  }

  payers = Payers(bills, rate, usage)
  due = tax_on(bills.sum(), rate)
  (raised, lowered) = (payers.raised(), payers.lowered())
  proof scaled_sum(bills, payers.exact, rate.units)
  proof scaled_sum_is_at_most(lowered, payers.exact)
  spec has_rounding = any other: List<Cents> { payers.is_rounding(other) and other.sum() == due }
  prove if has_rounding { raised.sum() <= due and payers.is_rounding(raised) }

  // From either start no division pays over a cent too much, and each odd cent keeps it so.
  var taxes = if raised.sum() <= due { raised } else { lowered }
  while taxes.sum() < due {
    invariant payers.is_level(taxes) and payers.is_near_exact_taxes(taxes) and taxes.sum() <= due
    invariant if has_rounding { payers.is_rounding(taxes) }

    next = payers.next_to_pay(taxes)
    taxes[next] += 1
  }

  prove every other: List<Cents> {
    if add_up_and_keep_order(other, bills, rate, usage)
        and are_rounded_from_exact(other, bills, rate) {
      payers.is_rounding(other) and other.sum() == due
    }
  }

  prove every at in 0..bills.size {
    every small in 0..bills.size {
      if usage.is_bystander(at) and payers.no_more[small][at] {
        usage.is_bystander(small) and payers.exact[small] == 0
      }
    }
  }

  taxes
}

// `exact` has the taxes before rounding, and `no_more[a][b]` is true if `a` never runs more than
// `b`.
type Payers { bills: List<Cents>, exact: List<i128>, no_more: List<List<Bool>> }
  claim @exact.size == @bills.size and @no_more.size == @bills.size
  claim every at in 0..@bills.size {
    @no_more[at].size == @bills.size and @no_more[at][at] and @bills[at] >= 0 and @exact[at] >= 0
  }
  claim every a in 0..@bills.size {
    every b in 0..@bills.size {
      if @no_more[a][b] {
        @bills[a] <= @bills[b] + 1
          and @exact[a] <= @exact[b] + tax_parts_per_cent / 2
          and (@bills[a] > @bills[b] or @exact[a] <= @exact[b])
          and every c in 0..@bills.size {
            if @no_more[b][c] { @no_more[a][c] }
          }
      }
    }
  }

fn Payers.new(bills: [Cents], rate: TaxRate, usage: Usage) -> Payers {
  proved require are_fair(bills, bills.sum(), usage)
  claim result.bills == bills
  claim every at, bill in bills { result.exact[at] == bill * rate.units }
  claim every a in 0..bills.size {
    every b in 0..bills.size { result.no_more[a][b] == usage.runs_no_more(a, b) }
  }

  no_more = usage.rows.map(small => usage.rows.map(large => never_exceeds(small, large)))
  Payers { bills, exact: bills.map(bill => i128(bill) * rate.units), no_more }
}

fn never_exceeds(small: [Int], large: [Int]) -> Bool {
  require small.size == large.size
  claim result == every hour in 0..small.size { small[hour] <= large[hour] }

  for hour, servers in small {
    if servers > large[hour] { return false }
  }

  true
}

fn Payers.all(self) -> List<Size> {
  claim result.size == @bills.size and every at in 0..@bills.size { result[at] == at }

  List.filled_by(@bills.size, at => at)
}

fn Payers.rounded_down(self, at: Size) -> Cents { Int(@exact[at] / tax_parts_per_cent) }

// Whether rounding down gives more tax to a division that runs no more than the other.
fn Payers.is_inverted(self, small: Size, large: Size) -> Bool {
  @no_more[small][large] and @rounded_down(small) > @rounded_down(large)
}

// The taxes rounded down, with a cent more for the larger division of each inverted pair.
fn Payers.raised(self) -> List<Cents> {
  claim @is_level(result) and @is_near_exact_taxes(result)
  claim every other: List<Cents> {
    if @is_rounding(other) { result.sum() <= other.sum() and @is_rounding(result) }
  }

  taxes = @all().map(at => @rounded_down(at) + Int(@all().any(small => @is_inverted(small, at))))

  prove every other: List<Cents> {
    if @is_rounding(other) { taxes.sum() <= other.sum() and @is_rounding(taxes) }
  } by {
    prove every at in 0..@bills.size { taxes[at] <= other[at] }
  }

  taxes
}

// Or, if there aren't the cents for that, with one less for the smaller division.
fn Payers.lowered(self) -> List<Cents> {
  claim @is_level(result) and @is_near_exact_taxes(result)
  claim every at, tax in result { tax * tax_parts_per_cent <= @exact[at] }

  @all().map(at => @rounded_down(at) - Int(@all().any(large => @is_inverted(at, large))))
}

// Whoever is furthest below their exact tax, of those who may take a cent. The earlier wins a tie.
fn Payers.next_to_pay(self, taxes: [Cents]) -> Size {
  proved require @is_near_exact_taxes(taxes) and taxes.sum() * tax_parts_per_cent < @exact.sum()
  claim result < taxes.size and @owes_more(result, taxes) and @is_free(result, taxes)
  claim every other: List<Cents> {
    if @is_rounding(other) and taxes.sum() < other.sum() {
      taxes[result] * tax_parts_per_cent < @exact[result]
    }
  } by {
    someone_below_is_free(self, taxes, other)
  }

  takers = @all().filter(at => @may_take_a_cent(at, taxes))

  // No claim needs this step, but it shows that the split never gets stuck.
  prove takers.size > 0 by { someone_may_take_a_cent(self, taxes) }
  takers.max_by(at => @shortfall(at, taxes[at])) else panic("someone may take a cent")
}

fn Payers.shortfall(self, at: Size, tax: Cents) -> i128 {
  @exact[at] - i128(tax) * tax_parts_per_cent
}

// Its tax has to be below its own exact one, or that of a division that runs no more. And it
// mustn't already pay more than a division that runs no less.
fn Payers.may_take_a_cent(self, at: Size, taxes: [Cents]) -> Bool {
  require at < taxes.size and taxes.size == @bills.size
  claim result == (@owes_more(at, taxes) and @is_free(at, taxes))

  @all().any(small => @no_more[small][at] and @shortfall(small, taxes[at]) > 0)
    and not @all().any(large => {
      @no_more[at][large] and @bills[at] + taxes[at] > @bills[large] + taxes[large]
    })
}
