// Shares the provider's tax among the divisions, at the same rate on each one's bill.
//
// Rounding each tax by itself wouldn't add up. Nor are largest remainders enough, since twins whose
// bills are a cent apart could then pay two cents apart.
import ./adjustment { are_fair }
import ./market { Usage }
import ./sales_tax { TaxRate, tax_on, whole }
import ./tariff { Cents }

// `exact` has the taxes before rounding, and `no_more[a][b]` is true if `a` never runs more than
// `b`.
type Payers { bills: List<Cents>, exact: List<i128>, no_more: List<List<Bool>> }

pub fn split(bills: [Cents], rate: TaxRate, usage: Usage) -> List<Cents> {
  proved require are_fair(bills, bills.sum(), usage)

  payers = Payers {
    bills,
    exact: bills.map(bill => i128(bill) * rate.units),
    no_more: usage.rows.map(small => usage.rows.map(large => never_exceeds(small, large))),
  }

  due = tax_on(bills.sum(), rate)
  raised = payers.raised()
  var taxes = if raised.sum() <= due { raised } else { payers.lowered() }
  while taxes.sum() < due { taxes[payers.next_to_pay(taxes)] += 1 }
  taxes
}

fn never_exceeds(small: [Int], large: [Int]) -> Bool {
  for hour, servers in small {
    if servers > large[hour] { return false }
  }

  true
}

fn Payers.all(self) -> List<Size> { List.filled_by(@bills.size, at => at) }

fn Payers.rounded_down(self, at: Size) -> Cents { Int(@exact[at] / whole) }

// Whether rounding down gives more tax to a division that runs no more than the other.
fn Payers.is_inverted(self, small: Size, large: Size) -> Bool {
  @no_more[small][large] and @rounded_down(small) > @rounded_down(large)
}

// The taxes rounded down, with a cent more for the larger division of each inverted pair.
fn Payers.raised(self) -> List<Cents> {
  @all().map(at => @rounded_down(at) + Int(@all().any(small => @is_inverted(small, at))))
}

// Or, if there aren't the cents for that, with one less for the smaller division.
fn Payers.lowered(self) -> List<Cents> {
  @all().map(at => @rounded_down(at) - Int(@all().any(large => @is_inverted(at, large))))
}

// Whoever is furthest below their exact tax, of those who may take a cent. The earlier wins a tie.
fn Payers.next_to_pay(self, taxes: [Cents]) -> Size {
  @all().filter(at => @may_take_a_cent(at, taxes)).max_by(at => @shortfall(at, taxes[at]))
    else panic("of those who still owe tax, the one that pays least may take a cent")
}

fn Payers.shortfall(self, at: Size, tax: Cents) -> i128 { @exact[at] - i128(tax) * whole }

// Its tax has to be below its own exact one, or that of a division that runs no more. And it
// mustn't already pay more than a division that runs no less.
fn Payers.may_take_a_cent(self, at: Size, taxes: [Cents]) -> Bool {
  @all().any(small => @no_more[small][at] and @shortfall(small, taxes[at]) > 0)
    and not @all().any(large => {
      @no_more[at][large] and @bills[at] + taxes[at] > @bills[large] + taxes[large]
    })
}
