// A line for each division, with its bill and the figures to compare that with.
import fields
import ./blend { Blend }
import ./exact_shares { follows_blend }
import ./groups { Position }
import ./market { Market, load_of_one }
import ./scenario { Division }
import ./settlement { Settlement }
import ./sharing
import ./tariff { Cents }

// `discount` is how far the bill is below the full price. Each `by_` field is the bill that one
// method would give by itself, and `overpayment` is how far the bill is above that of the Shapley
// value. `by_blend` and `by_hourly_prices` are only there if the bill was adjusted between them,
// and `tax` if it's taxed. `pays` is the bill with any tax. It's a field, since a table can only
// sort by those.
pub data Line {
  key id: Position,
  name: Text,
  full_price: Cents,
  alone: Cents,
  bill: Cents,
  unused: Cents,
  discount: Cents,
  by_total_use: Cents,
  by_peak_use: Cents,
  by_shapley: Cents,
  overpayment: Cents,
  by_blend: Cents?,
  by_hourly_prices: Cents?,
  tax: Cents?,
  pays: Cents,
}

pub Line is fields.Fields

pub fn lines(divisions: [Division], market: Market, settled: Settlement) -> List<Line> {
  require divisions.size == settled.bills.size and divisions.size == market.division_count()
  claim result.map(line => line.bill) == settled.bills
  claim every at, line in result {
    line.id == divisions[at].id and line.name == divisions[at].name
  }

  claim every at, line in result {
    line.unused == settled.unused[at]
      and line.full_price == market.tariff.charge(market.usage.rows[at], 0)
      and line.discount == line.full_price - line.bill
      and line.overpayment == line.bill - line.by_shapley
  }

  claim every at, line in result {
    if settled.adjustment is some(adjusted) {
      line.by_blend == adjusted.by_blend.get(at)
        and line.by_hourly_prices == adjusted.by_hourly_prices.get(at)
    } else {
      line.by_blend is none and line.by_hourly_prices is none
    }
  }

  claim every at, line in result {
    if settled.tax is some(levied) {
      line.tax == levied.parts.get(at) and line.pays == line.bill + levied.parts[at]
    } else {
      line.tax is none and line.pays == line.bill
    }
  }

  // No commitment would make a division's own contract cheaper than `alone`, and one gives that.
  claim every at, line in result {
    (every own: Size {
      line.alone <= market.tariff.charge(market.usage.rows[at], own)
    })
      and any own: Size {
        line.alone == market.tariff.charge(market.usage.rows[at], own)
      }
  } by {
    load_of_one(market.usage, at)
  }

  // Each method's column has the bills that it would give by itself.
  claim follows_blend(result.map(line => line.by_total_use), settled.invoice.total, market, Blend {
    total_use: 100,
    peak_use: 0,
    shapley: 0,
  })

  claim follows_blend(result.map(line => line.by_peak_use), settled.invoice.total, market, Blend {
    total_use: 0,
    peak_use: 100,
    shapley: 0,
  })

  claim follows_blend(result.map(line => line.by_shapley), settled.invoice.total, market, Blend {
    total_use: 0,
    peak_use: 0,
    shapley: 100,
  })

  (total, stakes) = (settled.invoice.total, sharing.stakes(market))
  by_total_use = sharing.share(total, stakes, Blend.only(:total_use))
  by_peak_use = sharing.share(total, stakes, Blend.only(:peak_use))
  by_shapley = sharing.share(total, stakes, Blend.only(:shapley))
  List.filled_by(divisions.size, at => {
    full_price = market.tariff.list_price(market.usage.rows[at])
    tax = settled.tax.map(it => it.parts[at])
    Line {
      id: divisions[at].id,
      name: divisions[at].name,
      full_price,
      alone: market.deals[groups.only(at)].cost,
      bill: settled.bills[at],
      unused: settled.unused[at],
      discount: full_price - settled.bills[at],
      by_total_use: by_total_use[at],
      by_peak_use: by_peak_use[at],
      by_shapley: by_shapley[at],
      overpayment: settled.bills[at] - by_shapley[at],
      by_blend: settled.adjustment.map(it => it.by_blend[at]),
      by_hourly_prices: settled.adjustment.map(it => it.by_hourly_prices[at]),
      tax,
      pays: settled.bills[at] + (tax else 0),
    }
  })
}
