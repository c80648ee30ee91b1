// Writes the results as CSV: the bills, the groups that would leave, and the hourly prices.
import csv
import ./groups
import ./scenario { Division }
import ./settlement { Breakaway }
import ./statement { Line }
import ./tariff { Cents, Usd }

data Column { label: Text, amount: Cents }

// The last four are only there if the bills are adjusted or taxed, which goes for every line alike.
fn columns_of(line: Line) -> List<Column> {
  all: List<(Text, Cents?)> = [
    ("Bill", line.bill),
    ("Of which waste", line.unused),
    ("At full price", line.full_price),
    ("Discount", line.discount),
    ("On its own", line.alone),
    ("By total use", line.by_total_use),
    ("By peak use", line.by_peak_use),
    ("By Shapley value", line.by_shapley),
    ("By the blend", line.by_blend),
    ("By hourly prices", line.by_hourly_prices),
    ("Tax", line.tax),
    ("With tax", if line.tax is none { none } else { some(line.pays) }),
  ]
  all.filter_map(((label, amount)) => Column { label, amount: try amount })
}

pub fn write_bills(lines: [Line]) -> Text {
  var out = csv.Writer.for_people(',')
  out.write_row(["Division"] + columns_of(lines[0]).map(column => column.label))
  for line in lines {
    write_amounts(edit out, line.name, columns_of(line).map(column => column.amount))
  }

  out.take_text()
}

pub fn write_breakaways(breakaways: [Breakaway], divisions: [Division]) -> Text {
  var out = csv.Writer.for_people(',')
  out.write_row(["Group", "Billed now", "On its own", "Would save"])
  for found in breakaways {
    members = groups.members(found.group).map(member => divisions[member].name)
    write_amounts(edit out, members.join(" + "), [found.billed, found.alone.cost, found.saving()])
  }

  out.take_text()
}

pub fn write_prices(load: [Int], prices: [Cents]) -> Text {
  var out = csv.Writer.for_people(',')
  out.write_row(["Hour", "Servers", "Price"])
  for hour, servers in load {
    out.write_row(["{hour}", "{servers}", "{Usd.units(prices[hour])}"])
  }

  out.take_text()
}

fn write_amounts(edit out: csv.Writer, label: Str, amounts: [Cents]) {
  out.write_row(["{label}"] + amounts.map(amount => "{Usd.units(amount)}"))
}
