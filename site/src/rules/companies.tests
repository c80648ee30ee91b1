// The prices and the companies that tests share.
import ./blend { Blend }
import ./groups { max_divisions }
import ./market { Market, Usage }
import ./scenario { Division, Scenario }
import ./tariff { Tariff, max_hours, max_repeats, max_servers }

pub const dollar = Tariff { on_demand: 1.00, committed: 0.60, repeats: 1 }
pub const dollar_ten_times = Tariff { ..dollar, repeats: 10 }

pub fn market_of(rows: List<List<Int>>, terms: Tariff = dollar) -> Market {
  Market(Usage { hours: rows[0].size, rows }, terms)
}

pub fn market_for(company: Scenario) -> Market { Market(company.usage(), company.tariff) }

// A company that's small enough to work out by hand.
//
// Servers cost $1.00 on demand and $0.60 committed, and its two hours repeat ten times.
//
//     Group     Usage   Best commitment  Cost alone
//     Day       30, 0   0                $300
//     Night     0, 20   0                $200
//     Core      10, 10  10               $120
//     D + N     30, 20  20               $340
//     D + C     40, 10  10               $420
//     N + C     10, 30  10               $320
//     Everyone  40, 30  30               $460
//
// So the Shapley values are $220, $120 and $120.
pub fn small_company() -> Scenario {
  Scenario {
    divisions: [
      Division { id: 5, name: "Day", usage: [30, 0] },
      Division { id: 0, name: "Night", usage: [0, 20] },
      Division { id: 1, name: "Core", usage: [10, 10] },
    ],
    tariff: dollar_ten_times,
    commitment: none,
    blend: Blend.only(:total_use),
  }
}

pub const small_bills: List<Text> = ["$197.14", "$131.43", "$131.43"]

// Divisions named in turn, at the small company's prices.
pub fn company_of(named: [(Text, List<Int>)]) -> Scenario {
  divisions =
    List.filled_by(named.size, id => Division { id, name: named[id].0, usage: named[id].1 })
  Scenario { ..small_company(), divisions }
}

// Together they run 30, 11, 45, 30 and 30, and their cheapest commitment is 30.
pub fn three_offices() -> Scenario {
  company_of([("East", [20, 1, 30, 5, 0]), ("West", [5, 5, 10, 10, 25]), ("Lab", [5, 5, 5, 15, 5])])
}

// A runs one server, B two, C four and so on, so a group's cost alone tells who's in it: $6 for
// each server. The company has promised twice what it runs, so every group is billed double that.
pub fn doubling_company() -> Scenario {
  Scenario {
    ..small_company(),
    divisions: List.filled_by(8, id => Division {
      id: 7 - id,
      name: letters[id],
      usage: [2.pow(id)],
    }),
    commitment: 510,
  }
}

const letters: List<Text> = ["A", "B", "C", "D", "E", "F", "G", "H"]

// The divisions of that company that run this many servers between them.
pub fn names_running(servers: Int) -> List<Text> {
  var names = List<Text>(), left = servers
  for name in letters {
    if left % 2 == 1 { names.push(name) }
    left /= 2
  }

  names
}

// One division is steady, four work early in the month and three work late.
pub fn company_of_trillions() -> Scenario {
  early = List.filled_by(744, hour => if hour < 300 { 99_997 } else { 0 })
  late = List.filled_by(744, hour => if hour < 300 { 0 } else { 99_989 })
  Scenario {
    ..company_of([
      ("A", List.filled(744, 99_999)),
      ("B", early), ("C", early), ("D", early), ("E", early),
      ("F", late), ("G", late), ("H", late),
    ]),
    tariff: Tariff { on_demand: 500, committed: 312.34, repeats: 366 },
  }
}

// Everything is at its limit.
pub fn largest_company() -> Scenario {
  busiest = List.filled(max_hours, max_servers)
  Scenario {
    ..company_of(List.filled_by(max_divisions, at => (letters[at], busiest))),
    tariff: Tariff { on_demand: 500, committed: 500, repeats: max_repeats },
  }
}
