// A company that's small enough to work out by hand, for the page tests.
//
// Servers cost $1.00 on demand and $0.60 committed, and its two hours repeat ten times.
//
//     Group     Usage   Best commitment  Cost alone
//     Day       30, 0   0                $300
//     Night     0, 20   0                $200
//     Core      10, 10  10               $120
//     D + N     30, 20  20               $340
//     D + C     40, 10  10               $420
//     N + C     10, 30  10               $320
//     Everyone  40, 30  30               $460
//
// So the Shapley values are $220, $120 and $120.
import json
import test_tabs { BrowserTab, css, open_tab }
import ./rules/blend { Blend }
import ./rules/scenario { Division, Scenario }
import ./rules/tariff { Tariff }

pub fn small_company() -> Scenario {
  Scenario {
    divisions: [
      Division { id: 5, name: "Day", usage: [30, 0] },
      Division { id: 0, name: "Night", usage: [0, 20] },
      Division { id: 1, name: "Core", usage: [10, 10] },
    ],
    tariff: Tariff { on_demand: 1.00, committed: 0.60, repeats: 10 },
    commitment: none,
    blend: Blend.only(:total_use),
  }
}

// Divisions named in turn, at the small company's prices.
pub fn company_of(named: [(Text, List<Int>)]) -> Scenario {
  divisions =
    List.filled_by(named.size, id => Division { id, name: named[id].0, usage: named[id].1 })
  Scenario { ..small_company(), divisions }
}

// Together they run 30, 11, 45, 30 and 30, and their cheapest commitment is 30.
pub fn three_offices() -> Scenario {
  company_of([("East", [20, 1, 30, 5, 0]), ("West", [5, 5, 10, 10, 25]), ("Lab", [5, 5, 5, 15, 5])])
}

// A runs one server, B two, C four and so on, so a group's cost alone tells who's in it: $6 for
// each server. The company has promised twice what it runs, so every group is billed double that.
pub fn doubling_company() -> Scenario {
  Scenario {
    ..small_company(),
    divisions: List.filled_by(8, id => Division {
      id: 7 - id,
      name: letters[id],
      usage: [2.pow(id)],
    }),
    commitment: 510,
  }
}

const letters: List<Text> = ["A", "B", "C", "D", "E", "F", "G", "H"]

// The divisions of that company that run this many servers between them.
pub fn names_running(servers: Int) -> List<Text> {
  var names = List<Text>(), left = servers
  for name in letters {
    if left % 2 == 1 { names.push(name) }
    left /= 2
  }

  names
}

pub fn open_with(company: Scenario) -> BrowserTab {
  tab = open_tab("/")
  tab.store(:local, "scenario", json.encode(company))
  tab
}

pub fn open_small() -> BrowserTab { open_with(small_company()) }

pub fn bills(tab: BrowserTab) -> List<Text> { tab.texts(css("#bills .bill")) }

pub fn provider_bill(tab: BrowserTab) -> Text { tab.texts(css(".receipt .total dd")).join(" ") }

pub const small_bills: List<Text> = ["$197.14", "$131.43", "$131.43"]

pub fn choose_example(tab: BrowserTab, title: Str) {
  tab.click("Examples")
  tab.click(title)
}

pub fn choose_file(tab: BrowserTab, contents: [u8], name: Str = "usage.csv") {
  tab.add_file(name, "text/csv", contents)
  tab.type(css("input[type=file]"), name)
}

pub fn downloaded(tab: BrowserTab, item: Str) -> List<Text> {
  tab.click("Download")
  tab.click(item)
  text = tab.downloads().last()?.text() else ""
  text.replace("\u{feff}", "").lines().map(line => "{line}")
}

pub fn enter(tab: BrowserTab, field: Str, text: Str) {
  tab.type(field, text)
  tab.press("enter")
}

// Points at a place in an element, by fractions of its width and height.
pub fn point_within(tab: BrowserTab, selector: Str, across: F64, down: F64) {
  box = tab.bounding_box(css(selector))
  tab.point_at(css(selector), box.width * across, box.height * down)
}
