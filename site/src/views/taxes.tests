import test_tabs { BrowserTab, css, open_tab }
import ../helpers {
  adjustment_switch, bills, cards, downloaded, duplicate_division, enter, open_example, open_file,
  open_small, open_with, receipt, remove_division,
}
import ../rules/blend { Blend }
import ../rules/companies { company_of, largest_company, small_bills, small_company, three_offices }
import ../rules/examples { Example }
import ../rules/scenario { Scenario }
import ../rules/tariff { Tariff }

with test_tabs

fn by_peak_use() -> Scenario { Scenario { ..small_company(), blend: Blend.only(:peak_use) } }

fn taxes(tab: BrowserTab) -> List<Text> { tab.texts(css("#taxes td:nth-child(3)")) }

test "the receipt has the tax on the whole bill, while there's a rate" {
  tab = open_small()
  untaxed = receipt(tab)
  enter(tab, "Tax rate", "20")
  expect receipt(tab).labels == untaxed.labels[..4] + ["Tax", "With tax"] + untaxed.labels[4..]
  expect receipt(tab).amounts == untaxed.amounts[..4] + ["$92.00", "$552.00"] + untaxed.amounts[4..]
  enter(tab, "Tax rate", "0")
  expect receipt(tab) == untaxed

  enter(tab, "Tax rate", "20")
  enter(tab, "Commitment", "35")
  expect receipt(tab).amounts
    == ["$390.00", "$30.00", "$50.00", "$470.00", "$94.00", "$564.00", "$700.00", "$230.00"]
}

test "the cards, a table and the download have the tax, until the rate is 0 again" {
  tab = open_with(by_peak_use())
  (page, rows) = (tab.texts(css("aside, main")), downloaded(tab, "The bills"))
  enter(tab, "Tax rate", "20")
  expect receipt(tab).amounts[3..6] == ["$460.00", "$92.00", "$552.00"]
  expect tab.texts(css("#taxes :is(th, td)")) == [
    "Division", "Before tax", "Tax", "With tax",
    "Day", "$230.00", "$46.00", "$276.00",
    "Night", "$153.33", "$30.67", "$184.00",
    "Core", "$76.67", "$15.33", "$92.00",
  ]
  expect cards(tab) == ["$276.00", "$184.00", "$92.00"]
  expect tab.has_text(css("#taxes p"), "every figure is before tax")
  expect downloaded(tab, "The bills") == [
    rows[0] + ",Tax,With tax",
    rows[1] + ",46.00,276.00",
    rows[2] + ",30.67,184.00",
    rows[3] + ",15.33,92.00",
  ]
  expect tab.is_visible("1 group would pay less alone")
  expect tab.is_visible("Day + Night would save $43.33.")

  enter(tab, "Tax rate", "0")
  expect tab.texts(css("aside, main")) == page and downloaded(tab, "The bills") == rows
  expect tab.count(css("#taxes")) == 0 and cards(tab) == ["$230.00", "$153.33", "$76.67"]
}

test "an adjusted bill is the one that's taxed" {
  tab = open_with(Scenario { ..by_peak_use(), tax_rate: 20 })
  tab.click(adjustment_switch)
  expect bills(tab) == ["$300.00", "$40.00", "$120.00"]
  expect cards(tab) == ["$360.00", "$48.00", "$144.00"]
  expect tab.is_visible("No group would pay less alone")
  rows = downloaded(tab, "The bills")
  expect rows[0].ends_with(",By the blend,By hourly prices,Tax,With tax")
  expect rows[1].ends_with(",230.00,300.00,60.00,360.00")
}

fn all_but_the_tax(tab: BrowserTab) -> List<Text> {
  others = ["The hourly prices", "The groups that would leave", "The usage, to edit and open again"]
  tab.texts(css(".findings, .promise > :first-child, #bills > :not(#taxes), #breakaways, #earned"))
    + others.flat_map(item => downloaded(tab, item))
}

test "the rate changes no other figure or download" {
  set_time_limit(120s)
  tab = open_with(Scenario {
    ..by_peak_use(),
    commitment: each(none, some(35)),
    is_adjusted: each(true, false),
  })

  before = all_but_the_tax(tab)
  enter(tab, "Tax rate", "20")
  expect taxes(tab).size == 3 and all_but_the_tax(tab) == before
}

test "unused commitment is taxed too, but shown before tax" {
  tab = open_with(Scenario { ..by_peak_use(), tax_rate: 20 })
  enter(tab, "Commitment", "35")
  expect receipt(tab).amounts[3..6] == ["$470.00", "$94.00", "$564.00"]
  expect cards(tab) == ["$282.00", "$188.00", "$94.00"]
  expect tab.has_text(css(".sum"), "including $30.00 of unused commitment")
  expect tab.texts(css("#breakaways td"))
    .chunks(4)
    .any(row => row == ["The whole company", "$470.00", "$460.00", "$10.00"])
}

test "a rate with three decimals" {
  tab = open_with(three_offices())
  enter(tab, "Tax rate", "9.975")
  expect receipt(tab).amount("Tax") == "$104.74" and taxes(tab) == ["$40.17", "$39.46", "$25.11"]
  expect cards(tab) == ["$442.91", "$435.01", "$276.82"] and tab.is_visible("Lab would save $1.71.")
}

test "half a cent rounds up, and a refused rate leaves what's paid" {
  dime = Tariff { on_demand: 0.10, committed: 0.10, repeats: 1 }
  tab = open_with(Scenario { ..company_of([("Solo", [1])]), tariff: dime })
  for (rate, paid) in [("5", "$0.11"), ("4.999", "$0.10"), ("50", "$0.15")] {
    enter(tab, "Tax rate", rate)
    expect cards(tab) == [paid] and receipt(tab).amount("With tax") == paid
  }

  for mistake in ["-1", "50.001", "8.8755", "abc"] {
    enter(tab, "Tax rate", mistake)
    expect cards(tab) == ["$0.15"] and tab.value("Tax rate") == "50"
  }
}

test "twins whose bills are a cent apart don't pay two cents apart" {
  tab = open_with(Scenario {
    ..company_of([("A", [1]), ("B", [1])]),
    tariff: Tariff { on_demand: 1.00, committed: 0.05, repeats: 1 },
    commitment: 1,
    tax_rate: 20,
  })

  // The exact taxes are 10.6 and 10.4 cents.
  expect bills(tab) == ["$0.53", "$0.52"]
    and receipt(tab).amounts[3..6] == ["$1.05", "$0.21", "$1.26"]
  expect cards(tab) == ["$0.63", "$0.63"]
}

test "the cards follow a division that's removed or duplicated" {
  tab = open_with(Scenario { ..small_company(), tax_rate: 50 })
  remove_division(tab, "Day")
  expect cards(tab) == ["$240.00", "$240.00"]
  duplicate_division(tab, "Core")

  // The exact taxes are $73.335, $73.335 and $73.33.
  expect bills(tab) == ["$146.67", "$146.67", "$146.66"]
  expect cards(tab) == ["$220.01", "$220.00", "$219.99"]
}

test "the largest bill is taxed to the cent" {
  set_time_limit(120s)
  tab = open_with(largest_company())
  enter(tab, "Tax rate", "8.875")
  expect receipt(tab).amounts[4..6] == ["$9,666,792,000,000.00", "$118,588,392,000,000.00"]
  expect cards(tab) == List<Text>.filled(8, "$14,823,549,000,000.00")
  enter(tab, "Tax rate", "50")
  expect downloaded(tab, "The bills")[8].ends_with(",6807600000000.00,20422800000000.00")
}

test "an entry that isn't a rate is refused with the limits, and isn't a step to undo" {
  tab = open_small()
  enter(tab, "Tax rate", "8.875")
  enter(tab, "Tax rate", each("-1", "50.001", "8.8755", "abc", ""))
  expect tab.is_visible("A tax rate is a percent from 0 to 50, with up to three decimals.")
  expect tab.value("Tax rate") == "8.875" and receipt(tab).amount("With tax") == "$500.83"
  tab.click("Undo")
  expect tab.value("Tax rate") == "0" and tab.is_disabled("Undo")
}

test "the rate is undone and saved, outlasts a file, and is 0 in an example" {
  tab = open_tab("/")
  expect tab.value("Tax rate") == "0"
  enter(tab, "Tax rate", "20")
  tab.click("Undo")
  expect tab.value("Tax rate") == "0" and tab.is_disabled("Undo")
  tab.click("Redo")
  expect tab.value("Tax rate") == "20"
  tab.reload()
  expect tab.value("Tax rate") == "20" and open_tab("/").value("Tax rate") == "20"

  open_file(tab, "A,B\n1,2\n3,4")
  expect bills(tab).size == 2 and tab.value("Tax rate") == "20"
  open_example(tab, "Follow the sun")
  expect tab.value("Tax rate") == "0"
}

test "work that was saved before there was a rate opens at 0" {
  tab = open_tab("/")
  tab.store(
    :local,
    "scenario",
    `{"divisions":[{"id":5,"name":"Day","usage":[30,0]},{"id":0,"name":"Night","usage":[0,20]},{"id":1,"name":"Core","usage":[10,10]}],"tariff":{"on_demand":1.00,"committed":0.60,"repeats":10},"blend":{"total_use":100,"peak_use":0,"shapley":0},"is_adjusted":false}`,
  )
  tab.reload()
  expect bills(tab) == small_bills and tab.value("Tax rate") == "0"
}

test "a saved rate that's out of bounds is never charged" {
  tab = open_small()
  enter(tab, "Tax rate", "8.875")
  saved = tab.stored(:local, "scenario") else panic("it was just stored")
  tab.store(:local, "scenario", saved.replace("8.875", each("-1", "50.001")))
  tab.reload()
  expect tab.value("Tax rate") == "0" and tab.has_text(css("main > .alert"), "couldn't be read")
}

test "nothing that the tax adds is cut off" {
  set_time_limit(120s)
  tab = open_with(Scenario { ..Example.overcommitted.scenario(), tax_rate: 8.875 })
  for width in [1280, 800, 360] {
    tab.resize(width, 800)
    expect not tab.overflows_horizontally(
      css("html, .contract, .term, .receipt dd, #taxes :is(p, div:has(> table))")
    )
  }
}
