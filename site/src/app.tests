import test_tabs { BrowserTab, css, open_tab }
import ./helpers {
  bills, cards, choose_file, enter, messages, open_small, open_with, percents, provider_bill,
  receipt,
}
import ./rules/companies { small_company }

with test_tabs

test "README.md's walk through one bill has the figures that the page shows" {
  tab = open_tab("/")
  choose_file(tab, "Day,Night,Core\n30,0,10\n0,20,10\n")
  expect messages(tab) == ["Opened 3 divisions and 2 hours. Repeats per bill is 360."]

  enter(tab, "On-demand price", "1.00")
  enter(tab, "Committed price", "0.60")
  enter(tab, "Repeats per bill", "10")
  expect tab.value("Commitment") == "30" and provider_bill(tab) == "$460.00"
  expect receipt(tab).amount("At full price") == "$700.00"

  expect percents(tab) == ["50%", "30%", "20%"] and bills(tab) == ["$211.57", "$135.72", "$112.71"]
  expect tab.texts(css("#bills td:nth-child(3)")) == ["$300.00", "$200.00", "$120.00"]
  expect tab.texts(css("#earned td:not(:last-child)")) == [
    "Day", "$197.14", "$230.00", "$220.00",
    "Night", "$131.43", "$153.33", "$120.00",
    "Core", "$131.43", "$76.67", "$120.00",
  ]

  expect tab.is_visible("Day + Night would save $7.29.")
  expect tab.texts(css("#breakaways td"))[1..] == ["$347.29", "$340.00", "$7.29"]

  tab.click("Keep everyone")
  expect percents(tab) == ["0%", "0%", "100%"] and bills(tab) == ["$220.00", "$120.00", "$120.00"]
}

test "a company that runs nothing shares its commitment evenly" {
  var idle = small_company()
  for at in 0..3 { idle.divisions[at].usage = [0, 0] }
  tab = open_with(idle)
  expect bills(tab) == ["$0.00", "$0.00", "$0.00"]
  enter(tab, "Commitment", "1")
  expect bills(tab) == ["$4.00", "$4.00", "$4.00"] and tab.is_visible("7 of 7 groups")
}

test "every tooltip is on something that takes the focus, or inside one that does" {
  tab = open_small()
  expect tab.count(css("[data-tip]")) > 0
  expect tab.count(css("[data-tip]:not(button):not([tabindex='0'])"))
    == tab.count(css("[tabindex='0']:has(.figures) [data-tip]"))
}

test "the page fits a phone, even with a long name" {
  tab = open_tab("/")
  enter(tab, "Name of Nightly Batch", "Batch".repeat(30))
  tab.resize(360, 800)
  expect not tab.overflows_horizontally(css("html"))
}

test "no name or figure in the results is cut off, at any width" {
  set_time_limit(120s)
  var company = small_company()
  for edit division in company.divisions {
    division.name = "Customer Operations, Europe, Middle East and Africa, {division.name}"
  }

  tab = open_with(company)
  for width in [1280, 800, 360] {
    tab.resize(width, 800)
    expect not tab.overflows_horizontally(
      css("html, main :is(a, b, button, dd, p, small, strong, .name)")
    )
  }

  tab.click("Enter usage")
  expect not tab.overflows_horizontally(css("dialog th"))
}

fn cents(shown: Str) -> Int {
  shown[1..].replace(",", "").replace(".", "").to_int() else panic("that's not an amount")
}

fn bills_add_up(tab: BrowserTab) -> Bool {
  bills(tab).sum(bill => cents(bill)) == cents(provider_bill(tab))
}

fn cards_add_up(tab: BrowserTab) -> Bool {
  due = receipt(tab).amount("With tax") else provider_bill(tab)
  cards(tab).sum(paid => cents(paid)) == cents(due)
}

test "the bills on the page add up, whatever someone does" {
  set_time_limit(180s)
  tab = open_small()
  enter(tab, "Tax rate", each("0", "8.875"))
  for _ in 0..15 {
    tab.run_random_steps(6)
    expect bills(tab).size > 0 and bills_add_up(tab) and cards_add_up(tab)
  }
}
