import test_tabs { BrowserTab, css, open_tab }
import ./helpers { bills, cards, enter, open_small, open_with, provider_bill, receipt }
import ./rules/companies { small_company }

with test_tabs

test "a company that runs nothing shares its commitment evenly" {
  var idle = small_company()
  for at in 0..3 { idle.divisions[at].usage = [0, 0] }
  tab = open_with(idle)
  expect bills(tab) == ["$0.00", "$0.00", "$0.00"]
  enter(tab, "Commitment", "1")
  expect bills(tab) == ["$4.00", "$4.00", "$4.00"] and tab.is_visible("7 of 7 groups")
}

test "every tooltip is on something that takes the focus, or inside one that does" {
  tab = open_small()
  expect tab.count(css("[data-tip]")) > 0
  expect tab.count(css("[data-tip]:not(button):not([tabindex='0'])"))
    == tab.count(css("[tabindex='0']:has(.figures) [data-tip]"))
}

test "the page fits a phone, even with a long name" {
  tab = open_tab("/")
  enter(tab, "Name of Nightly Batch", "Batch".repeat(30))
  tab.resize(360, 800)
  expect not tab.overflows_horizontally(css("html"))
}

test "no name or figure in the results is cut off, at any width" {
  set_time_limit(120s)
  var company = small_company()
  for edit division in company.divisions {
    division.name = "Customer Operations, Europe, Middle East and Africa, {division.name}"
  }

  tab = open_with(company)
  for width in [1280, 800, 360] {
    tab.resize(width, 800)
    expect not tab.overflows_horizontally(
      css("html, main :is(a, b, button, dd, p, small, strong, .name)")
    )
  }

  tab.click("Enter usage")
  expect not tab.overflows_horizontally(css("dialog th"))
}

fn cents(shown: Str) -> Int {
  shown[1..].replace(",", "").replace(".", "").to_int() else panic("that's not an amount")
}

fn bills_add_up(tab: BrowserTab) -> Bool {
  bills(tab).sum(bill => cents(bill)) == cents(provider_bill(tab))
}

fn cards_add_up(tab: BrowserTab) -> Bool {
  due = receipt(tab).amount("With tax") else provider_bill(tab)
  cards(tab).sum(paid => cents(paid)) == cents(due)
}

test "the bills on the page add up, whatever someone does" {
  set_time_limit(180s)
  tab = open_small()
  enter(tab, "Tax rate", each("0", "8.875"))
  for _ in 0..15 {
    tab.run_random_steps(6)
    expect bills(tab).size > 0 and bills_add_up(tab) and cards_add_up(tab)
  }
}
