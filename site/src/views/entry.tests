import test_tabs { BrowserTab, css, open_tab }
import ../helpers { enter, provider_bill }

with test_tabs

test "Ctrl+Z in a name takes back the last change, and not an older price" {
  tab = open_tab("/")
  enter(tab, "On-demand price", "0.90")
  expect provider_bill(tab) == "$109,323.00"
  tab.click("More for Nightly Batch")
  tab.click("Remove")
  expect provider_bill(tab) == "$107,001.00"
  tab.click("Name of Tokyo Retail")
  tab.press("ctrl+z")
  expect tab.count(css(".division")) == 5 and tab.is_visible("Name of Nightly Batch")
  expect tab.value("On-demand price") == "0.90" and provider_bill(tab) == "$109,323.00"
  tab.click(css("h1"))
  expect tab.value("On-demand price") == "0.90" and provider_bill(tab) == "$109,323.00"
  tab.click("Name of Tokyo Retail")
  tab.press("ctrl+shift+z")
  expect provider_bill(tab) == "$107,001.00"
}

fn tax(tab: BrowserTab) -> Text? {
  rows = tab.texts(css(".receipt :is(dt, dd)"))
  rows[try rows.find("Tax") + 1]
}

test "Ctrl+Z drops what's being typed, and then undoes the rate that was entered" {
  tab = open_tab("/")
  enter(tab, "Tax rate", "20")
  expect tax(tab) == "$20,347.80"
  tab.press("ctrl+z")
  expect tab.value("Tax rate") == "0" and tax(tab) is none and tab.is_disabled("Undo")
  tab.press("ctrl+shift+z")
  expect tab.value("Tax rate") == "20" and tax(tab) == "$20,347.80"
  tab.type("Tax rate", "15")
  tab.press("ctrl+z")
  expect tab.value("Tax rate") == "20" and tax(tab) == "$20,347.80"
  tab.press("ctrl+z")
  expect tab.value("Tax rate") == "0" and tax(tab) is none
  tab.reload()
  expect tab.value("Tax rate") == "0" and tax(tab) is none
}
