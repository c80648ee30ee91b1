import test_tabs { css, open_tab }
import ./helpers { bills, enter, open_example, open_small, provider_bill, shifts, shifts_bills }
import ./rules/companies { small_bills }

with test_tabs

test "opening an example can be undone and redone" {
  tab = open_small()
  expect tab.is_disabled("Undo") and tab.is_disabled("Redo")
  open_example(tab, shifts)
  expect tab.has_text(css("body"), "only until you reload or close this page")
  expect bills(tab) == shifts_bills
  tab.press("ctrl+z")
  expect bills(tab) == small_bills
  tab.click("Redo")
  expect bills(tab)[0] == "$13,200.00"
}

test "Undo reaches back 200 changes" {
  set_time_limit(180s)
  tab = open_small()
  for repeats in 11..=211 { enter(tab, "Repeats per bill", "{repeats}") }
  expect provider_bill(tab) == "$9,706.00"
  for _ in 0..200 { tab.click("Undo") }
  expect tab.is_disabled("Undo")
  expect tab.value("Repeats per bill") == "11" and provider_bill(tab) == "$506.00"
}

test "two tabs keep each other's changes, and neither can undo the other's" {
  first = open_small()
  second = open_tab("/")
  enter(first, "Commitment", "35")
  enter(second, "Name of Core", "Platform")
  expect first.value("Name of Platform") == "Platform" and second.value("Commitment") == "35"
  expect first.is_disabled("Undo") and second.is_enabled("Undo")
}

test "a damaged save gives an example, and says so" {
  tab = open_small()
  stored = tab.stored(:local, "scenario") else panic("it was just stored")
  tab.store(:local, "scenario", stored.replace("[30,0]", each("[30]", "[-30,0]", "[30,")))
  tab.reload()
  expect bills(tab).size == 5 and tab.has_text(css("main > .alert"), "couldn't be read")
}

test "the page still works if the browser can't save" {
  tab = open_small()
  tab.set_storage_full(true)
  enter(tab, "Name of Core", "Core Platform")
  enter(tab, "Commitment", "35")
  expect tab.is_visible("Core Platform would save $14.28.")
}
