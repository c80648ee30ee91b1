import test_tabs { BrowserTab, css, open_tab }
import ./helpers {
  bills, cards, cheapest_switch, enter, open_example, open_small, open_with, point_within,
  provider_bill, receipt, remove_division, shifts, shifts_bills,
}
import ./rules/companies { small_bills, small_company }

with test_tabs

test "opening an example can be undone and redone" {
  tab = open_small()
  expect tab.is_disabled("Undo") and tab.is_disabled("Redo")
  open_example(tab, shifts)
  expect tab.has_text(css("body"), "only until you reload or close this page")
  expect bills(tab) == shifts_bills
  tab.press("ctrl+z")
  expect bills(tab) == small_bills
  tab.click("Redo")
  expect bills(tab)[0] == "$13,200.00"
}

test "a whole drag is one step to undo" {
  tab = open_small()
  point_within(tab, "#commitment .plot", 0.5, 0.5)
  tab.pointer_down()
  for down in [0.4, 0.3, 0.25] { point_within(tab, "#commitment .plot", 0.5, down) }
  tab.pointer_up()
  tab.click("Undo")
  expect tab.is_checked(cheapest_switch) and tab.is_disabled("Undo")
}

test "Escape ends a drag for good, though the pointer goes on moving" {
  (target, x, start, end) = each(
    (".blend-map svg", 170.0, 200.0, 100.0),
    (".ink-0 .sketch", 0.5, -5.0, -25.0),
    (".grip", 200.0, 12.0, -40.0),
  )
  tab = open_small()
  before = bills(tab)
  tab.point_at(css(target), x, start)
  tab.pointer_down()
  tab.point_at(css(target), x, end)
  expect bills(tab) != before
  tab.press("escape")
  tab.point_at(css(target), x, end + 1.0)
  tab.pointer_up()
  expect bills(tab) == before and tab.is_disabled("Undo")
}

test "however a finger's drag ends, the page shows what it has saved" {
  set_time_limit(120s)
  (target, start, end) = each(
    (".blend-map svg", (170.0, 200.0), (170.0, 100.0)),
    (".ink-0 .sketch", (0.5, -5.0), (1.5, -5.0)),
    (".grip", (200.0, 12.0), (200.0, -40.0)),
    ("[aria-label='Weight of Peak use']", (8.0, 8.0), (200.0, 8.0)),
  )
  is_lifted = each(true, false)
  tab = open_small()
  before = bills(tab)
  tab.finger_down(css(target), start.0, start.1)
  tab.finger_move(css(target), end.0, end.1)
  dragged = bills(tab)
  expect dragged != before
  if is_lifted { tab.finger_up() } else { tab.cancel_touch() }
  shown = bills(tab)
  tab.reload()
  expect bills(tab) == shown and shown == if is_lifted { dragged } else { before }
}

test "two tabs keep each other's changes, and neither can undo the other's" {
  first = open_small()
  second = open_tab("/")
  enter(first, "Commitment", "35")
  enter(second, "Name of Core", "Platform")
  expect first.value("Name of Platform") == "Platform" and second.value("Commitment") == "35"
  expect first.is_disabled("Undo") and second.is_enabled("Undo")
}

test "a stroke doesn't bring back a division that another tab removes meanwhile" {
  first = open_small()
  second = open_tab("/")
  first.point_at(css(".ink-0 .sketch"), 0.5, -10.0)
  first.pointer_down()
  remove_division(second, "Day")
  first.point_at(css(".ink-0 .sketch"), 1.5, -5.0)
  first.pointer_up()
  expect bills(first) == ["$160.00", "$160.00"] and bills(second) == bills(first)
}

test "a damaged save gives an example, and says so" {
  tab = open_small()
  saved = tab.stored(:local, "scenario") else panic("it was just stored")
  tab.store(:local, "scenario", saved.replace("[30,0]", each("[30]", "[-30,0]", "[30,")))
  tab.reload()
  expect bills(tab).size == 5 and tab.has_text(css("main > .alert"), "couldn't be read")
}

test "the page still works if the browser can't save" {
  tab = open_small()
  tab.set_storage_full(true)
  enter(tab, "Name of Core", "Core Platform")
  enter(tab, "Commitment", "35")
  expect tab.is_visible("Core Platform would save $14.28.")
}

test "a company that runs nothing shares its commitment evenly" {
  var idle = small_company()
  for at in 0..3 { idle.divisions[at].usage = [0, 0] }
  tab = open_with(idle)
  expect bills(tab) == ["$0.00", "$0.00", "$0.00"]
  enter(tab, "Commitment", "1")
  expect bills(tab) == ["$4.00", "$4.00", "$4.00"] and tab.is_visible("7 of 7 groups")
}

test "every tooltip is on something that takes the focus, or inside one that does" {
  tab = open_small()
  expect tab.count(css("[data-tip]")) > 0
  expect tab.count(css("[data-tip]:not(button):not([tabindex='0'])"))
    == tab.count(css("[tabindex='0']:has(.figures) [data-tip]"))
}

test "the page fits a phone, even with a long name" {
  tab = open_tab("/")
  enter(tab, "Name of Nightly Batch", "Batch".repeat(30))
  tab.resize(360, 800)
  expect not tab.overflows_horizontally(css("html"))
}

test "no name or figure in the results is cut off, at any width" {
  set_time_limit(120s)
  var company = small_company()
  for edit division in company.divisions {
    division.name = "Customer Operations, Europe, Middle East and Africa, {division.name}"
  }

  tab = open_with(company)
  for width in [1280, 800, 360] {
    tab.resize(width, 800)
    expect not tab.overflows_horizontally(
      css("html, main :is(a, b, button, dd, p, small, strong, .name)")
    )
  }

  tab.click("Enter usage")
  expect not tab.overflows_horizontally(css("dialog th"))
}

fn cents(shown: Str) -> Int {
  shown[1..].replace(",", "").replace(".", "").to_int() else panic("that's not an amount")
}

fn bills_add_up(tab: BrowserTab) -> Bool {
  bills(tab).sum(bill => cents(bill)) == cents(provider_bill(tab))
}

fn cards_add_up(tab: BrowserTab) -> Bool {
  due = receipt(tab).amount("With tax") else provider_bill(tab)
  cards(tab).sum(paid => cents(paid)) == cents(due)
}

test "the bills on the page add up, whatever someone does" {
  set_time_limit(180s)
  tab = open_small()
  enter(tab, "Tax rate", each("0", "8.875"))
  for _ in 0..15 {
    tab.run_random_steps(6)
    expect bills(tab).size > 0 and bills_add_up(tab) and cards_add_up(tab)
  }
}
