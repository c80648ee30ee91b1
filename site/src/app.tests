import test_tabs { css, open_tab }
import ./helpers { bills, enter, open_small, point_within }

with test_tabs

test "opening an example can be undone and redone" {
  tab = open_small()
  expect tab.is_disabled("Undo") and tab.is_disabled("Redo")
  tab.click("Examples")
  tab.click("Two day shifts and a night shift")

  // A month of 100 committed servers is $21,600, and 100 more by day are $18,000.
  expect bills(tab) == ["$13,200.00", "$13,200.00", "$13,200.00"]
  tab.press("ctrl+z")
  expect bills(tab) == ["$197.14", "$131.43", "$131.43"]
  tab.click("Redo")
  expect bills(tab)[0] == "$13,200.00"
}

test "a whole drag is one step to undo" {
  tab = open_small()
  point_within(tab, "#commitment .plot", 0.5, 0.5)
  tab.pointer_down()
  for down in [0.4, 0.3, 0.25] { point_within(tab, "#commitment .plot", 0.5, down) }
  tab.pointer_up()
  tab.click("Undo")
  expect tab.is_checked("Use the cheapest commitment") and tab.is_disabled("Undo")
}

test "Escape ends a drag for good, though the pointer goes on moving" {
  (target, x, start, end) = each(
    (".blend-map svg", 170.0, 200.0, 100.0),
    (".ink-0 .sketch", 0.5, -5.0, -25.0),
    (".grip", 200.0, 12.0, -40.0),
  )
  tab = open_small()
  before = bills(tab)
  tab.point_at(css(target), x, start)
  tab.pointer_down()
  tab.point_at(css(target), x, end)
  expect bills(tab) != before
  tab.press("escape")
  tab.point_at(css(target), x, end + 1.0)
  tab.pointer_up()
  expect bills(tab) == before and tab.is_disabled("Undo")
}

test "two tabs keep each other's changes, and neither can undo the other's" {
  first = open_small()
  second = open_tab("/")
  enter(first, "Commitment", "35")
  enter(second, "Name of Core", "Platform")
  expect first.value("Name of Platform") == "Platform" and second.value("Commitment") == "35"
  expect first.is_disabled("Undo") and second.is_enabled("Undo")
}

test "a stroke doesn't bring back a division that another tab removes meanwhile" {
  first = open_small()
  second = open_tab("/")
  first.point_at(css(".ink-0 .sketch"), 0.5, -10.0)
  first.pointer_down()
  second.click("More for Day")
  second.click("Remove")
  first.point_at(css(".ink-0 .sketch"), 1.5, -5.0)
  first.pointer_up()
  expect bills(first) == ["$160.00", "$160.00"] and bills(second) == bills(first)
}

test "a damaged save gives an example, and says so" {
  tab = open_small()
  saved = tab.stored(:local, "scenario") else panic("it was just stored")
  tab.store(:local, "scenario", saved.replace("[30,0]", each("[30]", "[-30,0]", "[30,")))
  tab.reload()
  expect bills(tab).size == 5 and tab.has_text(css("main > .alert"), "couldn't be read")
}
