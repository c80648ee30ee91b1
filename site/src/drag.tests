import test_tabs { BrowserTab, css, open_tab }
import ./helpers {
  bills, cheapest_switch, enter, open_small, point_within, provider_bill, remove_division,
}
import ./rules/companies { small_bills }
import ./views/plot { outline }

with test_tabs

test "a whole drag is one step to undo" {
  tab = open_small()
  point_within(tab, "#commitment .plot", 0.5, 0.5)
  tab.pointer_down()
  for down in [0.4, 0.3, 0.25] { point_within(tab, "#commitment .plot", 0.5, down) }
  tab.pointer_up()
  tab.click("Undo")
  expect tab.is_checked(cheapest_switch) and tab.is_disabled("Undo")
}

// An upward drag that changes the small company's bills.
table Pull | target: Str      | x: F64 | from_y: F64 | to_y: F64 {
  night    | ".ink-0 .sketch" | 0.5    | -5.0        | -25.0
  triangle | ".blend-map svg" | 170.0  | 200.0       | 100.0
  line     | ".grip"          | 200.0  | 12.0        | -40.0
}

fn Pull.start(self, tab: BrowserTab) {
  before = bills(tab)
  tab.point_at(css(@target), @x, @from_y)
  tab.pointer_down()
  tab.point_at(css(@target), @x, @to_y)
  expect bills(tab) != before
}

fn Pull.move_on_and_let_go(self, tab: BrowserTab) {
  tab.point_at(css(@target), @x, @to_y + 1.0)
  tab.pointer_up()
}

test "Escape ends a drag for good, though the pointer goes on moving" {
  set_time_limit(120s)
  pull = each(Pull.all)
  tab = open_small()
  pull.start(tab)
  tab.press("escape")
  pull.move_on_and_let_go(tab)
  expect bills(tab) == small_bills and tab.is_disabled("Undo")
}

test "Ctrl+Z drops a drag for good, and undoes the change before it" {
  set_time_limit(120s)
  pull = each(Pull.all)
  tab = open_small()
  enter(tab, "Repeats per bill", "5")
  expect provider_bill(tab) == "$230.00"
  halved = bills(tab)
  tab.click(css("h1"))
  pull.start(tab)
  tab.press("ctrl+z")
  expect tab.value("Repeats per bill") == "10" and provider_bill(tab) == "$460.00"
  expect bills(tab) == small_bills
  pull.move_on_and_let_go(tab)
  expect bills(tab) == small_bills and tab.is_disabled("Undo")
  tab.click("Redo")
  expect provider_bill(tab) == "$230.00" and bills(tab) == halved
  expect tab.attribute(css(".ink-0 .sketch polygon"), "points") == outline([0, 20])
}

test "a right click changes nothing, and nor does a press on the line that doesn't move" {
  tab = open_small()
  for pull in Pull.all { tab.right_click(css(pull.target)) }
  point_within(tab, ".grip", 0.5, 0.5)
  tab.pointer_down()
  tab.pointer_up()
  expect bills(tab) == small_bills and tab.is_checked(cheapest_switch) and tab.is_disabled("Undo")
}

test "a mouse and a finger can drag at once, and letting go of either keeps both" {
  set_time_limit(120s)
  tab = open_small()
  Pull.night.start(tab)
  tab.finger_down(css(".ink-1 .sketch"), 0.5, -5.0)
  tab.point_at(css(".ink-0 .sketch"), 0.5, -15.0)
  tab.finger_up()
  Pull.night.move_on_and_let_go(tab)
  expect tab.attribute(css(".ink-0 .sketch polygon"), "points") == outline([15, 20])
  expect tab.attribute(css(".ink-1 .sketch polygon"), "points") == outline([5, 10])
  tab.click("Undo")
  expect bills(tab) == small_bills and tab.is_disabled("Undo")
}

test "however a finger's drag ends, the page shows what it has saved" {
  set_time_limit(120s)
  (target, start, end) = each(
    (".blend-map svg", (170.0, 200.0), (170.0, 100.0)),
    (".ink-0 .sketch", (0.5, -5.0), (1.5, -5.0)),
    (".grip", (200.0, 12.0), (200.0, -40.0)),
    ("[aria-label='Weight of Peak use']", (8.0, 8.0), (200.0, 8.0)),
  )
  is_lifted = each(true, false)
  tab = open_small()
  before = bills(tab)
  tab.finger_down(css(target), start.0, start.1)
  tab.finger_move(css(target), end.0, end.1)
  dragged = bills(tab)
  expect dragged != before
  if is_lifted { tab.finger_up() } else { tab.cancel_touch() }
  shown = bills(tab)
  tab.reload()
  expect bills(tab) == shown and shown == if is_lifted { dragged } else { before }
}

test "a stroke doesn't bring back a division that another tab removes meanwhile" {
  first = open_small()
  second = open_tab("/")
  first.point_at(css(".ink-0 .sketch"), 0.5, -10.0)
  first.pointer_down()
  remove_division(second, "Day")
  first.point_at(css(".ink-0 .sketch"), 1.5, -5.0)
  first.pointer_up()
  expect bills(first) == ["$160.00", "$160.00"] and bills(second) == bills(first)
}
