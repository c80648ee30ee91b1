import test_tabs { css, open_tab }
import ./helpers { bills, cheapest_switch, open_small, point_within, remove_division }

with test_tabs

test "a whole drag is one step to undo" {
  tab = open_small()
  point_within(tab, "#commitment .plot", 0.5, 0.5)
  tab.pointer_down()
  for down in [0.4, 0.3, 0.25] { point_within(tab, "#commitment .plot", 0.5, down) }
  tab.pointer_up()
  tab.click("Undo")
  expect tab.is_checked(cheapest_switch) and tab.is_disabled("Undo")
}

test "Escape ends a drag for good, though the pointer goes on moving" {
  (target, x, start, end) = each(
    (".blend-map svg", 170.0, 200.0, 100.0),
    (".ink-0 .sketch", 0.5, -5.0, -25.0),
    (".grip", 200.0, 12.0, -40.0),
  )
  tab = open_small()
  before = bills(tab)
  tab.point_at(css(target), x, start)
  tab.pointer_down()
  tab.point_at(css(target), x, end)
  expect bills(tab) != before
  tab.press("escape")
  tab.point_at(css(target), x, end + 1.0)
  tab.pointer_up()
  expect bills(tab) == before and tab.is_disabled("Undo")
}

test "however a finger's drag ends, the page shows what it has saved" {
  set_time_limit(120s)
  (target, start, end) = each(
    (".blend-map svg", (170.0, 200.0), (170.0, 100.0)),
    (".ink-0 .sketch", (0.5, -5.0), (1.5, -5.0)),
    (".grip", (200.0, 12.0), (200.0, -40.0)),
    ("[aria-label='Weight of Peak use']", (8.0, 8.0), (200.0, 8.0)),
  )
  is_lifted = each(true, false)
  tab = open_small()
  before = bills(tab)
  tab.finger_down(css(target), start.0, start.1)
  tab.finger_move(css(target), end.0, end.1)
  dragged = bills(tab)
  expect dragged != before
  if is_lifted { tab.finger_up() } else { tab.cancel_touch() }
  shown = bills(tab)
  tab.reload()
  expect bills(tab) == shown and shown == if is_lifted { dragged } else { before }
}

test "a stroke doesn't bring back a division that another tab removes meanwhile" {
  first = open_small()
  second = open_tab("/")
  first.point_at(css(".ink-0 .sketch"), 0.5, -10.0)
  first.pointer_down()
  remove_division(second, "Day")
  first.point_at(css(".ink-0 .sketch"), 1.5, -5.0)
  first.pointer_up()
  expect bills(first) == ["$160.00", "$160.00"] and bills(second) == bills(first)
}
