import test_tabs { css }
import ../helpers { bills, open_small }

with test_tabs

test "a stroke redraws one division, and the bills follow" {
  tab = open_small()
  sketch = css(".ink-0 .sketch")
  tab.point_at(sketch, 0.5, -10.0)
  tab.pointer_down()
  tab.point_at(sketch, 2.5, -30.0)
  tab.pointer_up()
  tab.point_at(sketch, 0.5, -20.0)
  expect tab.attribute(css(".ink-0 .sketch polygon"), "points") == "0,0 0,-10 1,-10 1,-30 2,-30 2,0"

  // The usage is now 50 and 40, which costs $580, and is shared 3 : 4 : 2.
  expect bills(tab) == ["$193.33", "$257.78", "$128.89"]
}

test "a stroke that the browser interrupts is dropped" {
  tab = open_small()
  before = bills(tab)
  tab.finger_down(css(".ink-0 .sketch"), 0.5, -10.0)
  expect bills(tab) != before
  tab.cancel_touch()
  expect bills(tab) == before
}
