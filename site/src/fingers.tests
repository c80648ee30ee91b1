import test_tabs { BrowserTab, css, open_blank_tab, open_tab }
import ./helpers { bills, choose_file, enter, provider_bill, remove_division, weight }
import ./rules/blend { Method }

with test_tabs

fn open_phone() -> BrowserTab {
  tab = open_blank_tab()
  tab.add_touch_screen()
  tab.resize(390, 800)
  tab.visit("/")
  tab
}

// What a finger can drag, and some words near it on a phone.
table Control | target: Str                         | neighbor: Str {
  chart       | ".ink-0 .sketch"                    | ".divisions h2"
  triangle    | ".blend-map svg"                    | ".blend-map small"
  line        | ".grip"                             | "#commitment .readout"
  slider      | "[aria-label='Weight of Peak use']" | ".method:has([aria-label$='Peak use']) b"
}

// The point that's this many pixels right of the control's middle and below it, as a step takes it.
fn Control.point(self, tab: BrowserTab, right: F64, below: F64) -> (F64, F64) {
  box = tab.bounding_box(css(@target))
  drawn = tab.attribute(css(@target), "viewBox") else "0 0 {box.width} {box.height}"
  [x, y, width, height] = drawn.words().list().filter_map(word => word.to_float())
    else panic("a viewBox has four numbers")
  (x + width * (0.5 + right / box.width), y + height * (0.5 + below / box.height))
}

fn Control.touch(self, tab: BrowserTab, finger: Int, right: F64) {
  (x, y) = @point(tab, right, 0.0)
  tab.finger_down(css(@target), x, y, finger: finger)
}

fn Control.slide(self, tab: BrowserTab, finger: Int, right: F64) {
  (x, y) = @point(tab, right, -right.abs() / 5.0)
  tab.finger_move(css(@target), x, y, finger: finger)
}

fn Control.touch_neighbor(self, tab: BrowserTab, finger: Int) {
  tab.finger_down(css(@neighbor), 5.0, 8.0, finger: finger)
}

test "a pinch changes no bill" {
  set_time_limit(120s)
  control = each(Control.all)
  tab = open_phone()
  before = bills(tab)
  control.touch(tab, 1, -15.0)
  control.touch(tab, 2, 15.0)
  control.slide(tab, 1, -65.0)
  control.slide(tab, 2, 65.0)
  for finger in [1, 2] { tab.finger_up(finger: finger) }
  expect bills(tab) == before and tab.is_disabled("Undo")
}

test "a second finger on the heading drops a stroke, and the next stroke is drawn" {
  chart = Control.chart
  tab = open_phone()
  before = bills(tab)
  chart.touch(tab, 1, -60.0)
  chart.slide(tab, 1, -20.0)
  expect bills(tab) != before
  chart.touch_neighbor(tab, 2)
  tab.finger_up(finger: 2)
  chart.slide(tab, 1, 40.0)
  tab.finger_up()
  expect bills(tab) == before and tab.is_disabled("Undo")

  chart.touch(tab, 1, -60.0)
  chart.slide(tab, 1, 40.0)
  tab.finger_up()
  expect bills(tab) != before
  tab.click("Undo")
  expect bills(tab) == before and tab.is_disabled("Undo")
}

type Move = touch(Int) | touch_neighbor(Int) | slide(Int) | lift(Int) | interrupt

// The second finger lands on the control or beside it, before or after the first has dragged, and
// they leave in either order, or one comes back.
const gestures: List<List<Move>> = [
  [:touch(1), :slide(1), :touch(2), :slide(2), :lift(1), :slide(2), :lift(2)],
  [:touch(1), :slide(1), :touch_neighbor(2), :slide(1), :lift(2), :slide(1), :lift(1)],
  [:touch(1), :slide(1), :touch_neighbor(2), :lift(1), :touch(1), :lift(2), :slide(1), :lift(1)],
  [:touch_neighbor(1), :touch(2), :lift(1), :slide(2), :lift(2)],
  [:touch_neighbor(1), :slide(1), :touch(2), :slide(2), :lift(2), :lift(1)],
  [:touch(1), :touch(2), :touch_neighbor(3), :lift(3), :lift(2), :slide(1), :lift(1)],
  [:touch(1), :slide(1), :touch(2), :interrupt],
]

fn figures(tab: BrowserTab) -> List<Text> {
  weights = Method.all.map(method => "{weight(tab, method)}")
  bills(tab) + weights + [tab.value("Commitment")]
}

test "from a second finger until the last has lifted, the scenario is as it was before the first" {
  set_time_limit(180s)
  control = each(Control.all)
  tab = open_phone()
  before = figures(tab)
  for gesture in gestures {
    var touches = 0
    for at, move in gesture {
      right = if at % 2 == 0 { -8.0 * F64(at + 4) } else { 8.0 * F64(at + 4) }
      match move {
        :touch(finger) => control.touch(tab, finger, right)
        :touch_neighbor(finger) => control.touch_neighbor(tab, finger)
        :slide(finger) => control.slide(tab, finger, right)
        :lift(finger) => tab.finger_up(finger: finger)
        :interrupt => tab.cancel_touch()
      }

      if move is :touch(_) | :touch_neighbor(_) { touches += 1 }
      if touches > 1 { expect figures(tab) == before }
    }

    expect tab.stored(:local, "scenario") is none and tab.is_disabled("Undo")
  }

  control.touch(tab, 1, 0.0)
  control.slide(tab, 1, 60.0)
  tab.finger_up()
  expect figures(tab) != before
  tab.click("Undo")
  expect figures(tab) == before and tab.is_disabled("Undo")
}

test "keys change nothing during a pinch, and a file waits for it to end" {
  tab = open_phone()
  enter(tab, "Commitment", "300")
  tab.press("ctrl+z")
  for finger in [1, 2] { Control.line.touch(tab, finger, 20.0 * F64(finger)) }
  tab.press("ctrl+shift+z")
  enter(tab, "Commitment", "350")
  choose_file(tab, "A,B\n3,0\n0,2")
  expect tab.value("Commitment") == "404" and provider_bill(tab) == "$101,739.00"
  for finger in [1, 2] { tab.finger_up(finger: finger) }
  expect provider_bill(tab) == "$612.00"
}

test "a pinch ends even if what was under its fingers has gone" {
  tab = open_phone()
  for finger in [1, 2] { Control.chart.touch(tab, finger, 20.0 * F64(finger)) }
  other = open_tab("/")
  remove_division(other, "Tokyo Retail")
  expect bills(tab).size == 4
  if each(true, false) {
    for finger in [1, 2] { tab.finger_up(finger: finger) }
  } else {
    tab.cancel_touch()
  }

  enter(tab, "Commitment", "300")
  expect tab.value("Commitment") == "300"
}
