import test_tabs { css }
import ../helpers { bills, open_small, open_with, percents, point_within, weight }
import ../rules/blend { Blend, Method }
import ../rules/companies { small_company }
import ../rules/scenario { Scenario }

with test_tabs

test "the sliders blend the methods, and always add up to 100%" {
  tab = open_small()
  tab.type("Weight of Peak use", "100")
  tab.press("tab")
  expect bills(tab) == ["$230.00", "$153.33", "$76.67"]
  tab.type("Weight of Shapley value", "40")
  tab.press("tab")
  tab.reload()
  expect percents(tab) == ["0%", "60%", "40%"]
  expect bills(tab) == ["$226.00", "$140.00", "$94.00"]
}

test "a slider that touches 100% on its way keeps the ratio of the other two" {
  tab = open_small()
  slider = "[aria-label='Weight of Shapley value']"
  point_within(tab, slider, 0.999, 0.5)
  tab.pointer_down()
  expect percents(tab) == ["0%", "0%", "100%"]
  point_within(tab, slider, 0.5, 0.5)
  tab.pointer_up()
  expect percents(tab) == ["50%", "0%", "50%"]
}

test "arrow keys keep the ratio of the other two methods" {
  tab = open_with(Scenario {
    ..small_company(),
    blend: Blend { total_use: 50, peak_use: 30, shapley: 20 },
  })

  for _ in 0..8 { tab.press_in("Weight of Shapley value", "right") }
  expect percents(tab) == ["45%", "27%", "28%"]
}

test "no run of keys on a slider takes the other two from their ratio" {
  set_time_limit(120s)
  moved = each(Method.all)
  start = each(
    Blend { total_use: 50, peak_use: 30, shapley: 20 },
    Blend { total_use: 3, peak_use: 88, shapley: 9 },
  )
  other = if moved == :total_use { Method.peak_use } else { Method.total_use }
  tab = open_with(Scenario { ..small_company(), blend: start })
  for key in ["right", "right", "right", "end", "left", "left", "home", "right"] {
    tab.press_in("Weight of {moved.label}", key)
    (had, left) = (100 - start.percent(moved), 100 - weight(tab, moved))
    expect 2 * (weight(tab, other) * had - start.percent(other) * left).abs() <= had
  }
}

test "a slider goes on from a blend that Undo has brought back" {
  tab = open_small()
  tab.press_in("Weight of Peak use", "end")
  tab.press_in("Weight of Shapley value", "right")
  expect percents(tab) == ["0%", "99%", "1%"]
  for key in ["ctrl+z", "ctrl+z", "right"] { tab.press(key) }
  expect percents(tab) == ["99%", "0%", "1%"]
}

test "a slide that the browser interrupts is dropped" {
  tab = open_small()
  slider = css("[aria-label='Weight of Shapley value']")
  box = tab.bounding_box(slider)
  tab.finger_down(slider, 8.0, box.height / 2.0)
  tab.finger_move(slider, box.width / 2.0, box.height / 2.0)
  expect percents(tab) == ["50%", "0%", "50%"]
  tab.cancel_touch()
  expect percents(tab) == ["100%", "0%", "0%"] and tab.value(slider) == "0"
}

test "a finger that scrolls the page from a slider leaves the blend alone" {
  tab = open_small()
  slider = css("[aria-label='Weight of Shapley value']")
  tab.finger_down(slider, 200.0, 8.0)
  tab.finger_move(slider, 200.0, -150.0)
  tab.finger_up()
  expect percents(tab) == ["100%", "0%", "0%"] and tab.is_disabled("Undo")
}
